.wall, .floor, .rug { transition: fill 0.6s }
.wall { fill: #fdeccb }
.dot { fill: #e2b566; opacity: 0.35 }
.floor { fill: #e5b987 }
.rug { fill: #d59c6c }
.unlit .wall { fill: #33325f }
.unlit .floor { fill: #4a406b }
.unlit .rug { fill: #3d345c }

.thought { color: var(--ink); animation: appear 0.3s }
.thought > circle { fill: var(--tint); stroke: var(--ink); stroke-width: 3.5 }
.thought :global(svg) { width: 24px; height: 24px }

@keyframes appear { from { opacity: 0 } }
