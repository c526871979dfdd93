.solid, .crumbs { stroke: var(--ink); stroke-width: 4; stroke-linejoin: round; stroke-linecap: round }
.crumbs { stroke-width: 5 }
.tinted, .drifting { fill: var(--tint) }
.drifting { stroke-width: 3 }
.hollow { fill: none; stroke: var(--tint); stroke-width: 5 }
.facets { stroke: var(--ink); stroke-width: 2 }
.stitches { fill: none; stroke: white; stroke-width: 4; stroke-dasharray: 10 9; stroke-linecap: round }
.beams { opacity: 0.4; transform-origin: 0 -250px }

@media (prefers-reduced-motion: no-preference) {
  .drifting { animation: drift 1.6s linear infinite }
  .bouncing { animation: bounce 0.3s ease-out infinite alternate }
  .beams { animation: sweep 0.6s ease-in-out infinite alternate }
  .flash { animation: flash 0.9s ease-out infinite }
}

@keyframes drift {
  from { translate: 0 26px; opacity: 0; scale: 0.7 }
  25%, 70% { opacity: 1 }
  to { translate: 0 -30px; opacity: 0; scale: 1.15 }
}

@keyframes bounce { from { translate: 0 20px } to { translate: 0 -60px; rotate: 70deg } }
@keyframes sweep { from { rotate: -14deg } to { rotate: 14deg } }
@keyframes flash { to { opacity: 0.25 } }
