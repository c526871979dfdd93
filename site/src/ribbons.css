.bronze { --metal: #dd9558; --silk: #3f9b6b }
.silver { --metal: #d9dfe7; --silk: #dc4b4b }
.gold { --metal: #ffd23f; --silk: #3f63d8 }

.rosette { display: block; width: 100%; stroke: var(--ink); stroke-width: 3; stroke-linejoin: round }
.tail { fill: var(--silk) }
.pleat { fill: color-mix(in srgb, var(--metal) 80%, var(--ink)) }
.disc { fill: var(--metal) }
text { fill: var(--ink); stroke: none; font: 800 34px var(--font-heading); text-anchor: middle }

.ribbons { display: flex; flex-wrap: wrap; align-items: center; gap: 4px 16px }
h3 { font-size: 0.95rem }
ul { display: flex; flex-wrap: wrap; gap: 6px 20px; margin: 0; padding: 0 }
li { display: flex; align-items: center; gap: 6px; margin: 0 }
li .rosette { flex: none; width: 26px }

.pinned { position: absolute; top: 6cqw; right: 1.4cqw; width: 10cqw; rotate: -8deg; pointer-events: none }
