.bronze { --metal: #dd9558; --silk: #3f9b6b }
.silver { --metal: #d9dfe7; --silk: #dc4b4b }
.gold { --metal: #ffd23f; --silk: #3f63d8 }

.rosette { display: block; width: 100%; stroke: var(--ink); stroke-width: 3; stroke-linejoin: round }
.tail { fill: var(--silk) }
.pleat { fill: color-mix(in srgb, var(--metal) 80%, var(--ink)) }
.disc { fill: var(--metal) }
text { fill: var(--ink); stroke: none; font: 800 34px var(--font-heading); text-anchor: middle }

.ribbons { display: flex; flex-wrap: wrap; align-items: center; gap: 4px 16px }
h3 { font-size: 0.95rem }
ul { display: flex; flex-wrap: wrap; gap: 6px 20px; margin: 0; padding: 0 }
li { display: flex; align-items: center; gap: 6px; margin: 0 }
li .rosette { flex: none; width: 26px }

.pinned { position: absolute; top: 6cqw; right: 1.4cqw; width: 10cqw; rotate: -8deg; pointer-events: none }

.ceremony { position: absolute; inset: 0; overflow: hidden; border-radius: 3.8cqw; pointer-events: none }
.confetti { position: absolute; width: 1.6cqw; height: 3cqw; border: 1px solid var(--ink); border-radius: 2px; background: var(--tint) }
.award { position: absolute; top: 18cqw; left: 13cqw; width: 23cqw; rotate: -8deg; filter: drop-shadow(0 0 3cqw white) }
.banner { position: absolute; top: 15cqw; left: 50%; translate: -50% 0; margin: 0; padding: 0.8cqw 3cqw; white-space: nowrap }
.banner { border: 2px solid var(--ink); border-radius: 2cqw; color: var(--ink); background: #fff8e8; font: 600 4cqw var(--font-heading) }

@media (prefers-reduced-motion: no-preference) {
  .award, .banner, .pinned { animation: unveil 0.6s cubic-bezier(0.3, 1.6, 0.6, 1) }
  .confetti { animation: flutter 3.8s ease-in both }
}

@keyframes unveil { from { scale: 0 } }
@keyframes flutter { from { translate: 0 -50cqw } to { translate: 0 66cqw; rotate: 900deg } }
