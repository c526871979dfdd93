.fur, .line, .maw { stroke: var(--ink); stroke-width: 4.5; stroke-linejoin: round; stroke-linecap: round }
.fur { fill: #fff }
.line { fill: none }
.maw { fill: #c9485b }
.pink { fill: #fbb5c4 }
.belly { fill: #e3f1ef }
.pupil { fill: var(--ink) }
.tail { fill: none; stroke: #6b4632; stroke-width: 9; stroke-linecap: round }
.upward { translate: 5px -7px }

.tail { transform-origin: -70px -24px }
.arm.left { transform-origin: -72px -60px; --side: 1 }
.arm.right { transform-origin: 72px -60px; --side: -1 }
.ear.left { transform-origin: -44px -126px; --side: 1 }
.ear.right { transform-origin: 44px -126px; --side: -1 }
.munch { transform-origin: 0 -70px }
.arm, .ear { transition: rotate 0.25s }

:is([data-doing="game"], [data-doing="fright"], [data-doing="dance"]) .arm { rotate: calc(var(--side) * 65deg) }
:is([data-doing="nap"], [data-doing="fright"], [data-doing="cuddle"]) .ear { rotate: calc(var(--side) * -26deg) }

@media (prefers-reduced-motion: no-preference) {
  .figure { animation: breathe 1.6s ease-in-out infinite alternate }
  .tail { animation: wag 1.1s ease-in-out infinite alternate }
  .blink { animation: blink 4.5s infinite }
  .munch { animation: munch 0.22s infinite alternate }
  [data-doing="meal"] .figure { animation: gobble 0.22s ease-in-out infinite alternate }
  [data-doing="game"] .figure { animation: hop 0.3s ease-out infinite alternate }
  [data-doing="dance"] .figure { animation: boogie 0.6s ease-in-out infinite }
  [data-doing="fright"] .figure { animation: tremble 0.07s linear infinite alternate }
  :is([data-doing="song"], [data-doing="cuddle"], [data-doing="bath"]) .figure {
    animation: sway 0.6s ease-in-out infinite alternate;
  }
}

@keyframes breathe { to { scale: 1.02 0.97 } }
@keyframes wag { to { rotate: 14deg } }
@keyframes blink { 0%, 94%, 100% { scale: 1 } 97% { scale: 1 0.1 } }
@keyframes munch { to { scale: 1.2 0.5 } }
@keyframes gobble { to { scale: 1.05 0.92 } }
@keyframes hop { from { scale: 1.06 0.92 } to { translate: 0 -26px } }
@keyframes tremble { from { translate: -3px 0; scale: 0.95 1.05 } to { translate: 3px 0; scale: 0.95 1.05 } }
@keyframes sway { from { rotate: -5deg } to { rotate: 5deg } }

@keyframes boogie {
  0%, 100% { rotate: -12deg; translate: -22px 0 }
  25%, 75% { translate: 0 -20px }
  50% { rotate: 12deg; translate: 22px 0 }
}
