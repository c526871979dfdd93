.cassette { position: relative; align-self: center; container-type: inline-size; user-select: none }
.cassette > svg { display: block; width: 100%; border-radius: 3.8cqw; box-shadow: 0 10px 22px rgb(30 20 20 / 0.22) }

.plastic { fill: #23767c }
.shell-edge { fill: #14494f }
.ridge { fill: #1b6168; stroke: #14494f; stroke-width: 3 }
.hole { fill: #17262c }
.screw circle { fill: #b9c7c6 }
.screw path { stroke: #4c6264; stroke-width: 3; stroke-linecap: round }
.paper { fill: #fff8e8 }
.stripe { stroke-width: 6 }
.side-box { fill: var(--ink) }
.side-letter { fill: #fff8e8; font: 800 40px var(--font-heading); text-anchor: middle }
.print { fill: #9fd3d1; font: 700 22px var(--font-heading); letter-spacing: 2px }

.spool { fill: #6b4632; stroke: #57382a; stroke-width: 3 }
.hub, .tooth { fill: #fffdf6 }

.track { fill: none; stroke: #241a1c; stroke-width: 62 }
.frame { color: var(--ink) }
.frame > path { fill: none }
.frame :global(svg) { width: 24px; height: 24px }
.frame .color { stroke: var(--tint); stroke-width: 46; stroke-dasharray: 0.94 35.06; transition: stroke 0.4s }
.frame .guard { stroke: var(--guard); stroke-width: 62; stroke-dasharray: 1.01 34.99 }

.metal { fill: #d5dedd; stroke: #14494f; stroke-width: 3; stroke-linejoin: round }
.lamp { fill: #8d3b3b; transition: fill 0.2s }
.lamp.lit { fill: #ff3b30; stroke: #ff3b3055; stroke-width: 12 }
.head-label { fill: #3c5254; font: 800 20px var(--font-heading); text-anchor: middle; letter-spacing: 2px }

.name {
  position: absolute;
  inset: 4.5% auto auto 14.4%;
  width: 36%;
  height: 10.4%;
  min-height: 0;
  padding: 0 1cqw;
  border: 0;
  color: #27408f;
  background: none;
  box-shadow: none;
  font: italic 700 4.8cqw var(--font-hand);
}

.name:hover { background: rgb(39 64 143 / 0.07) }

/* The stickers crowd together on the label as there come to be more of them. */
.stickers {
  --sticker: 6.4cqw;
  position: absolute;
  inset: 3.6cqw 11cqw auto 52cqw;
  display: grid;
  grid-auto-columns: minmax(0, 7cqw);
  grid-auto-flow: column;
  justify-content: end;
}

.stuck { rotate: -12deg; translate: 0 -1.6cqw }
.stuck:nth-child(even) { rotate: 10deg; translate: 0 2.4cqw }

@media (prefers-reduced-motion: no-preference) { .stuck { animation: slap 0.4s ease-in } }
@keyframes slap { from { scale: 3; opacity: 0 } }
