/* This is a circle round the right-hand axle, in the cassette's 1000 by 660 picture. */
.pencil {
  position: absolute;
  top: 19.2cqw;
  left: 58.8cqw;
  width: 32cqw;
  height: 32cqw;
  border-radius: 50%;
  cursor: grab;
  touch-action: none;
}

.pencil:hover, .held { outline: 2px dashed rgb(140 110 80 / 0.7); outline-offset: -2.5cqw }
.held { cursor: grabbing }

svg { display: block; width: 100%; pointer-events: none }
g { stroke: var(--ink); stroke-width: 3.5; stroke-linejoin: round }
.facet { stroke: #d99a12; stroke-width: 2 }
