/* These are circles round the right-hand axle, in the cassette's 1000 by 660 picture. The outer one
   has room for a finger just past the eraser. */
.reach { position: absolute; top: 35.2cqw; left: 74.8cqw; translate: -50% -50%; border-radius: 50% }
.pencil { width: 32cqw; height: 32cqw; border-radius: 50%; cursor: grab }

.pencil:hover, .held .pencil { outline: 2px dashed rgb(140 110 80 / 0.7); outline-offset: -2.5cqw }
.held, .held .pencil { cursor: grabbing }

svg { display: block; width: 100%; pointer-events: none }
g { stroke: var(--ink); stroke-width: 3.5; stroke-linejoin: round }
.facet { stroke: #d99a12; stroke-width: 2 }
