:global(.steady) { display: grid }
:global(.steady > *) { grid-area: 1 / 1 }

.spacer { visibility: hidden }
.spacer[data-heading]::before { content: attr(data-heading); display: block; font-weight: 700 }
.spacer::after { content: attr(data-words) }
