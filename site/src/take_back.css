/* The height is fixed, so that the offers stay still as the words come and go. */
.take-back { display: flex; flex: none; align-items: center; gap: 10px; height: 2.75rem }
p { font-size: 0.84rem; line-height: 1.15 }

/* It's at the far side from Wake up, which would end the chance if a thumb slipped. */
button { flex: none; background: color-mix(in srgb, var(--foreground) 11%, transparent) }
button[aria-disabled="false"]:hover { background: color-mix(in srgb, var(--foreground) 18%, transparent) }

@media (width < 360px) { p { font-size: 0.78rem } }
