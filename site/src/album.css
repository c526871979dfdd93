.album { grid-column: 1 / -1 }
.top { display: flex; flex-wrap: wrap; align-items: baseline; gap: 4px 16px }

ul { display: grid; grid-template-columns: repeat(auto-fill, minmax(min(265px, 100%), 1fr)); gap: 8px; margin: 0; padding: 0 }
li { display: flex; align-items: center; gap: 10px; margin: 0; padding: 8px 10px; border: 1.5px dashed color-mix(in srgb, var(--foreground) 18%, transparent); border-radius: 12px }
li > div { flex: 1 }
h3 { font-size: 0.95rem; white-space: nowrap }
.steps { display: flex; align-items: center; margin-top: 3px }
.steps > :global(svg) { width: 14px; height: 14px }

.sticker, .sticker > span { display: grid; place-items: center; border-radius: 50%; color: var(--ink); background: var(--tint) }
.sticker { flex: none; width: var(--sticker, 50px); height: var(--sticker, 50px); box-shadow: 0 0 0 2px white, 0 2px 5px rgb(0 0 0 / 0.5) }
.sticker > span { width: 74%; height: 74%; box-shadow: 0 0 0 1.5px white }
.sticker :global(svg) { width: 66%; height: 66% }

li:not(.earned) .sticker { opacity: 0.35; filter: grayscale(1); box-shadow: none }
.earned { border-color: transparent; background: color-mix(in srgb, var(--guard) 18%, transparent) }
.earned .sticker { rotate: -9deg }
