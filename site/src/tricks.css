.tricks { grid-column: 1 / -1 }
.top { display: flex; flex-wrap: wrap; align-items: baseline; gap: 4px 16px }

.lines { display: grid; grid-template-columns: repeat(auto-fill, minmax(min(320px, 100%), 1fr)); gap: 8px; margin: 0; padding: 0; outline: none }
.lines:empty { display: none }
.lines > li { display: flex; flex-direction: column; gap: 6px; margin: 0; padding: 10px 12px 6px; border-radius: 12px; font-size: 0.9rem }
.lines > li { border: 1.5px dashed color-mix(in srgb, var(--foreground) 18%, transparent) }
.lines > .known { border-color: transparent; background: color-mix(in srgb, var(--primary) 13%, transparent) }

.heading { display: flex; flex-wrap: wrap; align-items: center; gap: 4px 8px }
h3 { flex: auto; font-size: 0.95rem }
.steps { display: flex; align-items: center; gap: 2px }
.steps > :global(svg) { width: 14px; height: 14px }
.followed { color: var(--muted-foreground) }
.buttons { display: flex; flex-wrap: wrap; gap: 2px; margin: auto -8px 0 }
.buttons .end { margin-left: auto }

.new-trick { display: flex; flex-wrap: wrap; align-items: end; gap: 6px 8px }
.new-trick label { flex: 1 1 88px; max-width: 150px; margin: 0 }
.refusal { padding-block: 6px }
.refusal:empty { padding: 0 }
