.workbench { grid-column: 1 / -1; gap: 4px }
.top, .bottom { display: flex; flex-wrap: wrap; gap: 6px 16px }
.top { align-items: baseline }
.bottom { align-items: center; justify-content: space-between }
.tools button { background: color-mix(in srgb, var(--foreground) 11%, transparent) }
.tools button:hover:enabled { background: color-mix(in srgb, var(--foreground) 18%, transparent) }
.tools button[aria-pressed="true"]:enabled { color: var(--primary-foreground); background: var(--primary) }
.tools { display: flex; flex-wrap: wrap; gap: 6px }

@media (max-width: 1000px) { .advice-box { width: 100% } }
