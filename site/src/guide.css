h2 { outline: none }
h3 { margin: 14px 0 0 }
p, ul { margin-block: 10px; color: var(--foreground) }
footer { display: flex; flex-wrap: wrap; justify-content: space-between; gap: 8px; margin-top: 16px }
footer button { max-width: 100%; white-space: normal }
