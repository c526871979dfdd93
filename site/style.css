@import "stet/look";

@palette { color: #1f7078; gray: warm }

:root {
  --font-heading: ui-rounded, "Avenir Next", "Trebuchet MS", system-ui, sans-serif;
  --font-hand: "Bradley Hand", "Segoe Print", "Comic Sans MS", "Chalkboard SE", cursive;
  --radius: 10px;
  --ink: #2b2029;
  --guard: #d9a521;
  --hint: #e0349b;
  --record: #e0403c;
}

.is-meal { --tint: #f7a046 }
.is-game { --tint: #79cd6e }
.is-dance { --tint: #c98df5 }
.is-song { --tint: #f7dc55 }
.is-bath { --tint: #5fd0ec }
.is-nap { --tint: #8798f5 }
.is-cuddle { --tint: #fba6c6 }
.is-fright { --tint: #f2645a }
.is-daydream { --tint: #a8998e }

.desk {
  --sheet: light-dark(#fffcf4, #262440);
  min-height: 100dvh;
  padding: 14px max(12px, (100% - 1200px) / 2) 40px;
  color: var(--foreground);
  background: light-dark(#f5e8d0, #17162b);
  transition: background-color 0.8s;
}

.desk > header { display: flex; flex-wrap: wrap; align-items: baseline; gap: 2px 16px; margin-bottom: 12px }
.desk > header h1 { font-size: 1.6rem; font-weight: 800; letter-spacing: -0.02em }
.desk > header p { color: var(--muted-foreground) }
.controls { display: flex; align-self: center; gap: 2px; margin-left: auto }

main { display: grid; grid-template-columns: minmax(0, 1.3fr) minmax(0, 1fr); gap: 16px 20px }

.panel {
  display: flex;
  flex-direction: column;
  gap: 10px;
  padding: 14px 16px 16px;
  border-radius: 18px;
  background: var(--sheet);
  box-shadow: 0 2px 0 rgb(60 40 20 / 0.1);
  transition: background-color 0.8s;
}

:is(.desk > header, .panel) :is(h1, h2, h3, p) { margin: 0 }
/* A sentence may have a long name in it. */
.panel p, dialog { overflow-wrap: anywhere }
.panel h2 { font-size: 1.15rem; font-weight: 800 }
.care { justify-content: space-between }

.desk .hinted { outline: 3.5px solid var(--hint); outline-offset: 0; z-index: 1; position: relative }
.desk .hinted:focus-visible { outline-color: var(--foreground) }

/* With forced colors, a plain outline would look like the focus. */
@media (forced-colors: active) {
  .desk .hinted { outline: 5px dotted LinkText }
  .desk .hinted:focus-visible { outline: 6px double CanvasText }
}

@media (prefers-reduced-motion: no-preference) { .hinted { animation: beckon 0.8s ease-in-out 6 alternate } }
@keyframes beckon { to { outline-offset: 3px } }

dialog.guide { width: 36rem }

.swatch {
  display: inline-grid;
  flex: none;
  place-items: center;
  width: var(--swatch, 22px);
  height: var(--swatch, 22px);
  border-radius: 5px;
  color: var(--ink);
  background: var(--tint);
  vertical-align: middle;
}

.swatch svg { width: 68%; height: 68% }
.swatch.vacant { border: 1.5px dashed var(--muted-foreground); color: var(--muted-foreground); background: none }

@media (max-width: 900px) {
  main { grid-template-columns: minmax(0, 1fr) }
}

@media (width < 360px) {
  .desk { padding-inline: 8px }
  .panel { padding-inline: 10px }
  .controls button:not(.icon) { padding-inline: 6px }
}
