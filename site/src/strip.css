.strip, .legend {
  --risk: repeating-linear-gradient(120deg, var(--record) 0 4px, transparent 4px 7px);
  --match: var(--primary-text);
}

.strip { display: grid; grid-template-columns: repeat(36, minmax(0, 1fr)); user-select: none }

/* A cell has room for the recording's marks above its piece of tape, and for the match's below. */
.cell { position: relative; margin: 18px 0 14px; padding: 5px 1px; background: #241a1c }
.cell.protected { background: var(--guard) }

.cell button {
  display: grid;
  place-content: center;
  justify-items: center;
  gap: 3px;
  width: 100%;
  height: 50px;
  padding: 0;
  border-radius: 3px;
  color: var(--ink);
  background: var(--tint);
  transition: translate 0.12s;
}

.cell button :global(svg) { width: 19px; height: 19px }
.cell small { min-height: 1em; color: inherit; font-size: 11px; font-weight: 700; line-height: 1 }
.cell button:hover { filter: brightness(1.1) }
.cell button:focus-visible { position: relative; z-index: 2 }
.cell button[aria-pressed="true"] { translate: 0 -4px; box-shadow: inset 0 0 0 2px white, 0 0 0 2px var(--ink) }
.strip:has([aria-pressed="true"]) button[aria-pressed="false"] { filter: saturate(0.8) brightness(0.88) }

.cell button.hinted { box-shadow: inset 0 0 0 2px white }
.sounding button { translate: 0 -6px; filter: brightness(1.15) }

.at-risk::before { content: ""; position: absolute; inset: -9px 0 auto; height: 6px; background: var(--risk) }
.matched-run::after { content: ""; position: absolute; inset: auto 0 -10px; height: 5px; background: var(--match) }

.sequel::after, .key.run::after {
  content: "";
  position: absolute;
  inset: auto 25% -14px 0;
  height: 13px;
  background: var(--match);
  clip-path: polygon(0 31%, 50% 31%, 50% 0, 100% 50%, 50% 100%, 50% 69%, 0 69%);
}

.head {
  position: absolute;
  z-index: 3;
  top: -17px;
  left: -1px;
  padding: 0 4px;
  border-radius: 0 4px 4px 0;
  color: white;
  background: #c62f2b;
  font-size: 10px;
  font-weight: 800;
  line-height: 15px;
  pointer-events: none;
}

.head::before { content: ""; position: absolute; top: 0; left: -1px; width: 3px; height: 77px; background: var(--record) }

.padlock { width: 16px; height: 16px; padding: 2px; border-radius: 50%; color: #2b2029; background: #ffe08a; stroke-width: 3 }

/* A padlock is drawn over a focused or hinted moment, and ducks under the head's flag. */
.cell .padlock { position: absolute; z-index: 3; top: -9px; left: calc(50% - 8px); pointer-events: none }
.cell:has(.head) .padlock { top: -2px }

.join { width: 6px; border: 1px solid var(--ink); background: white; transform: skewX(-7deg) }
.cell .join { position: absolute; z-index: 1; inset: 0 -3px 0 auto; pointer-events: none }

.cut button { opacity: 0.55; outline: 2px dashed white; outline-offset: -1px }
.dragging, .dragging button { cursor: grabbing }
.strip:has(.cut) .accepting button[aria-pressed="false"] { filter: none }

/* The caret marks the gap that a cut stretch would go into. */
.caret { display: none; position: absolute; z-index: 4; inset: -8px -4px -8px auto; width: 8px; pointer-events: none }
.caret { border: 2px solid white; border-radius: 4px; background: #1a9aa5; box-shadow: 0 0 0 1px var(--ink) }
.aimed-before .caret { right: auto; left: -4px }
:is(.aimed-before, .aimed-after) .caret { display: block }
.strip:not(.dragging) .accepting:has(button:is(:hover, :focus-visible)) .caret { display: block }

.carried {
  --swatch: 30px;
  position: fixed;
  z-index: 10;
  display: flex;
  gap: 2px;
  padding: 4px 2px;
  background: #241a1c;
  box-shadow: 0 6px 12px rgb(0 0 0 / 0.35);
  translate: -50% calc(-100% - 22px);
  rotate: -3deg;
  pointer-events: none;
}

.legend { display: flex; flex-wrap: wrap; gap: 4px 18px; margin: 0; padding: 0; color: var(--muted-foreground); font-size: 0.8rem }
.legend li { display: flex; align-items: center; gap: 6px; margin: 0 }
.legend .join { height: 16px }
.key { position: relative; width: 20px; height: 6px }
.key.risk { background: var(--risk) }
.key.run { width: 12px; height: 5px; margin-right: 14px; background: var(--match) }
.key.run::after { inset: -4px -14px auto 100% }

/* A high-contrast theme would wipe out a mark that's only a background, so these take its colors. */
@media (forced-colors: active) {
  .strip, .legend { --record: CanvasText; --match: Highlight }
  .cell::before, .cell::after, .head, .caret, .key { forced-color-adjust: none }
  .caret { border-color: Canvas; background: Highlight; box-shadow: 0 0 0 1px Highlight }

  /* The flag isn't red here, so it can't stand in for the stripes that it would cover. */
  .head { top: -20px; padding-top: 1px; color: Canvas; background: CanvasText; line-height: 9px }
}

@media (max-width: 1100px) { .strip { grid-template-columns: repeat(18, minmax(0, 1fr)) } }
@media (max-width: 600px) { .strip { grid-template-columns: repeat(12, minmax(0, 1fr)) } }
