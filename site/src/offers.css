.offers { display: grid; grid-template-columns: repeat(3, minmax(0, 1fr)); gap: 8px }

.offer {
  display: grid;
  grid-template-columns: minmax(0, 1fr);
  width: 100%;
  gap: 4px;
  justify-items: center;
  padding: 7px 4px;
  border-radius: 12px;
  background: color-mix(in srgb, var(--tint) 34%, var(--sheet));
  box-shadow: 0 3px 0 color-mix(in srgb, var(--tint) 75%, var(--ink));
  transition: translate 0.1s, box-shadow 0.1s, background-color 0.15s;
}

.offer:hover { background: color-mix(in srgb, var(--tint) 52%, var(--sheet)) }
.offer[aria-disabled="false"]:active { translate: 0 3px; box-shadow: none }

/* At night an offer is an empty outline, whose forecast can still be read. */
.offer[aria-disabled="true"] { opacity: 1; color: var(--muted-foreground); background: none; box-shadow: none; cursor: not-allowed }
.offer[aria-disabled="true"]:not(.hinted, :focus-visible) { outline: 1.5px dashed color-mix(in srgb, var(--foreground) 22%, transparent); outline-offset: -1.5px }
.offer[aria-disabled="true"] .verb { font-weight: 400 }
.offer[aria-disabled="true"] .habit { filter: saturate(0.35) brightness(0.75) }

.verb { display: flex; align-items: center; gap: 5px; font-weight: 700; white-space: nowrap }
.verb :global(svg) { width: 18px; height: 18px }

.habit { display: flex; align-items: center; gap: 3px; transition: opacity 0.3s }
.habit small { margin-right: 2px; color: inherit }
.busy .habit { opacity: 0.3 }

/* Once there's a trick, every offer has room for a warning, so that nothing moves as they come and go. */
.forgets { position: relative; display: none; justify-self: stretch; min-height: 20px; margin: -1px -4px -7px }
.forgets.needed { display: grid }
.band { --swatch: 15px; display: flex; align-items: center; justify-content: center; gap: 2px; border-radius: 0 0 12px 12px }
.band { color: white; background: #9d1f1c; font-size: 11px; font-weight: 700; line-height: 1 }
@media (min-width: 420px) { .band { --swatch: 17px; gap: 3px; font-size: 12px } }

/* The scissors sit on the corner of the next square, and take up no room. */
.odd { z-index: 1; flex: none; width: 15px; height: 15px; margin: -17px -12px 0 -6px; padding: 2px }
.odd { border-radius: 50%; color: white; background: var(--ink); stroke-width: 2.5 }

@media (width < 360px) {
  .offers { column-gap: 5px }
  .offer { --swatch: 20px; font-size: 0.875rem }
  .verb { gap: 3px }
  .verb :global(svg) { width: 16px; height: 16px }
  .band { --swatch: 14px; gap: 1px; font-size: 10.5px }
}
