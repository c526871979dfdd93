.mind {
  display: flex;
  align-items: center;
  gap: 8px 14px;
  min-height: 92px;
  padding: 8px 12px;
  border-radius: 12px;
  background: color-mix(in srgb, var(--foreground) 6%, transparent);
  font-size: 0.84rem;
  line-height: 1.35;
}

.rows { --swatch: 24px; display: grid; flex: none; grid-template-columns: auto 102px 16px auto; align-items: center; gap: 5px }
.rows > :global(svg) { width: 16px; height: 16px }
.lately, .matched { display: flex; justify-content: end; gap: 2px }
.unmatched { opacity: 0.4 }
.choice { outline: 2px solid var(--foreground); outline-offset: 1px }
strong { display: block }
.words { align-items: center }

@media (max-width: 480px), (901px <= width <= 1100px) {
  .mind { flex-direction: column; align-items: start; min-height: 136px }
}

/* On a phone this goes below the buttons, so that they and the pet are on the screen together. */
@media (max-width: 480px) { .mind { order: 1; margin-top: 4px } }
