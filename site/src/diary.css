.diary { display: flex; flex-wrap: wrap; align-items: center; justify-content: space-between; gap: 4px 12px }
ol { display: flex; gap: 9px; margin: 0; padding: 0; list-style: none }
li { display: flex; gap: 2px; margin: 0 }

.narration { grid-template-columns: minmax(0, 1fr) auto; align-items: center; min-height: 3em }
.narration p, .beside { font-size: 1.02rem; line-height: 1.35 }
.narration button { grid-area: 1 / 2; width: var(--button-width); margin-left: 10px; padding-inline: 0 }
.wake { --button-width: 7rem }
.skip { --button-width: 4.25rem }

/* There's room for the longest sentence beside each button, so that the offers below stay still. */
.narration .beside { grid-column: 1 / -1; padding-right: calc(var(--button-width) + 10px); overflow-wrap: anywhere }
@media (max-width: 480px) { ol { --swatch: 19px; gap: 5px } }
