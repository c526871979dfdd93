.diary { display: flex; flex-wrap: wrap; align-items: center; justify-content: space-between; gap: 4px 12px }
ol { display: flex; gap: 9px; margin: 0; padding: 0; list-style: none }
li { display: flex; gap: 2px; margin: 0 }

.narration { display: flex; align-items: center; justify-content: space-between; gap: 10px; min-height: 3em }
.narration p { font-size: 1.02rem; line-height: 1.35 }
.narration button { flex: none }

/* There's room for the longest sentence, so that the buttons below stay still during a turn. */
@media (max-width: 480px), (901px <= width <= 1100px) { .narration { min-height: 4.2em } }
@media (max-width: 480px) { ol { --swatch: 19px; gap: 5px } }
