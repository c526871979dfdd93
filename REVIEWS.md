# Reviews

## 2027-01-09, at 8e0a65b

Two small bugs. Nothing was found wrong in the tape, the pet's choices, the counts or the warnings,
or in what Take back restores.

### Bugs

1. **A trick's hint tells you to offer a known trick's cue, which wipes that trick's count.**
   - Input: on a new pet, add fright → cuddle and nap → nap, fright. Feed three times. The first trick
     is known, with a count of 3. Press Hint on the second.
   - Right answer: a hint that doesn't offer a fright, or word that there's none. README.md says of a
     trick's hints that they "stop short of offering a known cue".
   - What it did: it said "The tape needs a fresh fright. Press Say boo.", and outlined that button.
     Neither the hint nor the button mentioned the other trick. Pressing it took that trick's count
     from 3 to 0, one turn short of bronze, and won nothing.
2. **On the narrowest phones, Take back shifts the offers.**
   - Input: a new pet, in a window that's 320px or 344px wide. Add meal → cuddle, game → bath and
     song → dance, so that Bathe warns of all three. Press Bathe, Skip and Take back.
   - Right answer: the offers stay still. The ticket says that the button "fits on a phone, and never
     shifts the offers about".
   - What it did: the bottom row of offers jumped up 12px at Bathe, and down 12px at Take back. At
     350px and wider, nothing moved. At 320px the page also runs 25px off the screen, cutting off
     "How it works", and "Play ball", "Say boo" and "Leave be" spill out of their buttons. These widths
     may differ with a phone's own fonts.

### For the owner to decide

- **Take back keeps a ribbon and a sticker that the press won.** Teach it, Feed four times, Dance and
  take that back: you have bronze, Disco bath and still a count of 4. So a ribbon needn't cost the
  count. This is README.md's open question.
- **A sticker's hint can wipe a count too.** Teach it, and Feed three times. The hint that every new
  owner gets says "The tape is ready. Press Dance.", which is the cue of a trick with a count of 3.
  The sticker does need that press. Should the hint say what it costs?
- **Going back to a version from before tricks loses every trick and ribbon.** One Wind on in the
  build of 3793c7f dropped the card. Today's page then showed no ribbons, and no warning. A tab of
  that build that was simply left open did no harm, since it couldn't save.
- **Take back can undo another tab's turn that's made at almost the same instant.** With scripted
  presses up to 5ms apart, the other tab's Play ball was lost. That also happened at 200ms if the
  first tab was kept busy meanwhile. README.md names this gap, and a person is unlikely to meet it.

### What was tried

All on the built page, in Chromium, unless it says otherwise.

- About 1,600 random steps in two tabs, compared after each with a model written for this review:
  offers, storms, splicing by key and by drag, protecting up to the whole tape, winding, Undo, tricks,
  ribbons and 106 presses taken back. They always agreed.
- Double clicks, double taps and held keys on the offers, Skip and Drop. Shortcuts behind the guide.
- Undo and Take back after a change that the tab hadn't heard of. Storage that's full or blocked, a
  save that's cut short, and odd names. A save that's edited to the highest count makes a press
  panic, as README.md says.
- The offers' places at 20 widths from 320px to 1440px, with six pets and two names.
- Hints on a tape with little room, of which the slowest took 0.35s. On a copy of the hints' rule, and
  not on the page, every sticker was reached from about 10,000 random unprotected tapes.
- Not tried: other browsers, a real screen reader, the sound, turning the pencil, and killing the
  browser.
