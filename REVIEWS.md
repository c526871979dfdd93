# Reviews

## 2027-01-09, second review, at 0e092ce

This one looked where the review below didn't. Two small bugs, of which neither harms the saved pet.
The code hasn't changed since that review, so its two bugs are still open.

### Bugs

1. **If a visit starts with a finger on the pencil, its notes all come later, in one blast.**
   - Input: open or reload the page on a touch screen, with the sound on. Before tapping anything, turn
     the pencil once round counterclockwise, and let go. Then tap Feed. It also happens to an owner who
     comes back at night, winds, wakes the pet and feeds it.
   - Right answer: Feed plays the meal's note, as loud as usual. The winding's notes sound as it's
     wound, or not at all.
   - What it did: the winding was silent, and its twelve notes then sounded together with the meal's.
     One note peaks at 0.16 of full scale. This peaked at 1.08 on a new pet, at 1.7 for the owner who
     came back, and at 2.1 after two turns of the pencil. That's 7 to 13 times as high, and past the
     point where sound clips. With a mouse, or after any tap, winding stayed under 0.2.
2. **In a high-contrast theme, the tape doesn't show what's about to be recorded over.**
   - Input: turn on forced colors, light or dark, as Windows' contrast themes do. Add dance → bath,
     splice bath #16 in after dance #19, Feed, and press Show on tape.
   - Right answer: nine moments are marked as next to go, and dance #19 and bath #16 as the match.
     README.md says "Red stripes mark what's next to go", and the owner chooses what to protect by them.
   - What it did: neither mark was drawn, so Show on tape showed nothing on the tape. The key still
     listed "About to be recorded over" and "The match, and what came next", each beside a blank.
     Padlocks, joins, the selection, REC and the offers' warnings could all still be seen.

### For the owner to decide

- **A swipe that's meant to scroll can wind the tape, and end the chance to take a press back.** On a
  390px phone, the pencil answers to an unmarked circle that's 117px across, on the right of the
  cassette. Teach it, Feed twice, Sing and Skip. Then swipe straight up from just below and to the left
  of the right-hand reel. The page doesn't scroll, the head moves on four moments, and Take back is
  disabled, with the trick forgotten. Undo puts the head back, but not the chance. The ticket does say
  that an edit ends it. Should a straight swipe count as winding?

### What was tried

All on the built page, in Chromium. Touch and forced colors were emulated, and the sound was measured
at the page's output, and not heard.

- The pencil by mouse and by finger: whole turns, letting go outside it, a second mouse button, and
  Ctrl+Z afterwards. The notes of a turn, of winding and of Play the tape, and Mute.
- Quitting the browser kept the last turn. Killing it lost a turn that was 3s old, and kept one that
  was 8s old, which README.md allows.
- Leaving the page and coming Back, both during a turn and after another tab had played. Take back
  rightly stayed in the first case, and ended in the second.
- Following the hints on the page itself: all twelve stickers on each of eight pets, seven of which had
  6 to 26 moments protected, and 79 random tricks. Each got there.
- A second finger during a drag, another tab's turn during a drag, 301 edits and as many Undos, double
  clicks in the guide, and a name typed through an input method or cut off among emoji.
- The keyboard's focus after a button vanishes or is disabled. It drops to the page, but Tab went on
  from the same place after Skip and after Wind to here.
- Dark mode, a label with all twelve stickers, and larger default fonts. With a 24px font, the page is
  439px wide in a 390px window, much as in bug 2 below. With 20px it fits.
- Not tried: other browsers, a real phone and a real screen reader.

## 2027-01-09, at 8e0a65b

Two small bugs. Nothing was found wrong in the tape, the pet's choices, the counts or the warnings,
or in what Take back restores.

### Bugs

1. **A trick's hint tells you to offer a known trick's cue, which wipes that trick's count.**
   - Input: on a new pet, add fright → cuddle and nap → nap, fright. Feed three times. The first trick
     is known, with a count of 3. Press Hint on the second.
   - Right answer: a hint that doesn't offer a fright, or word that there's none. README.md says of a
     trick's hints that they "stop short of offering a known cue".
   - What it did: it said "The tape needs a fresh fright. Press Say boo.", and outlined that button.
     Neither the hint nor the button mentioned the other trick. Pressing it took that trick's count
     from 3 to 0, one turn short of bronze, and won nothing.
2. **On the narrowest phones, Take back shifts the offers.**
   - Input: a new pet, in a window that's 320px or 344px wide. Add meal → cuddle, game → bath and
     song → dance, so that Bathe warns of all three. Press Bathe, Skip and Take back.
   - Right answer: the offers stay still. The ticket says that the button "fits on a phone, and never
     shifts the offers about".
   - What it did: the bottom row of offers jumped up 12px at Bathe, and down 12px at Take back. At
     350px and wider, nothing moved. At 320px the page also runs 25px off the screen, cutting off
     "How it works", and "Play ball", "Say boo" and "Leave be" spill out of their buttons. These widths
     may differ with a phone's own fonts.

### For the owner to decide

- **Take back keeps a ribbon and a sticker that the press won.** Teach it, Feed four times, Dance and
  take that back: you have bronze, Disco bath and still a count of 4. So a ribbon needn't cost the
  count. This is README.md's open question.
- **A sticker's hint can wipe a count too.** Teach it, and Feed three times. The hint that every new
  owner gets says "The tape is ready. Press Dance.", which is the cue of a trick with a count of 3.
  The sticker does need that press. Should the hint say what it costs?
- **Going back to a version from before tricks loses every trick and ribbon.** One Wind on in the
  build of 3793c7f dropped the card. Today's page then showed no ribbons, and no warning. A tab of
  that build that was simply left open did no harm, since it couldn't save.
- **Take back can undo another tab's turn that's made at almost the same instant.** With scripted
  presses up to 5ms apart, the other tab's Play ball was lost. That also happened at 200ms if the
  first tab was kept busy meanwhile. README.md names this gap, and a person is unlikely to meet it.

### What was tried

All on the built page, in Chromium, unless it says otherwise.

- About 1,600 random steps in two tabs, compared after each with a model written for this review:
  offers, storms, splicing by key and by drag, protecting up to the whole tape, winding, Undo, tricks,
  ribbons and 106 presses taken back. They always agreed.
- Double clicks, double taps and held keys on the offers, Skip and Drop. Shortcuts behind the guide.
- Undo and Take back after a change that the tab hadn't heard of. Storage that's full or blocked, a
  save that's cut short, and odd names. A save that's edited to the highest count makes a press
  panic, as README.md says.
- The offers' places at 20 widths from 320px to 1440px, with six pets and two names.
- Hints on a tape with little room, of which the slowest took 0.35s. On a copy of the hints' rule, and
  not on the page, every sticker was reached from about 10,000 random unprotected tapes.
- Not tried: other browsers, a real screen reader, the sound, turning the pencil, and killing the
  browser.
