# The Cassette Pet

A small creature lives in a cassette, and its whole memory is a loop of 36 moments. To decide what
to do, it finds the run of tape that's most like its last few moments, and repeats what came next.
Change the tape, and you change the pet.

    stet run --watch    # serves it at http://127.0.0.1:8080
    stet test           # needs Node 22.15 or later, and Chromium
    stet release        # writes the site to site/dist

It's written in Stet, whose pages are experimental. It has been tried only in Chromium.

## How to play

- **Play.** Offer a meal, a game, a bath or a fright, and the pet does two more things by itself.
  Each button shows what would follow. Four turns make a day, and the tape holds three days.
- **Wind** by turning the pencil, to choose what's recorded over. Red stripes mark what's next to go.
- **Splice** by dragging along the unrolled tape. Or pick a moment, or both ends of a stretch, press
  Splice and pick its new place.
- **Protect** a stretch, and recording passes it by.
- **Collect** twelve stickers for odd habits, such as dancing before a bath. Each has hints. If one
  activity takes over the tape, the pet gets a hat to match. The tape also plays as a tune.

The pet is saved in your browser. "How it works" lists the keys, and can start a new pet.

## The rules

These are proved for every tape, in tape.stet, recall.stet, turn.stet and life.stet:

- **The tape always holds 36 moments.**
- **Splicing only rearranges them.** The stretch arrives whole, and the rest keep their order.
  Winding changes no moment.
- **The pet follows the longest matching run, and the latest recorded if there's a tie.** It does
  what's next on the tape after that run.
- **A protected moment is never recorded over,** by a turn or by a storm. A new moment replaces the
  first unprotected one that the head comes to, and no other.

The proofs are about calls that return, so they don't rule out a panic.

Everything else is only tested: that the buttons and gestures call those rules rightly, what the
page draws and says, Undo, saving, two tabs, when days end and storms come, stickers, hints and
hats. No test listens to the sound.

## Where the brief was silent

- The pet's last few moments are the four that were recorded last, wherever they now are on the tape.
- A run is as late as its last moment. It can't end at the pet's very latest moment, which would
  always match itself.
- If nothing matches, the pet daydreams. Blank tape is daydreams too.
- A day is four turns, and not a day on the calendar, so nothing is recorded while you're away.
  Thunder takes the last turn of days 2, 5, 8 and so on.
- The tape can be edited at any time, though night is the pause that's meant for it.
- A protected stretch can be spliced, or spliced into, and its moments stay protected. If the whole
  tape is protected, nothing is recorded.
- Undo takes back edits since the last turn, and never a turn.

## The code

It's all in site/src.

| Files | What they have |
|-|-|
| tape, recall, turn, life | The rules, with their claims |
| activity, habit, hint, temperament, belt | Other types and plain functions |
| pet, bench | The saved pet, the acting out of a turn, and the selection |
| cassette, room, creature, props, hats, pencil, sound | The picture and the notes |
| app, diary, mind, offers, strip, tools, coach, album, guide, keys, words | The rest of the page |

It uses Stet's look, icons, dialogs, toasts, tooltips, shortcuts, list keys and undo, and the drag
helper of extra/sortable. It leaves out `Sortable` itself, which moves one row where a splice moves
a stretch, and the range slider, which couldn't follow a tape that wraps onto several rows.
