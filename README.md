# The Cassette Pet

A small creature lives in a cassette, and its whole memory is a loop of 36 moments. To decide what
to do, it finds the run of tape that's most like its last few moments, and repeats what came next.
Change the tape, and you change the pet.

    stet run --watch       # serves it at http://127.0.0.1:8080
    stet test --scripts    # needs Node 22.15 or later, and Chromium
    stet release           # writes the site to site/dist

It's written in Stet, whose pages are experimental. It has been tried only in Chromium.

## How to play

- **Play.** Offer a meal, a game, a bath or a fright, and the pet does two more things by itself.
  Each button shows what would follow. Four turns make a day, and the tape holds three days.
- **Take back** your last press, if you didn't mean it.
- **Wind** by turning the pencil, to choose what's recorded over. Red stripes mark what's next to go.
  A finger has to land on the drawn pencil, or within about 20px of it. A touch that lands anywhere
  else on the cassette scrolls, and never winds. But a swipe that lands on the pencil winds, even if
  it was meant to scroll. A mouse can take hold anywhere in the pencil's circle.
- **Splice** by dragging along the unrolled tape. Or pick a moment, or both ends of a stretch, press
  Splice and pick its new place.
- **Protect** a stretch, and recording passes it by.
- **Collect** twelve stickers for odd habits, such as dancing before a bath. Each has hints. If one
  activity takes over the tape, the pet gets a hat to match. The tape also plays as a tune.
- **Teach tricks** of your own, and win ribbons for keeping them.

The pet is saved in your browser. "How it works" lists the keys, and can start a new pet.

## Tricks

- **The card** holds up to three, which can be added or dropped at any time. A trick is a cue, which
  is one of the eight activities that can be offered, and an answer of one or two of them. A fourth
  trick is refused, and so is a second with the same cue.
- **The pet knows a trick** when the forecast on its cue's button begins with the answer. The card
  shows whether it does, and which run of tape the cue would follow. An unknown trick has hints, or
  says that none would get there.
- **The count** is how many turns it has been remembered without a reminder, and starts at 0. Edits
  and Undo never change it. After every turn, thunder's included, the first of these that fits applies:
  1. If you offered its cue, it goes to 0. Thunder's fright isn't an offer, and neither is Leave be.
  2. Unless the pet knew it both before and after the turn, it goes to 0.
  3. If fewer than twelve moments are unprotected, it stays, and the card says why.
  4. Otherwise it goes up by one.
- **Ribbons.** Offering the cue of a known trick wins one, by the count before that turn: bronze from
  4, silver from 12 and gold from 28. Each trick's best is listed, even after the trick is dropped,
  and the best of all is drawn on the cassette.
- **Warnings.** A press makes the pet forget a trick if it knows it beforehand, and doesn't after that
  turn, or after the thunder that the press sets off. Each offer shows which tricks it would make the
  pet forget, and at night that's for tomorrow's first turn. The page says when one is forgotten.
- **Hints,** for a trick or a sticker, don't steer round your counts. If one asks for a press that
  would leave any count lower, for whatever reason and thunder included, it names just those tricks,
  each with its count before and after.

Tricks, counts and ribbons are saved with the pet, and other tabs follow them. A new pet has none,
and nor has one that was saved before there were tricks.

These must always hold:

- A press makes the pet forget exactly the tricks that its button warned of.
- No hint asks for a press that would lower a count without naming that trick.
- No ribbon is ever lost or lowered, short of starting a new pet.
- Tricks never change what the pet does, or what's on its tape.

## Take back

- **It puts the pet back** as it was just before your last press of an offer, Leave be included. The
  tape, the diary and the counts return, and you have that turn again. Thunder that the press set off
  is still to come, and if the press brought the night, it's day again. Only a ribbon or a sticker
  that the press won stays.
- **It works during the acting or afterwards.** The acting stops, and the page says which press was
  taken back. It doesn't go on to say that a trick was forgotten.
- **It goes back one press only,** and is disabled when there's nothing to take back.
- **The chance ends** when you edit the tape, add or drop a trick, name the pet, wake it or start a
  new one. It also ends on a reload, or when another tab changes the pet. Skip, picking moments, hints
  and playing the tape don't end it.
- **The result is saved,** and other tabs follow it. Undo is for edits alone, and has nothing to undo
  just after Take back.

These must always hold:

- Taking back a press and making it again leaves the pet just as the first press left it.
- Take back never undoes another tab's work, even if this tab hasn't heard of it.

## The rules

### Proved

- **The tape always holds 36 moments.** (`Tape`)
- **Splicing only rearranges them.** The stretch arrives whole, between the two moments on either
  side of the chosen gap, and the rest keep their order. Winding changes no moment. (`Tape.splice`,
  `Tape.wind`, `Life.apply`)
- **The pet follows the longest matching run, and the latest recorded if there's a tie.** It compares
  up to four moments, and does what's next on the tape after that run. A turn opens with the owner's
  offer, if there is one, and a storm with a fright. The pet decides every other moment by this
  rule. (recall.stet, `Life.play`)
- **A protected moment is never recorded over,** by a turn or by a storm. Each new moment replaces
  the first unprotected one that the head comes to, and the head stops just past it. A turn does
  nothing else to the tape. (`Tape.record`, `play_out`, `Life.play`)
- **No change loses a protected moment,** short of starting a new pet, which needs a yes in a dialog.
  Only a turn, or taking it back, loses any moment. A moment stays protected until you unprotect it
  or undo an edit. (app.stet, `Life.apply`)
- **No change loses a sticker,** short of starting a new pet. (`Life.apply`)
- **A tab that has missed a change to the tape can't play on it or edit it** until it has caught up.
  (`Life.apply`)
- **Picked moments are found wherever they now are, and no others are taken for them.** If they've
  been parted or recorded over, none are found. (`Tape.stretch_of`)
- **Between turns, the red stripes mark just the moments that the rest of the day records over,** or
  at night the next day, unless the tape is edited first. That's so whatever is offered, with or
  without a storm, and however little tape is free. (`Life.at_risk`, stripes.stet)
- **A press makes the pet forget exactly the tricks in its warning,** thunder included. Waking the pet
  changes no warning, and a press is refused if another tab has made its warning out of date. A press
  lowers a known trick's count only if it warned of that trick, or offered its cue. (`Life.warnings`,
  `Life.play`, `Life.wake`, `Life.apply`)
- **No ribbon is lost or lowered,** short of starting a new pet. Offering a known trick's cue wins
  bronze from a count of 4, silver from 12 and gold from 28, and nothing else wins one. The list has
  only each trick's best. (`Card`, `Life.play`, `Life.apply`)
- **A press leaves the same tape and diary whatever is on the card,** and adding or dropping a trick
  changes only the card. (`Life.play_with_each_card`, `Life.apply`)
- **Counts follow the four rules above,** and only a turn, or taking it back, changes one.
  (`Card.score`, `Life.play`, `Life.apply`)
- **The card holds at most three tricks, each with its own cue,** and takes any trick that fits.
  (`Card`)
- **Take back puts the pet as it was before the press,** apart from its stickers and ribbons, which it
  leaves alone. It removes only moments that the press recorded. (`Life.take_back`, `Life.apply`)
- **Any press can be taken back straight afterwards,** and making it again leaves the pet just as the
  first press did. (again.stet)
- **Take back is refused unless the saved pet is just as the press left it,** whatever this tab has
  heard. (`Life.apply`)

### Where the proofs stop

- They cover the rules, and not the controls or the picture. It's only tested that a gesture picks the
  right moments and gap, that a button sends the right offer or edit, and that the stripes, forecasts
  and warnings are drawn where they belong.
- It's proved that the page saves only in three places: to change the pet (`pet.save`), to start a new
  one, and to mute. That relies on Stet's experimental model of a page. It's only tested that the
  first goes by the rules above, with the pet that this tab last saw, and that muting leaves the pet
  alone.
- It's only tested that Take back goes to your last press, and that the chance ends when it should.
  That includes when another tab's work has led to the very same pet, which the page notices by
  counting every tab's changes.
- A browser has no lock on its storage, so if two tabs save at almost the same instant, one change may
  be lost. That gap is in every rule above about another tab, or about never losing something.
- They rule out a panic in the six files of rules, but not in the rest of the page. The exception
  is a save that's edited by hand to have the highest possible day, count or moment number.
- The 36, and the four moments that the pet compares, are constants that only the tests pin down.
- A version of the page from before tricks doesn't know the card, and drops it when it saves. So
  reload any tab that's still open from then.

### Checked as the page runs

- Undo is refused if the earlier tape lacks any of the moments.
- A saved tape is set aside unless it has 36 moments, each with its own number, a diary of whole
  turns, and a card that keeps to its limits.

### Only tested

Everything else: what the page draws and says, the stripes while a turn is acted out, dragging by
mouse and by finger, which edit Undo takes back, saving, hearing another tab, earning stickers, hints,
hats, opening an older save, and the news of ribbons and forgotten tricks. One test plays two days of
random edits and turns on the page, and compares the tape, the stripes and the card with a plain model
(model.tests) after each. Another compares counts, ribbons and warnings with it over 800 presses,
and a third takes presses back in both. A fourth clicks about at random, and watches for lost moments.

- What a hint says of the counts is compared with what its press then does, for each reason that a
  count can fall, by day, at night and before a storm.
- A finger is landed just within and just beyond the pencil's reach, at four angles and widths.
- That the page fits and the offers stay still is tested in each layout, from 320px to 1101px. A
  phone's own fonts may be wider than those that were tried.
- The scripts in test/ drive Chromium themselves. They measure the sound, make bursts of clicks and
  taps, and look at the tape's pixels with forced colors.

Touch and forced colors are emulated. No test uses a stylus, a real phone or a real screen reader.
That padlocks are drawn over selected moments, and how the offers look at night, were checked by eye.

## Decided by the owner

- **A turn isn't interrupted.** It's saved all at once, and then acted out. So it's too late to
  protect a striped moment that the turn is about to reach, and picking one says so.
- **A crash may lose the last minute** of play, if the browser is killed.
- **A match stops at four moments.** Runs of four and of five tie, so the later one wins.
- **A stretch doesn't cross the ends** of the unrolled tape. Picking the last moment and the first
  selects all 36, so such a stretch is protected in two halves.
- **A trick is forgotten even if the thunder brings it back.** The button warns, since the count goes
  to 0, and the page then says that the thunder brought it back.
- **"Its next ribbon" goes by the count alone,** so a trick that has silver and a count of 0 is four
  turns from bronze. Winning that is celebrated, and the list keeps the silver.
- **Ribbons and stickers stay after Take back,** though the count comes back too. So you can offer a
  cue, win its ribbon, take the press back and keep both.
- **Two limits stay.** If two tabs save at the same instant, one change may be lost. A version of the
  page from before tricks drops the card when it saves.

## Where the brief was silent

- The pet's last few moments are the four that were recorded last, wherever they now are on the tape.
- A run is as late as its last moment. It can't end at the pet's very latest moment, which would
  always match itself.
- If nothing matches, the pet daydreams. Blank tape is daydreams too.
- A day is four turns, and not a day on the calendar, so nothing is recorded while you're away.
  Thunder takes the last turn of days 2, 5, 8 and so on.
- The tape can be edited at any time, though night is the pause that's meant for it.
- A protected stretch can be spliced, or spliced into, and its moments stay protected. If the whole
  tape is protected, nothing is recorded. The card and the pet's reasoning then say that an offer
  can't be recorded, so the pet goes by the last moments that were.
- Undo takes back edits since the last turn, and never a turn or another tab's work.
- A note sounds when it's due, or never. One that the browser holds back for more than 0.3s is dropped,
  so winding before a visit's first tap is silent.
- In a high-contrast theme, the tape's marks take the theme's colors, and differ by shape: stripes
  above what's next to go, an arrow below the match, an upright bar where a splice would land, and
  dots round what a hint points to.
- The page fits any window from 320px wide, at the default font size. Once there's a trick, every
  offer keeps room for a warning, so the offers stay still.
- A stylus takes hold of the pencil as a finger does, since it scrolls as one does.
- A burst of clicks or taps, however long, counts once on an offer, Protect, Splice, Add trick and Show
  on tape. It begins with a double click, or with two taps in half a second, and ends with a pause of
  half a second or a press of something else. A held key counts once on Protect and Splice.
- If some tape is protected, and twenty more hints wouldn't teach the habit, the hint is to
  unprotect some.
- A trick gets a hint only if forty more would teach it. Otherwise the page says that none would get
  there, and asks for room if any tape is protected. Once the pet knows the trick, its hints don't go
  on to ask for its cue. But a hint may ask for any other known cue, or a sticker's for this one,
  and it then names the counts that would fall.
- An offer names each trick that it would lose by the square of its cue, and in full to a screen
  reader. If another tab has changed that warning unheard, the press is refused once.
- While a turn is acted out, the card and the warnings already show where it ends, as the forecasts
  do. A ribbon waits until the pet has performed, and the news of a forgotten trick until the thunder
  is over too. Cutting the acting short brings both at once, and a reload or Take back skips the
  announcement. Take back also clears the news of a forgotten trick, if that's still showing.
- Something that leaves the pet as it is, such as a refused trick or winding to where the head already
  is, doesn't end the chance to take a press back.
- A trick is its cue and its answer, so dance → bath and dance → song have a ribbon each. A trick
  that's dropped and added again starts at 0.

## The code

It's all in site/src, apart from the test scripts.

| Files | What they have |
|-|-|
| tape, recall, turn, life, trick, card | The rules, with their claims |
| stripes, proofs/tape, again | The proofs about the red stripes, and about making a press again |
| activity, habit, hint, temperament, belt | Other types and plain functions |
| pet, news, bench, burst | The saved pet, the acting out of a turn, what it did to the tricks, the selection, and quick clicks |
| cassette, room, creature, props, hats, pencil, sound | The picture and the notes |
| app, diary, mind, offers, take_back, strip, tools, coach, tricks, ribbons, album, guide, keys, words | The rest of the page |

It uses Stet's look, icons, dialogs, toasts, tooltips, shortcuts, list keys and undo, and the drag
helper of extra/sortable. It leaves out `Sortable` itself, which moves one row where a splice moves
a stretch, and the range slider, which couldn't follow a tape that wraps onto several rows. The
tricks and ribbons are plain lists with no columns to sort, so they don't use extra/data_table. Take
back reports beside its button, since on a phone a toast would cover the offer that's wanted next.
