# The Cassette Pet

The Cassette Pet is a web page on which you raise a small creature whose whole memory is one short
loop of tape. To decide what to do, it finds the run of tape that's most like its last few moments,
and repeats what came next. You can wind, splice and protect the tape, and so give it odd habits,
such as dancing before every bath.

## Running it

You need Stet and Node 22.15 or later, and the tests need Chromium too. Stet's pages are
experimental, and this one has been tried only in Chromium. Run these in the project's top folder.

    stet run --watch       # serves the page at http://127.0.0.1:8080
    stet prove             # proves the claims
    stet test --scripts    # runs the tests, which take about six minutes
    stet release           # writes the site to site/dist

## Your first odd habit

1. Run `stet run --watch`, and open http://127.0.0.1:8080. You meet a new pet called Miso. If you
   already have a pet, press **How it works**, **Start a new pet** and **Say goodbye**, and reload.
2. Find "The tape, unrolled", below the cassette. Its hint says "Splice bath #16 in after dance #19."
3. Click the moment numbered **16**, press **Splice**, and click the moment numbered **19**. The bath
   moves to just after the dance, and the hint says "The tape is ready. Press Dance."
4. Press **Dance**. The page says "Miso dances, thanks to you."
5. Wait three seconds. It says "Miso takes a bath. It's an odd habit, from a join in the tape.", and
   announces "New sticker: Disco bath!"

## What must always hold

- The tape always holds 36 moments, and splicing only rearranges them.
- The pet follows the longest matching run, and the latest recorded if there's a tie.
- A protected moment is never recorded over.
- A press makes the pet forget exactly the tricks that its button warned of.
- No hint asks for a press that would lower a count without naming that trick.
- No ribbon is ever lost or lowered, short of starting a new pet.
- Tricks never change what the pet does, or what's on its tape.
- Taking back a press and making it again leaves the pet just as the first press left it.
- Take back never undoes another tab's work, even if this tab hasn't heard of it.

[Saving and other tabs](#saving-and-other-tabs) gives the limits of a browser's storage, which apply
to every rule about another tab or about never losing something.

## The rules

### Turns and days

- **A turn is three moments.** You offer one of eight activities, such as a meal or a fright, and the
  pet does two more by itself. With Leave be, it chooses all three. Each button shows what would follow.
- **A day is four turns,** so the tape holds three days. Then it's night until you wake the pet. The
  calendar plays no part, and nothing is recorded while you're away.
- **Thunder** takes the last turn of days 2, 5, 8 and so on, and opens it with a fright.
- **A turn is saved all at once, and then acted out.** So it's too late to protect a moment that the
  turn is about to reach, and picking one says so. While the pet acts, the forecasts, the warnings and
  the card already show where the turn ends.

### How the pet decides

- **It goes by its last four moments,** which are the four that were recorded last, wherever they now
  are on the tape. It finds the run that matches them best, and does what's next on the tape.
- **A run is as late as its last moment.** A match stops at four, so runs of four and of five tie. A
  run can't end at the pet's very latest moment, which would always match itself.
- **If nothing matches, it daydreams.** Blank tape is daydreams too.

### Recording and editing

- **Each new moment replaces** the first unprotected one that the head comes to, and the head stops
  just past it. Between turns, red stripes mark just the moments that the rest of the day will record
  over, or at night the next day.
- **You can edit the tape at any time,** though night is the pause that's meant for it.
- **Wind** by turning the pencil, to choose what's recorded over. Winding changes no moment.
- **Splice** by dragging along the unrolled tape. Or pick a moment, or both ends of a stretch, press
  Splice and pick its new place. The stretch arrives whole, and the rest keep their order.
- **Protect** a stretch, and recording passes it by until you unprotect it or undo that. It can still
  be spliced, or spliced into, and its moments stay protected.
- **If the whole tape is protected,** nothing is recorded. The card and the pet's reasoning then say
  that an offer can't be recorded, so the pet goes by the last moments that were.
- **A stretch doesn't cross the ends** of the unrolled tape. Picking the last moment and the first
  selects all 36, so such a stretch is protected in two halves.
- **Undo** takes back edits since the last turn, and never a turn or another tab's work.

### Stickers and hats

There are twelve stickers for odd habits, and only starting a new pet loses one. If one activity
takes over the tape, the pet gets a hat to match.

### Tricks

- **A trick** is a cue, which is one of the eight activities that can be offered, and an answer of one
  or two of them. So dance → bath and dance → song are two tricks, with a ribbon each.
- **The card** holds up to three, which can be added or dropped at any time. A fourth trick is
  refused, and so is a second with the same cue. A new pet has no tricks or ribbons.
- **The pet knows a trick** when the forecast on its cue's button begins with the answer. The card
  shows whether it does, and which run of tape the cue would follow.
- **The count** is how many turns a trick has been remembered without a reminder. It starts at 0, even
  if the trick was on the card before, and edits and Undo never change it. After every turn, thunder's
  included, the first of these that fits applies:
  1. If you offered its cue, it goes to 0. Thunder's fright isn't an offer, and neither is Leave be.
  2. Unless the pet knew it both before and after the turn, it goes to 0.
  3. If fewer than twelve moments are unprotected, it stays, and the card says why.
  4. Otherwise it goes up by one.
- **A ribbon** is won by offering the cue of a known trick, and goes by the count before that turn:
  bronze from 4, silver from 12 and gold from 28. Each trick's best is listed, even after the trick is
  dropped, and the best of all is drawn on the cassette.
- **The next ribbon** goes by the count alone, so a trick that has silver and a count of 0 is four
  turns from bronze. Winning that is celebrated, and the list keeps the silver.
- **A press makes the pet forget a trick** if it knows it beforehand, and doesn't after that turn, or
  after the thunder that the press sets off. That's so even if the thunder brings it back, since the
  count goes to 0, and the page then says that the thunder brought it back.
- **Each offer warns** of the tricks that it would make the pet forget, and at night that's for
  tomorrow's first turn. It names each by the square of its cue, and in full to a screen reader.
- **The page announces** a ribbon once the pet has performed, and a forgotten trick once any thunder is
  over too. Cutting the acting short brings both at once, but a reload or Take back skips them.

### Hints

- **Each sticker that's still to be earned has hints.** If some tape is protected, and twenty more
  hints wouldn't teach the habit, the hint is to unprotect some.
- **An unknown trick has a hint** only if forty more would teach it. Otherwise the page says that none
  would get there, and asks for room if any tape is protected. Once the pet knows the trick, its hints
  don't go on to ask for its cue.
- **Hints don't steer round your counts.** A trick's hint may ask for another known trick's cue, and a
  sticker's for any. If the press would leave any count lower, for whatever reason and thunder
  included, the hint names just those tricks, each with its count before and after.

### Take back

- **It puts the pet back** as it was just before your last press of an offer, Leave be included. The
  tape, the diary and the counts return, and you have that turn again. Thunder that the press set off
  is still to come, and if the press brought the night, it's day again.
- **Only a ribbon or a sticker that the press won stays.** So you can offer a cue, win its ribbon, take
  the press back, and keep both the ribbon and the count.
- **It works during the acting or afterwards.** The acting stops, and the page says which press was
  taken back. Any news of a trick that the press made the pet forget goes.
- **It goes back one press only,** and is disabled when there's nothing to take back. Undo has nothing
  to undo just afterwards.
- **The chance ends** when you edit the tape, add or drop a trick, name the pet, wake it or start a
  new one. It also ends on a reload, or when another tab changes the pet. It lasts through all that
  leaves the pet as it is, such as Skip, picking moments, hints, playing the tape, a refused trick or
  winding to where the head already is.

### Saving and other tabs

- **The pet is saved in your browser** at every change, Take back included, with its tricks, counts and
  ribbons. Other tabs follow it. "How it works" can start a new pet, and asks you first.
- **A tab that has missed a change to the tape** can't play on it or edit it until it has caught up. A
  press is also refused once if another tab has changed its warning unheard.
- **A browser has no lock on its storage,** so if two tabs save at almost the same instant, one change
  may be lost. A browser that's killed may lose the last minute of play.
- **A pet that was saved before there were tricks** opens with an empty card. But a version of the page
  from then drops the card when it saves, so reload any tab that still has it open.
- **A saved pet is set aside** unless it has 36 moments, each with its own number, a diary of whole
  turns, and a card that keeps to its limits.

### Mouse, touch and keys

- **A finger or a stylus** has to land on the drawn pencil, or within about 20px of it, to wind. A
  touch anywhere else on the cassette scrolls. A swipe that lands on the pencil winds, even if it was
  meant to scroll. A mouse can take hold anywhere in the pencil's circle.
- **A burst of clicks or taps,** however long, counts once on an offer, Protect, Splice, Add trick and
  Show on tape. It begins with a double click, or with two taps in half a second, and ends with a pause
  of half a second or a press of something else. But taps or clicks that go on for over half a second
  can press the button that has taken the place of Drop or Skip.
- **A held key** counts once on Protect and Splice. "How it works" lists the keys.

### Sound and picture

- **The tape plays as a tune.** A note sounds when it's due, or never. One that the browser holds back
  for more than 0.3s is dropped, so winding before a visit's first tap is silent.
- **The page fits any window** from 320px wide, at the default font size. Once there's a trick, every
  offer keeps room for a warning, so the offers stay still.
- **In a high-contrast theme,** the tape's marks take the theme's colors, and differ by shape. There
  are stripes above what's next to go, an arrow below the match, an upright bar where a splice would
  land, and dots round what a hint points to.

## What's proved, and what's only tested

### Proved

`stet prove` shows that these hold for every pet, whatever is done to it.

- **The tape** keeps its 36 moments, and recording, winding, splicing and protecting do to them just
  what the rules say. Picked moments are found wherever they now are, and if they've been parted or
  recorded over, no others are taken for them. (`Tape`, `play_out`, `Life.apply`)
- **The pet decides** every moment by the longest and latest run, apart from your offer and the
  thunder's fright. (recall.stet, `Life.play`)
- **No protected moment, sticker or ribbon is lost,** and no ribbon is lowered, short of starting a new
  pet, which needs a yes in a dialog. Only a turn, or taking it back, loses any moment. (app.stet,
  `Life.apply`)
- **The red stripes are true** between turns, unless the tape is then edited. That's so whatever is
  offered, with or without a storm, and however little tape is free. (`Life.at_risk`, stripes.stet)
- **The card, the counts and the ribbons** follow their rules. Only a turn, or taking it back, changes a
  count, and only a known trick's cue wins a ribbon. (`Card`, `Life.play`, `Life.apply`)
- **The warnings are exact,** and waking changes none. A press lowers a known trick's count only if it
  warned of that trick, or offered its cue. (`Life.play`, `Life.wake`, `Life.apply`)
- **A press leaves the same tape and diary whatever is on the card,** and adding or dropping a trick
  changes only the card. (`Life.play_with_each_card`, `Life.apply`)
- **Take back restores all but the stickers and ribbons,** and removes only moments that the press
  recorded. Any press can be taken back straight afterwards, and making it again leaves the pet just as
  the first press did. (`Life.take_back`, again.stet)
- **A tab that's out of date is refused** a press or an edit on a tape that it hasn't seen, and a press
  whose warning has changed. Take back is refused unless the saved pet is just as the press left it.
  (`Life.apply`)
- **The page saves only** to change the pet, to start a new one and to mute. That relies on Stet's
  experimental model of a page. (app.stet)

The proofs also rule out a panic in the six files of rules, unless a save is edited by hand to have
the highest possible day, count or moment number. They don't rule one out in the rest of the page.

Two things are checked each time that they happen. A saved pet is checked as it's read, and Undo is
refused if the earlier tape lacks any of the moments.

### Only tested

The proofs cover the rules, and not the controls or the picture. Everything else is only tested:

- **The controls.** Tests check that a gesture picks the right moments and gap, that a button sends the
  right offer or edit, and which edit Undo takes back.
- **What the page draws and says.** That includes the forecasts, the warnings, the stripes while a turn
  is acted out, hats, earning stickers, and the news of ribbons and forgotten tricks.
- **Hints,** and so the rule that they name each count that would fall. What a hint says is compared
  with what its press then does, for each reason that a count can fall, by day, at night and before a
  storm.
- **Saving.** Tests check that `pet.save` goes by the proved rules, with the pet that this tab last saw.
  They also cover hearing another tab, opening an older save, and that muting leaves the pet alone.
- **The chance to take back.** Tests check that it's for your last press, and ends when it should, even
  if another tab's work has led to the very same pet.
- **The numbers** 36 and four, for the tape's length and the moments that the pet compares.
- **The layout,** from 320px to 1120px, and the pencil's reach, at four angles and widths.
- **Sound, bursts and forced colors,** for which the scripts in test/ drive Chromium themselves.

Three tests compare the pet with a plain model (model.tests), through random edits, 800 presses and
presses that are taken back. Another clicks about at random, and watches for lost moments.

Touch and forced colors are emulated. No test uses a stylus, a real phone or a real screen reader,
and a phone's own fonts may be wider than those that were tried. That padlocks are drawn over selected
moments, and how the offers look at night, were checked only by eye.

## The code

It's all in site/src, apart from the test scripts. Start with life.stet for the rules, and pet.stet
for what the page does with them.

| Files | What they have |
|-|-|
| tape, recall, turn, life, trick, card | The six files of rules, with their claims |
| stripes, proofs/tape, again | The proofs about the red stripes, and about making a press again |
| activity, habit, hint, thought, temperament, belt | Other types and plain functions |
| pet | The saved pet, and every change to it |
| stage, news | The acting out of a turn, the playing of the tape, and the news of tricks |
| edits, chance, tabs | What Undo has, what Take back has, and the count of every tab's changes |
| bench, burst | The selection, and quick clicks |
| cassette, room, creature, props, hats, pencil, sound | The picture and the notes |
| app, diary, mind, offers, take_back, strip, tools, coach, tricks, ribbons, album, guide, keys, words, spacer | The rest of the page |

A file's tests are beside it. layout.tests checks that the page fits and the offers stay still, and
the helpers that tests share are in spelling.tests, reading.tests and teaching.tests.

The page uses Stet's look, icons, dialogs, toasts, tooltips, shortcuts, list keys and undo, and the drag
helper of extra/sortable. It leaves out `Sortable` itself, which moves one row where a splice moves
a stretch, and the range slider, which couldn't follow a tape that wraps onto several rows. The
tricks and ribbons are plain lists with no columns to sort, so they don't use extra/data_table. Take
back reports beside its button, since on a phone a toast would cover the offer that's wanted next.
