import random
import test_tabs { BrowserTab, css, wait }
import ./habit { Habit }
import ./life { Life }
import ./reading { cells, moment, open_life, open_page, open_with, saved_life }
import ./spelling { trick_of }
import ./tape { Stretch }
import ./teaching { add, counts, draw_deed, open_taught, splice, states }
import ./turn
import ./trick

with test_tabs

// This is README.md's "Your first odd habit".
test "a new owner who does as the hints say gets the first sticker" {
  tab = open_page()
  expect tab.texts(moment(15)) == ["16"] and tab.texts(moment(18)) == ["19"]
  expect tab.is_visible("Splice bath #16 in after dance #19.")
    and cells(tab, ":has(.hinted)") == [15, 18]
  tab.click(moment(15))
  tab.click("Splice")
  tab.click(moment(18))
  expect tab.is_visible("The tape is ready. Press Dance.")
  tab.click(css(".offer.hinted"))
  expect tab.is_visible("Miso dances, thanks to you.")
  wait(3s)
  expect tab.is_visible("Miso takes a bath. It's an odd habit, from a join in the tape.")
  expect tab.is_visible("New sticker: Disco bath!")
  wait(7s)
  expect tab.is_visible("1 of 12 stickers.") and tab.count(css(".coach")) == 0
}

test "hints can be asked for, and stopped" {
  tab = open_with("mgc")
  tab.click("Hint for Haunted lunch")
  expect tab.is_visible("The tape needs a fresh fright. Press Say boo.")
  tab.click("Stop the hints")
  expect tab.count(css(".coach")) == 0 and tab.count(css(".hinted")) == 0
}

test "an unknown trick has hints, which stop short of offering its cue" {
  tab = open_with("mgcd")
  add(tab, "mb")
  tab.click("Hint for meal → bath")
  expect tab.texts(css(".coach p"))
    == ["To teach “meal → bath”: The tape needs a fresh bath. Press Bathe."]
  teaching.press(tab, ["Bathe"])
  expect tab.is_visible("Splice bath #5 in after meal #7.")
    and cells(tab, ":has(.hinted)") == [4, 6]
  splice(tab, 4, 6)
  expect states(tab) == ["Known"] and tab.has_text(css(".coach"), "Miso knows it.")
  expect tab.count(css(".hinted")) == 0 and not tab.is_visible("Hint for meal → bath")
  tab.click("Drop meal → bath")
  expect tab.count(css(".coach")) == 0
}

test "where no hint would get to a trick, the page says so" {
  tab = open_with("mgc".repeat(12))
  add(tab, "dbs")
  for target in [moment(0), moment(33), "Protect", "Hint for dance → bath, song"] {
    tab.click(target)
  }

  expect tab.is_visible(
    "No hint would get there with this much tape protected. Unprotect some first."
  )
  expect tab.count(css(".hinted")) == 0
  tab.click("Unprotect")
  expect tab.is_visible("The tape needs a fresh dance. Press Dance.")
}

fn said(tab: BrowserTab) -> Text { tab.texts(css(".instruction"))[0] }

test "a trick's hint names the count that its press would wipe" {
  set_time_limit(120s)
  tab = open_page()
  for letters in ["fc", "nnf"] { add(tab, letters) }
  teaching.press(tab, ["Feed", "Feed", "Feed"])
  tab.click("Hint for nap → nap, fright")
  expect said(tab)
    == "The tape needs a fresh fright. Press Say boo. That lowers the count of “fright → cuddle” from 3 to 0."
  tab.click("Say boo")
  expect counts(tab)[0] == "0 turns"
}

test "a sticker's hint names just the counts that its press would lower" {
  set_time_limit(120s)
  tab = open_taught()
  for letters in ["sd", "fc"] { add(tab, letters) }
  expect said(tab) == "The tape is ready. Press Dance."
  teaching.press(tab, ["Feed", "Feed"])
  expect counts(tab) == ["2 turns", "2 turns", "2 turns"]
  expect said(tab)
    == "The tape is ready. Press Dance. That lowers the count of “dance → bath” from 2 to 0, and of “song → dance” from 2 to 0."
  tab.click("Dance")
  expect counts(tab) == ["0 turns", "0 turns", "3 turns"]
}

test "at night, a hint says to wake the pet, and what tomorrow's press would cost" {
  set_time_limit(120s)
  tab = open_taught()
  teaching.press(tab, ["Feed", "Feed", "Feed", "Feed"])
  expect tab.is_visible("Night 1")
  expect said(tab)
    == "The tape is ready. Wake Miso, and press Dance. That lowers the count of “dance → bath” from 4 to 0."
}

fn draw_offers(edit dice: random.Rng, count: Int) -> List<Offer> {
  List.filled_by(count, _ => some(draw_deed(edit dice)))
}

// A pet by day, at night or just before a storm, which has had two of its own habits on the card
// for a turn or two, and then a splice.
fn draw_life(edit dice: random.Rng) -> Life {
  var life = Life()
  (turns, kept_for) = (2 + 2 * dice.below(3), 1 + dice.below(2))
  teaching.play(edit life, draw_offers(edit dice, turns - kept_for))
  for _ in 0..2 {
    cue = draw_deed(edit dice)
    answer = turn.play_out(life.tape, cue)[1].activity
    if answer != :daydream {
      teaching.change(edit life, :add_trick(trick_of(spelling.spell([cue, answer]))))
    }
  }

  teaching.play(edit life, draw_offers(edit dice, kept_for))
  moved = dice.below(36)
  life.edit_tape(:splice(Stretch { first: moved, last: moved }, dice.below(37)))
  life
}

// When the press would come, with each thing that it would do to a trick that has a count.
fn situations(life: Life, offer: Deed) -> List<Text> {
  time = if life.is_night() {
    "night"
  } else if life.diary.size == 6 and life.day == 2 {
    "storm"
  } else {
    "day"
  }

  life.card.lines.filter(line => line.count > 0).map(line => {
    fate = if line.trick.cue == offer {
      if line.count == 1 { "cued at 1" } else { "cued" }
    } else if not trick.knows(life.tape, line.trick) {
      "unknown"
    } else if life.warnings(offer).has(line.trick) {
      "forgotten"
    } else {
      "kept"
    }

    "{time}, {fate}"
  })
}

// Presses the outlined offer, and expects that the hint told of just the counts that then fell.
fn expect_fair_warning(tab: BrowserTab) {
  told = said(tab)
  before = saved_life(tab)
  if before.is_night() { tab.click("Wake up") }
  tab.click(css(".offer.hinted"))
  after = saved_life(tab)
  expect after.tape != before.tape
  for i, line in before.card.lines {
    name = words.titles([line.trick])
    left = after.card.lines[i].count
    expect told.contains(name) == (left < line.count)
    expect left >= line.count or told.contains("{name} from {line.count} to {left}")
  }
}

test "whatever a hint's press would do to a count, the hint names just those that it lowers" {
  set_time_limit(240s)
  is_for_trick = each(false, true)
  var dice = random.new(1), met = Set<Text>()
  for _ in 0..200_000 {
    if met.size == 15 { break }
    var life = draw_life(edit dice)
    habit = Habit.all[dice.below(Habit.all.size)]
    wanted = trick_of(spelling.spell(List.filled_by(3, _ => draw_deed(edit dice))))
    teaching.change(edit life, :add_trick(wanted))
    if life.stickers.has(habit) or not life.card.has(wanted) { continue }
    aim = if is_for_trick { Goal.trick(wanted) } else { Goal.sticker(habit) }
    :press(offer, _) = hint.next_hint(life, aim) else continue
    if situations(life, offer).all(it => met.has(it)) { continue }
    for it in situations(life, offer) { met.add(it) }
    tab = open_life(life)
    tab.click("Hint for {if is_for_trick { words.title(wanted) } else { habit.title }}")
    expect_fair_warning(tab)
    tab.close()
  }

  // That's five fates, at three times.
  expect met.size == 15
}
