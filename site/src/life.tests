import json
import ./spelling { letters_of, spell, tape_of, trick_of }
import ./teaching { counts_of, taught, with_tricks }

fn diary_of(life: Life) -> Text { spell(life.diary.map(entry => entry.activity)) }

fn finish_day(edit life: Life) {
  while not life.is_night() { _ = life.play(none) }
}

test "the pet follows an offer with two moments of its own" {
  var life = Life()
  beats = life.play(:dance)
  expect diary_of(life) == "dcg"
  expect life.diary.map(entry => entry.cause) == [:owner, :itself, :itself]
  expect beats.map(beat => beat.place) == [some(24), some(25), some(26)]
  expect letters_of(life.tape) == "mgbcnsdgmcfcsngbmsdcgmcn" + "dcg"
}

test "left alone, it replays its past" {
  var life = Life()
  finish_day(edit life)
  expect diary_of(life) == "sdgmcfcsngbm"
  expect life.diary.all(entry => entry.cause == :itself)
}

test "night comes after four turns, and lasts until it's woken" {
  var life = Life()
  life.wake()
  for _ in 0..3 { _ = life.play(:meal) }
  expect life.day == 1 and not life.is_night() and life.at_risk() == [33, 34, 35]
  _ = life.play(:meal)
  expect life.is_night()
    and life.play(:meal).is_empty()
    and life.at_risk() == List.filled_by(12, i => i)
  life.wake()
  life.wake()
  expect life.day == 2 and life.diary.is_empty()
}

test "thunder takes the last turn of days 2, 5 and 8" {
  var life = Life(), storms = List<Int>()
  for _ in 0..9 {
    finish_day(edit life)
    expect life.diary.size == 12
    if life.diary[9] == Entry { activity: :fright, cause: :thunder } { storms.push(life.day) }
    life.wake()
  }

  expect storms == [2, 5, 8]
}

test "no sticker comes free with the tape that the pet arrives with" (offer: Offer) {
  var life = Life()
  _ = life.play(offer)
  expect life.stickers.is_empty()
}

test "a habit earns its sticker once, and only if the pet finishes it by itself" {
  var life = Life.with_tape(tape_of("mgd"))
  _ = life.play(:meal)
  _ = life.play(:bath)
  expect diary_of(life).starts_with("mgdb") and life.stickers.is_empty()
  for _ in 0..2 {
    _ = life.play(:dance)
    expect life.stickers == [:disco_bath]
  }
}

test "any edit can be undone, and a turn can't" (change: Edit) {
  var life = Life()
  life.edit_tape(change)
  life.undo(Life().tape)
  expect life == Life()
  _ = life.play(:meal)
  played = copy life
  life.undo(Life().tape)
  expect life == played
}

fn make_press(edit life: Life, offer: Offer) -> Press {
  press = Press { offer, before: life }
  _ = life.play(offer)
  press
}

test "a press is taken back once, with its thunder and its night, and can be made again" {
  var life = with_tricks(Life(), ["fc"])
  teaching.offer(edit life, "mmmmmm")
  press = make_press(edit life, :song)
  played = copy life
  expect life.is_night() and counts_of(life) == [0]
  expect life.take_back(press) and life == press.before and counts_of(life) == [6]
  expect not life.take_back(press) and life == press.before
  _ = life.play(:song)
  expect life == played
}

test "a ribbon and a sticker outlast the press that won them" {
  var life = taught()
  teaching.offer(edit life, "mmmmm")
  press = make_press(edit life, :dance)
  played = copy life
  expect life.take_back(press) and life.tape == press.before.tape and counts_of(life) == [5]
  expect life.card.ribbons.map(it => it.metal) == [:bronze] and life.stickers == [:disco_bath]
  _ = life.play(:dance)
  expect life == played
}

test "a press isn't taken back after any other change, even one that leaves the tape alone" {
  var life = taught()
  teaching.protect(edit life, 0, each(0, 35))
  teaching.offer(edit life, "mm")
  press = make_press(edit life, none)
  seen = copy life
  teaching.change(
    edit life,
    each(
      Change.play(:meal),
      Change.rename("Dolby"),
      Change.edit_tape(:wind(1)),
      Change.add_trick(trick_of("fc")),
      Change.drop_trick(trick_of("db")),
    ),
  )
  changed = copy life
  expect life.apply(:take_back(press), seen) is none and life == changed
}

type Move = play(Offer) | wake | wind(i8) | protect(Stretch) | splice(Stretch, Gap)

test "whatever its owner does, what's protected survives, and the life can be saved" (
  moves: [Move],
) {
  var life = Life()
  for move in moves {
    treasures = life.tape.moments.filter(memory => memory.is_protected)
    match move {
      :play(offer) => _ = life.play(offer)
      :wake => life.wake()
      :wind(steps) => life.edit_tape(:wind(steps))
      :protect(stretch) => life.edit_tape(:set_protected(stretch, true))
      :splice(stretch, gap) => life.edit_tape(:splice(stretch, gap))
    }

    expect life.tape.moments.size == 36 and treasures.all(memory => life.tape.moments.has(memory))
  }

  expect read_saved(json.encode(life)) == life
}
