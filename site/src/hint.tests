import ./activity { Offer }
import ./spelling { tape_of }
import ./teaching { play }
import ./trick { knows }

const disco_bath = Goal.sticker(:disco_bath)

test "a hint's splice puts the one moment just after the other, and moves no more" (
  splice: Splice,
) {
  var life = Life(), expected = copy life.tape.moments
  if splice.moved != splice.after {
    moved = expected.remove(splice.moved)
    leader = expected.find(life.tape.moments[splice.after]) else panic("it wasn't moved")
    expected.insert(leader + 1, moved)
  }

  expect follow(edit life, :splice(splice)) and life.tape.moments == expected
}

test "the hint goes to the run that the pet would really follow" {
  expect next_hint(Life.with_tape(tape_of("dsbmdgc")), disco_bath)
    == :splice(Splice { moved: 2, after: 4 })
  expect next_hint(Life.with_tape(tape_of("dsmdbgc")), disco_bath) == :press(:dance, :earn)
  expect next_hint(Life.with_tape(tape_of("dsmdgc")), disco_bath) == :press(:bath, :record)
}

test "nothing can be taught on a tape that's all protected" {
  var tape = tape_of("dsb")
  tape.set_protected(Stretch { first: 0, last: 35 }, true)
  expect next_hint(Life.with_tape(tape), disco_bath) == :unprotect
}

// Returns whether the sticker was earned within this many moves.
fn follow_hints(edit life: Life, habit: Habit, moves: Int = 12) -> Bool {
  for _ in 0..moves {
    if not follow(edit life, next_hint(life, :sticker(habit))) { return false }
    if life.stickers.has(habit) { return true }
  }

  false
}

test "following the hints earns every sticker, however the pet was raised" (offers: [Offer]) {
  var life = Life()
  play(edit life, offers)
  for habit in Habit.all { expect follow_hints(edit life, habit) }
}

test "the hints ask for room when each fresh moment would be lost before it's used" {
  var tape = tape_of("mgc".repeat(12))
  tape.set_protected(Stretch { first: 0, last: 33 }, true)
  var life = Life.with_tape(tape)
  expect follow_hints(edit life, :disco_bath) or next_hint(life, disco_bath) == :unprotect
}

test "however little is free, the hints earn the sticker or ask for room that's lacking" (
  offers: [Offer],
  free: [Position],
  habit: Habit,
) {
  var life = Life()
  play(edit life, offers)
  life.edit_tape(:set_protected(Stretch { first: 0, last: 35 }, true))
  for i in free {
    life.edit_tape(:set_protected(Stretch { first: i, last: i }, false))
  }

  room = life.tape.moments.count(memory => not memory.is_protected)
  expect follow_hints(edit life, habit, moves: 24)
    or (room < 18 and next_hint(life, :sticker(habit)) == :unprotect)
}

test "the hints don't ask for room if what's free will do" {
  var tape = tape_of("mgcd".repeat(9))
  tape.set_protected(Stretch { first: 0, last: 31 }, true)
  var life = Life.with_tape(tape)
  expect next_hint(life, disco_bath) == :press(:bath, :record)
    and follow_hints(edit life, :disco_bath)
}

test "a trick's hints teach it, or say at once that there's too little room" (
  offers: [Offer],
  protected: [Stretch],
  wanted: Trick,
) {
  set_time_limit(120s)
  var life = Life()
  play(edit life, offers)
  for stretch in protected { life.edit_tape(:set_protected(stretch, true)) }
  if next_hint(life, :trick(wanted)) == :unprotect {
    expect life.tape.moments.count(memory => not memory.is_protected) < 18
    life.edit_tape(:set_protected(Stretch { first: 0, last: 35 }, false))
  }

  for _ in 0..40 {
    hint = next_hint(life, :trick(wanted))
    expect (hint == :ready) == knows(life.tape, wanted) and hint is not (:unprotect | :stuck)
    if not follow(edit life, hint) { break }
  }

  expect knows(life.tape, wanted)
}
