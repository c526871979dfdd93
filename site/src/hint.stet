// Works out the owner's next move toward a sticker or a trick, by trying moves on a copy of the
// pet.
import ./activity { Deed }
import ./habit { Habit }
import ./life { Edit, Life }
import ./tape { Position, Stretch, Tape, length }
import ./trick { Trick }
import ./turn

// How far ahead the hints are tried, to see whether they get anywhere. Once in a long while, a
// trick takes more than twenty moves.
const sticker_moves_ahead = 20
const trick_moves_ahead = 40

pub type Goal = sticker(Habit) | trick(Trick)

// What's offered, and then what the pet has to do by itself.
fn Goal.steps(self) -> List<Deed> {
  match self {
    :sticker(habit) => habit.steps
    :trick(trick) => [trick.cue] + trick.answer
  }
}

// One moment, to be spliced in just after another.
pub data Splice { moved: Position, after: Position }

fn Splice.as_edit(self) -> Edit { :splice(Stretch { first: @moved, last: @moved }, @after + 1) }

// A press is either to record a moment that the tape is short of, or to earn the sticker.
pub type Purpose = record | earn

// Only `press` asks for a press. `ready` says that the pet would already go through the steps.
pub type Hint = ready | splice(Splice) | press(Deed, Purpose) | unprotect | stuck

// A count that a press would lower.
pub data Setback { trick: Trick, from: Int, to: Int }

// How many of the wanted steps would happen in a row, if the owner offered the first one now.
fn progress(tape: Tape, wanted: [Deed]) -> Int {
  steps = turn.play_out(tape, wanted[0])
  for i, activity in wanted {
    if steps[i].activity != activity { return i }
  }

  wanted.size
}

fn places_of(tape: Tape, activity: Deed) -> List<Position> {
  var places = List<Position>()
  for position in 0..length {
    if tape.moments[position].activity == activity { places.push(position) }
  }

  places
}

// A splice that gets the pet further through the wanted steps than it gets now.
fn helpful_splice(tape: Tape, wanted: [Deed], done: Int) -> Splice? {
  for after in places_of(tape, wanted[done - 1]) {
    for moved in places_of(tape, wanted[done]).reversed() {
      splice = Splice { moved, after }
      var trial = Life.with_tape(tape)
      trial.edit_tape(splice.as_edit())
      if progress(trial.tape, wanted) > done { return splice }
    }
  }

  none
}

// The move that looks best from here, wherever it may lead.
fn next_move(tape: Tape, wanted: [Deed]) -> Hint {
  done = progress(tape, wanted)
  if done == wanted.size { return :ready }
  if tape.next_free() is none { return :unprotect }
  if helpful_splice(tape, wanted, done) is some(splice) { return :splice(splice) }

  // No splice helps, so the tape is short of material.
  scarcest = wanted.min_by(deed => places_of(tape, deed).size) else panic("a goal has steps")
  :press(scarcest, :record)
}

// Does as the hint says, and returns false if it has no splice or press to make.
fn follow(edit life: Life, hint: Hint) -> Bool {
  life.wake()
  match hint {
    :splice(splice) => life.edit_tape(splice.as_edit())
    :press(deed, _) => _ = life.play(deed)
    :ready | :unprotect | :stuck => return false
  }

  true
}

// Whether one of the next so many moves, counting `first`, is to say that the tape is ready. Storms
// come as they would.
fn gets_ready(life: Life, wanted: [Deed], first: Hint, moves: Int) -> Bool {
  var trial = copy life, move = first
  for _ in 1..moves {
    if not follow(edit trial, move) { break }
    move = next_move(trial.tape, wanted)
  }

  move == :ready
}

pub fn next_hint(life: Life, goal: Goal) -> Hint {
  wanted = goal.steps()
  move = next_move(life.tape, wanted)
  is_hemmed_in = life.tape.moments.any(memory => memory.is_protected)
  leads_nowhere = match goal {
    // A sticker's move is only doubted if it's a press and the recording is hemmed in, since each
    // turn can then record over what the last one was played for.
    :sticker(_) => move is :press(_, _)
      and is_hemmed_in
      and not gets_ready(life, wanted, move, sticker_moves_ahead)
    :trick(_) => not gets_ready(life, wanted, move, trick_moves_ahead)
  }

  if leads_nowhere {
    return if is_hemmed_in { :unprotect } else { :stuck }
  }

  // A sticker has to be set off to be earned, but offering a trick's cue would only end its count.
  if move == :ready and goal is :sticker(_) { :press(wanted[0], :earn) } else { move }
}

// Tries the press on a copy, so that no reason for a count to fall is left out. At night, that's
// tomorrow's first press.
pub fn setbacks(life: Life, offer: Deed) -> List<Setback> {
  var trial = copy life, found = List<Setback>()
  trial.wake()
  _ = trial.play(offer)
  for i, line in life.card.lines {
    to = trial.card.lines[i].count
    if to < line.count {
      found.push(Setback { trick: line.trick, from: line.count, to })
    }
  }

  found
}
