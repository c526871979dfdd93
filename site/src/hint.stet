// Works out the owner's next move toward a habit or a trick, by trying splices on a copy of the
// tape.
import ./activity { Deed }
import ./habit { Habit }
import ./life { Life }
import ./tape { Position, Stretch, Tape, length }
import ./trick { Trick }
import ./turn

// How far ahead the hints are tried, to see whether they get anywhere.
const moves_ahead = 20

// Once in a long while, a trick takes more than twenty moves.
const trick_moves_ahead = 40

pub type Hint = ready | splice(moved: Position, after: Position) | record(Deed) | unprotect | stuck

// A count that a press would lower.
pub data Setback { trick: Trick, from: Int, to: Int }

// How many of the wanted steps would happen in a row, if the owner offered the first one now.
fn progress(tape: Tape, wanted: [Deed]) -> Int {
  steps = turn.play_out(tape, wanted[0])
  for i, activity in wanted {
    if steps[i].activity != activity { return i }
  }

  wanted.size
}

fn places_of(tape: Tape, activity: Deed) -> List<Position> {
  var places = List<Position>()
  for position in 0..length {
    if tape.moments[position].activity == activity { places.push(position) }
  }

  places
}

// A splice of one moment that gets the pet further through the habit than it gets now.
fn helpful_splice(tape: Tape, wanted: [Deed], done: Int) -> Hint? {
  for after in places_of(tape, wanted[done - 1]) {
    for moved in places_of(tape, wanted[done]).reversed() {
      var trial = copy tape
      trial.splice(Stretch { first: moved, last: moved }, after + 1)
      if progress(trial, wanted) > done { return :splice(moved, after) }
    }
  }

  none
}

fn next_move(tape: Tape, wanted: [Deed]) -> Hint {
  done = progress(tape, wanted)
  if done == wanted.size { return :ready }
  if tape.next_free() is none { return :unprotect }
  if helpful_splice(tape, wanted, done) is some(splice) { return splice }

  // No splice helps, so the tape is short of material.
  :record(wanted.min_by(activity => places_of(tape, activity).size) else panic("a habit has steps"))
}

// Whether following the moves, storms and all, soon gets the tape ready.
fn gets_ready(life: Life, wanted: [Deed], moves: Int) -> Bool {
  var trial = copy life
  for _ in 0..moves {
    trial.wake()
    match next_move(trial.tape, wanted) {
      :ready => return true
      :splice(moved, after) =>
        trial.edit_tape(:splice(Stretch { first: moved, last: moved }, after + 1))
      :record(activity) => _ = trial.play(activity)
      :unprotect | :stuck => return false
    }
  }

  false
}

pub fn next_hint(life: Life, habit: Habit) -> Hint {
  move = next_move(life.tape, habit.steps)

  // If the recording is hemmed in, each turn can record over what the last one was played for.
  is_hemmed_in = life.tape.moments.any(memory => memory.is_protected)
  if move is :record(_) and is_hemmed_in and not gets_ready(life, habit.steps, moves_ahead) {
    return :unprotect
  }

  move
}

// Gives a move only if following the moves would teach the trick.
pub fn trick_hint(life: Life, trick: Trick) -> Hint {
  var wanted: List<Deed> = [trick.cue]
  for activity in trick.answer { wanted.push(activity) }
  if gets_ready(life, wanted, trick_moves_ahead) { return next_move(life.tape, wanted) }
  if life.tape.moments.any(memory => memory.is_protected) { :unprotect } else { :stuck }
}

// Tries the press on a copy, so that no reason for a count to fall is left out. At night, that's
// tomorrow's first press.
pub fn setbacks(life: Life, offer: Deed) -> List<Setback> {
  var trial = copy life, found = List<Setback>()
  trial.wake()
  _ = trial.play(offer)
  for i, line in life.card.lines {
    to = trial.card.lines[i].count
    if to < line.count {
      found.push(Setback { trick: line.trick, from: line.count, to })
    }
  }

  found
}
