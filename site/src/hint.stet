// Works out the owner's next move toward a habit, by trying splices on a copy of the tape.
import ./activity { Activity }
import ./habit { Habit }
import ./life { Life }
import ./tape { Position, Stretch, Tape, length }
import ./turn

// How far ahead the hints are tried, to see whether they get anywhere.
const moves_ahead = 20

pub type Hint = ready | splice(moved: Position, after: Position) | record(Activity) | unprotect

// How many of the habit's steps would happen in a row, if the owner offered the first one now.
fn progress(tape: Tape, habit: Habit) -> Int {
  steps = turn.play_out(tape, habit.steps[0])
  for i, wanted in habit.steps {
    if steps[i].activity != wanted { return i }
  }

  habit.steps.size
}

fn places_of(tape: Tape, activity: Activity) -> List<Position> {
  var places = List<Position>()
  for position in 0..length {
    if tape.moments[position].activity == activity { places.push(position) }
  }

  places
}

// A splice of one moment that gets the pet further through the habit than it gets now.
fn helpful_splice(tape: Tape, habit: Habit, done: Int) -> Hint? {
  for after in places_of(tape, habit.steps[done - 1]) {
    for moved in places_of(tape, habit.steps[done]).reversed() {
      var trial = copy tape
      trial.splice(Stretch { first: moved, last: moved }, after + 1)
      if progress(trial, habit) > done { return :splice(moved, after) }
    }
  }

  none
}

fn next_move(tape: Tape, habit: Habit) -> Hint {
  done = progress(tape, habit)
  if done == habit.steps.size { return :ready }
  if tape.next_free() is none { return :unprotect }
  if helpful_splice(tape, habit, done) is some(splice) { return splice }

  // No splice helps, so the tape is short of material.
  :record(
    habit.steps.min_by(activity => places_of(tape, activity).size) else panic("a habit has steps")
  )
}

// Whether following the moves, storms and all, soon gets the tape ready.
fn gets_ready(life: Life, habit: Habit) -> Bool {
  var trial = copy life
  for _ in 0..moves_ahead {
    trial.wake()
    match next_move(trial.tape, habit) {
      :ready => return true
      :splice(moved, after) =>
        trial.edit_tape(:splice(Stretch { first: moved, last: moved }, after + 1))
      :record(activity) => _ = trial.play(activity)
      :unprotect => return false
    }
  }

  false
}

pub fn next_hint(life: Life, habit: Habit) -> Hint {
  move = next_move(life.tape, habit)

  // If the recording is hemmed in, each turn can record over what the last one was played for.
  is_hemmed_in = life.tape.moments.any(memory => memory.is_protected)
  if move is :record(_) and is_hemmed_in and not gets_ready(life, habit) { return :unprotect }
  move
}
