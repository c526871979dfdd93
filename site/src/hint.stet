// Works out the owner's next move toward a habit, by trying splices on a copy of the tape.
import ./activity { Activity }
import ./habit { Habit }
import ./tape { Position, Stretch, Tape, length }
import ./turn

pub type Hint = ready | splice(moved: Position, after: Position) | record(Activity) | unprotect

// How many of the habit's steps would happen in a row, if the owner offered the first one now.
fn progress(tape: Tape, habit: Habit) -> Int {
  steps = turn.play_out(tape, habit.steps[0])
  for i, wanted in habit.steps {
    if steps[i].activity != wanted { return i }
  }

  habit.steps.size
}

fn places_of(tape: Tape, activity: Activity) -> List<Position> {
  var places = List<Position>()
  for position in 0..length {
    if tape.moments[position].activity == activity { places.push(position) }
  }

  places
}

// A splice of one moment that gets the pet further through the habit than it gets now.
fn helpful_splice(tape: Tape, habit: Habit, done: Int) -> Hint? {
  for after in places_of(tape, habit.steps[done - 1]) {
    for moved in places_of(tape, habit.steps[done]).reversed() {
      var trial = copy tape
      trial.splice(Stretch { first: moved, last: moved }, after + 1)
      if progress(trial, habit) > done { return :splice(moved, after) }
    }
  }

  none
}

pub fn next_hint(tape: Tape, habit: Habit) -> Hint {
  done = progress(tape, habit)
  if done == habit.steps.size { return :ready }
  if tape.next_free() is none { return :unprotect }
  if helpful_splice(tape, habit, done) is some(splice) { return splice }

  // No splice helps, so the tape is short of material.
  :record(
    habit.steps.min_by(activity => places_of(tape, activity).size) else panic("a habit has steps")
  )
}
