// A turn is three moments. Someone else may choose the first, and the pet chooses the rest.
import ./activity { Activity }
import ./recall { Run }
import ./tape { Position, Tape, keeps_protected }

pub const moments_per_turn = 3

pub data Step {
  activity: Activity,
  // The run that the pet followed, if it chose this step and found one.
  run: Run?,
  // Where the step was recorded, unless the whole tape is protected.
  place: Position?,
  // The tape as the step left it.
  tape: Tape,
}

fn step_from(tape: Tape, given: Activity?) -> Step {
  activity = given else recall.decide(tape)
  run = if given is none { recall.best_run(tape) } else { none }
  var after = copy tape
  place = after.record(activity)
  Step { activity, run, place, tape: after }
}

// Works out a turn without living it. The page's forecasts and its real turns both come from here.
pub fn play_out(tape: Tape, opening: Activity?) -> List<Step> {
  claim result.size == moments_per_turn
  claim result[0].activity == (opening else recall.decide(tape))
  claim every i in 1..result.size { result[i].activity == recall.decide(result[i - 1].tape) }
  claim every step in result { keeps_protected(tape, step.tape) }

  first = step_from(tape, opening)
  second = step_from(first.tape, none)
  third = step_from(second.tape, none)
  [first, second, third]
}
