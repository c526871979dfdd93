// A turn is three moments. Someone else may choose the first, and the pet chooses the rest.
import ./activity { Activity }
import ./recall
import ./tape { Position, Tape, keeps_protected, one_recording, records_many, records_one }

must only panic explicitly

pub const moments_per_turn = 3

pub data Step {
  activity: Activity,
  // Whether the pet chose this by reading across a join, between moments that it never lived in a
  // row.
  is_odd: Bool,
  // Where the step was recorded, unless the whole tape is protected.
  place: Position?,
  // The tape as the step left it.
  tape: Tape,
}

fn step_from(tape: Tape, given: Activity?) -> Step {
  activity = given else recall.decide(tape)
  is_odd = given is none and recall.best_run(tape) is some(run) and tape.has_join_after(run.end)
  var after = copy tape
  place = after.record(activity)
  Step { activity, is_odd, place, tape: after }
}

// Works out a turn without living it. The page's forecasts and its real turns both come from here.
pub fn play_out(tape: Tape, opening: Activity?) -> List<Step> {
  claim result.size == moments_per_turn
  claim result[0].activity == (opening else recall.decide(tape))
  claim every i in 1..result.size { result[i].activity == recall.decide(result[i - 1].tape) }
  claim every step in result { keeps_protected(tape, step.tape) }

  // Each step is recorded as what it was, unless the whole tape is protected.
  claim every step in result {
    match step.place {
      some(place) => step.tape.moments[place].activity == step.activity
        and step.tape.moments[place].number == step.tape.latest_number
      none => tape.moments.all(memory => memory.is_protected)
    }
  }

  // Recording its one moment is all that a step does to the tape.
  claim every i, step in result {
    before = if i == 0 { tape } else { result[i - 1].tape }
    step.place == before.next_free() and records_one(before, step.activity, step.tape)
  }

  claim records_many(tape, moments_per_turn, result[moments_per_turn - 1].tape)

  first = step_from(tape, opening)
  second = step_from(first.tape, none)
  third = step_from(second.tape, none)
  proof {
    one_recording(tape, first.activity, first.tape)
    one_recording(first.tape, second.activity, second.tape)
    one_recording(second.tape, third.activity, third.tape)
  }

  [first, second, third]
}

pub fn tape_after(tape: Tape, opening: Activity?) -> Tape {
  play_out(tape, opening)[moments_per_turn - 1].tape
}
