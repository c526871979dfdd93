// A trick of the owner's own choosing, and what it takes for the pet to know one.
import json { Json }
import ./activity { Deed }
import ./tape { Tape }
import ./turn

must only panic explicitly

pub data Trick { cue: Deed, answer: List<Deed> } where 1 <= answer.size <= 2
pub Trick is Json

// Whether the forecast on the cue's button begins with the answer.
pub fn knows(tape: Tape, trick: Trick) -> Bool {
  spec forecast = turn.play_out(tape, trick.cue)
  claim result
    == (forecast[1].activity == trick.answer[0]
      and (trick.answer.size == 1 or forecast[2].activity == trick.answer[1]))

  steps = turn.play_out(tape, trick.cue)
  for i, wanted in trick.answer {
    if steps[i + 1].activity != wanted { return false }
  }

  true
}
