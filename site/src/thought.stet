// What the pet has in mind as it chooses, and what a cue would bring to mind. The pet's reasoning
// and the card of tricks both come from here.
import ./activity { Deed }
import ./recall { Run }
import ./tape { Memory, Position, Tape }
import ./turn

// The tape that the pet goes by, and the run of it that it follows.
pub data Thought { tape: Tape, run: Run? }

pub fn think(tape: Tape) -> Thought { Thought { tape, run: recall.best_run(tape) } }

// A cue that's imagined, and not yet offered.
pub data Cued {
  cue: Deed,
  // Where it would be recorded and over what, unless the whole tape is protected.
  place: Position?,
  replaced: Memory?,
  thought: Thought,
}

pub fn Cued.is_recorded(self) -> Bool { @place is not none }

// The cue is recorded first, perhaps over the very moment that it would have matched. If there's no
// room for it, the pet thinks just as it would without it.
pub fn imagine(tape: Tape, cue: Deed) -> Cued {
  step = turn.play_out(tape, cue)[0]
  replaced = step.place.map(place => tape.moments[place])
  Cued { cue, place: step.place, replaced, thought: think(step.tape) }
}
