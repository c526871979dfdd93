// How the pet decides what to do. It finds the run of tape that's most like its last few moments,
// and repeats what came next.
import ./activity { Activity }
import ./tape { Position, Tape, along, length }

must only panic explicitly

// How many of its last moments the pet compares.
pub const span = 4

// A run of `size` moments that ends at `end`, and matches the pet's last `size` moments.
pub data Run { end: Position, size: Int } where 1 <= size <= span

pub fn Run.positions(self) -> List<Position> {
  List.filled_by(@size, i => along(@end, i + 1 - @size))
}

// Where the moment that came next is.
pub fn Run.sequel(self) -> Position { along(@end, 1) }

// Where the pet's last few moments are, with the latest first. It has no memory but the tape, so
// they're the ones that were recorded last, wherever winding and splicing have left them.
pub fn last_moments(tape: Tape) -> List<Position> {
  claim result.size == span
  claim every k in 1..span {
    tape.moments[result[k]].number < tape.moments[result[k - 1]].number
  }

  claim every i in 0..length {
    result.has(i) or tape.moments[i].number < tape.moments[result[span - 1]].number
  }

  var latest_first: List<Position> = List.filled_by(length, i => i)
  latest_first.sort_with((a, b) => tape.moments[a].number > tape.moments[b].number)
  latest_first[..span]
}

// Whether the `size` moments of tape that end at `end` are the same as the last `size` it lived.
spec fn matches(tape: Tape, last: [Position], end: Int, size: Int) -> Bool {
  require last.size == span and 0 <= end < length and 0 <= size <= span

  every back in 0..size {
    tape.moments[(end + length - back) % length].activity == tape.moments[last[back]].activity
  }
}

fn matching_size(tape: Tape, last: [Position], end: Position) -> Int {
  require last.size == span
  claim 0 <= result <= span
  claim every size in 0..=span { matches(tape, last, end, size) == (size <= result) }

  for back in 0..span {
    if tape.moments[along(end, -back)].activity != tape.moments[last[back]].activity { return back }
  }

  span
}

// The run that the pet will follow, or none if nothing else on the tape is like its latest moment.
// A run can't end at the latest moment itself, which would always win, and has had no sequel yet.
pub fn best_run(tape: Tape) -> Run? {
  spec last = last_moments(tape)
  claim (result is none)
    == every end in 0..length { end == last[0] or not matches(tape, last, end, 1) }
  claim if result is some(run) {
    run.end != last[0] and matches(tape, last, run.end, run.size)
  }

  // No other run is longer, and none that's as long was recorded later.
  claim if result is some(run) {
    every end in 0..length {
      every size in 1..=span {
        if end != last[0] and matches(tape, last, end, size) {
          size < run.size
            or (size == run.size and tape.moments[end].number <= tape.moments[run.end].number)
        }
      }
    }
  }

  recent = last_moments(tape)
  var best: Run? = none
  for end in 0..length {
    size = matching_size(tape, recent, end)
    if end == recent[0] or size == 0 { continue }
    run = Run { end, size }
    if best is some(rival) and rank(tape, rival) > rank(tape, run) { continue }
    best = run
  }

  best
}

fn rank(tape: Tape, run: Run) -> (Int, Int) { (run.size, tape.moments[run.end].number) }

// How many runs match as many moments as this one does, counting itself.
pub fn count_ties(tape: Tape, run: Run) -> Int {
  recent = last_moments(tape)
  var ties = 0
  for end in 0..length {
    if end != recent[0] and matching_size(tape, recent, end) == run.size { ties += 1 }
  }

  ties
}

// What the pet does next, if it's left to itself. With nothing to go by, it daydreams.
pub fn decide(tape: Tape) -> Activity {
  claim result == match best_run(tape) {
    some(run) => tape.moments[(run.end + 1) % length].activity
    none => :daydream
  }

  run = best_run(tape) else return :daydream
  tape.moments[run.sequel()].activity
}
