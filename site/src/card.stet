// The card of tricks that the owner is teaching. Only this file can change a Card.
import json { Json }
import ./activity { Activity }
import ./tape { Tape }
import ./trick { Trick, knows }

must only panic explicitly

pub const capacity = 3

// With fewer unprotected moments than this, remembering is too easy to count.
pub const least_free = 12

// The count is how many turns the trick has been remembered without a reminder.
pub data Line { trick: Trick, count: Int } where count >= 0
pub Line is Json

pub type Card { pub readonly lines: List<Line> }
  // It holds up to three tricks, and no two have the same cue.
  claim @lines.size <= 3
  // allow(slow-guard): there are only three lines.
  claim every later in 0..@lines.size {
    every earlier in 0..later { @lines[earlier].trick.cue != @lines[later].trick.cue }
  }

pub Card is Json

pub type Refusal = cue_taken | full

pub fn Card.new() -> Card { Card { lines: [] } }

pub fn Card.has(self, trick: Trick) -> Bool { @lines.any(line => line.trick == trick) }

// Why this trick can't be added, or none if it can.
pub fn Card.refusal(self, trick: Trick) -> Refusal? {
  if @lines.any(line => line.trick.cue == trick.cue) { return :cue_taken }
  if @lines.size >= capacity { return :full }
  none
}

pub fn Card.add(edit self, trick: Trick) {
  spec fits = old @lines.size < 3 and every line in old @lines { line.trick.cue != trick.cue }
  claim @lines == if fits { old @lines + [Line { trick, count: 0 }] } else { old @lines }

  if @refusal(trick) is none { @lines.push(Line { trick, count: 0 }) }
}

pub fn Card.drop(edit self, trick: Trick) {
  claim every line: Line {
    @lines.has(line) == ((old @lines).has(line) and line.trick != trick)
  }

  if @lines.find_where(line => line.trick == trick) is some(place) { _ = @lines.remove(place) }
}

pub fn is_paused(tape: Tape) -> Bool { tape.moments.count(it => not it.is_protected) < least_free }

// Whether each trick is still on the card, with the count that this turn leaves it.
pub spec fn is_counted(
  was: Card,
  before: Tape,
  offered: Activity?,
  after: Tape,
  now: Card,
) -> Bool {
  now.lines.size == was.lines.size and every i, line in was.lines {
    now.lines[i].trick == line.trick
      and now.lines[i].count
        == if offered == line.trick.cue {
          0
        } else if not (knows(before, line.trick) and knows(after, line.trick)) {
          0
        } else if before.moments.count(it => not it.is_protected) < 12 {
          line.count
        } else {
          line.count + 1
        }
  }
}

// Takes note of one turn, which led from one tape to the other. Only the owner makes an offer.
pub fn Card.score(edit self, before: Tape, offered: Activity?, after: Tape) {
  claim is_counted(old self, before, offered, after, self)

  for edit line in @lines {
    if offered == line.trick.cue or not knows(before, line.trick) or not knows(after, line.trick) {
      line.count = 0
    } else if not is_paused(before) {
      line.count += 1
    }
  }
}
