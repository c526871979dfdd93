// The card of tricks that the owner is teaching. Only this file can change a Card.
import json { Json }
import ./activity { Activity }
import ./tape { Tape }
import ./trick { Trick, knows }

must only panic explicitly

pub const capacity = 3

// With fewer unprotected moments than this, remembering is too easy to count.
pub const least_free = 12

// The count is how many turns the trick has been remembered without a reminder.
pub data Line { trick: Trick, count: Int } where count >= 0
pub Line is Json

// A metal is won from this count on.
pub table Metal | count: Int | title: Str {
  bronze        | 4          | "Bronze"
  silver        | 12         | "Silver"
  gold          | 28         | "Gold"
}

pub Metal is Json

pub data Ribbon { trick: Trick, metal: Metal }
pub Ribbon is Json

pub type Card { pub readonly lines: List<Line>, pub readonly ribbons: List<Ribbon> }
  // It holds up to three tricks, and no two have the same cue.
  claim @lines.size <= 3
  // allow(slow-guard): there are only three lines.
  claim every later in 0..@lines.size {
    every earlier in 0..later { @lines[earlier].trick.cue != @lines[later].trick.cue }
  }
  // It lists one ribbon for a trick.
  // allow(slow-guard): there are only 576 possible tricks.
  claim every later in 0..@ribbons.size {
    every earlier in 0..later { @ribbons[earlier].trick != @ribbons[later].trick }
  }

pub Card is Json

pub type Refusal = cue_taken | full

pub fn Card.new() -> Card { Card { lines: [], ribbons: [] } }

pub fn Card.has(self, trick: Trick) -> Bool { @lines.any(line => line.trick == trick) }

// Why this trick can't be added, or none if it can.
pub fn Card.refusal(self, trick: Trick) -> Refusal? {
  if @lines.any(line => line.trick.cue == trick.cue) { return :cue_taken }
  if @lines.size >= capacity { return :full }
  none
}

pub fn Card.add(edit self, trick: Trick) {
  spec fits = old @lines.size < 3 and every line in old @lines { line.trick.cue != trick.cue }
  claim @lines == if fits { old @lines + [Line { trick, count: 0 }] } else { old @lines }
  claim @ribbons == old @ribbons

  if @refusal(trick) is none { @lines.push(Line { trick, count: 0 }) }
}

pub fn Card.drop(edit self, trick: Trick) {
  claim every line: Line {
    @lines.has(line) == ((old @lines).has(line) and line.trick != trick)
  }

  claim @ribbons == old @ribbons

  if @lines.find_where(line => line.trick == trick) is some(place) { _ = @lines.remove(place) }
}

// Goes back to an earlier card's tricks and counts, but keeps every ribbon.
pub fn Card.restore_lines(edit self, earlier: Card) {
  claim @lines == earlier.lines and @ribbons == old @ribbons

  @lines = earlier.lines
}

// The tricks that are known before a press, and not after its turn or not once it has all ended.
pub fn Card.forgotten(self, before: Tape, turned: Tape, ended: Tape) -> List<Trick> {
  claim every trick: Trick {
    result.has(trick)
      == (@has(trick)
        and knows(before, trick)
        and (not knows(turned, trick) or not knows(ended, trick)))
  }

  @lines
    .map(line => line.trick)
    .filter(trick => knows(before, trick) and not (knows(turned, trick) and knows(ended, trick)))
}

pub fn is_paused(tape: Tape) -> Bool { tape.moments.count(it => not it.is_protected) < least_free }

// Whether each trick is still on the card, with the count that this turn leaves it.
pub spec fn is_counted(
  was: Card,
  before: Tape,
  offered: Activity?,
  after: Tape,
  now: Card,
) -> Bool {
  now.lines.size == was.lines.size and every i, line in was.lines {
    now.lines[i].trick == line.trick
      and now.lines[i].count
        == if offered == line.trick.cue {
          0
        } else if not (knows(before, line.trick) and knows(after, line.trick)) {
          0
        } else if before.moments.count(it => not it.is_protected) < 12 {
          line.count
        } else {
          line.count + 1
        }
  }
}

pub fn metal_for(count: Int) -> Metal? { Metal.all.last_where(metal => metal.count <= count) }

// The ribbon that this offer would win.
pub fn Card.prize(self, tape: Tape, offered: Activity?) -> Ribbon? {
  claim (result is not none) == any line in @lines {
    offered == line.trick.cue and knows(tape, line.trick) and line.count >= 4
  }

  claim if result is some(won) {
    offered == won.trick.cue and any line in @lines {
      line.trick == won.trick
        and won.metal
          == if line.count >= 28 {
            Metal.gold
          } else if line.count >= 12 {
            Metal.silver
          } else {
            Metal.bronze
          }
    }
  }

  line = try @lines.first_where(it => offered == it.trick.cue)
  if not knows(tape, line.trick) { return none }
  Ribbon { trick: line.trick, metal: try metal_for(line.count) }
}

// Whether every ribbon is still listed, or has made way for a better one for the same trick.
pub spec fn keeps_ribbons(was: Card, now: Card) -> Bool {
  now.ribbons.size >= was.ribbons.size and every i, ribbon in was.ribbons {
    now.ribbons[i].trick == ribbon.trick and now.ribbons[i].metal.count >= ribbon.metal.count
  }
}

// Whether the prize or a better ribbon for its trick is listed, and nothing else is new. If one was
// listed already, nothing has changed.
pub spec fn is_awarded(was: Card, prize: Ribbon?, now: Card) -> Bool {
  won = prize else return now.ribbons == was.ribbons
  is_listed(won, now)
    and (not is_listed(won, was) or now.ribbons == was.ribbons)
    and every ribbon in now.ribbons { ribbon == won or was.ribbons.has(ribbon) }
}

spec fn is_listed(won: Ribbon, card: Card) -> Bool {
  any ribbon in card.ribbons {
    ribbon.trick == won.trick and ribbon.metal.count >= won.metal.count
  }
}

// Takes note of one turn, which led from one tape to the other. Only the owner makes an offer.
pub fn Card.score(edit self, before: Tape, offered: Activity?, after: Tape) {
  claim is_counted(old self, before, offered, after, self)
  claim keeps_ribbons(old self, self)
  claim is_awarded(old self, (old self).prize(before, offered), self)

  if @prize(before, offered) is some(won) {
    match @ribbons.find_where(ribbon => ribbon.trick == won.trick) {
      some(place) => if @ribbons[place].metal.count < won.metal.count { @ribbons[place] = won }
      none => @ribbons.push(won)
    }
  }

  for edit line in @lines {
    if offered == line.trick.cue or not knows(before, line.trick) or not knows(after, line.trick) {
      line.count = 0
    } else if not is_paused(before) {
      line.count += 1
    }
  }
}
