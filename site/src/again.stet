// Proves that any press can be taken back, and that making it again leaves the pet just as the
// first one did. The page never runs this.
import ./activity { Activity, Offer }
import ./card { Card, is_awarded, is_counted }
import ./life { Beat, Life, Press, has_stickers_for, leads_to }
import ./tape { Tape }

// Returns the pet after the first press, whether that was taken back, and the pet after the second.
pub fn press_twice(life: Life, offer: Offer) -> (Life, Bool, Life) {
  claim result.1
  claim result.0 == result.2

  var first = copy life
  lived = first.play(offer)
  var second = copy first
  is_back = second.take_back(Press { offer, before: life })
  spec back = second
  relived = second.play(offer)
  prove is_back
  proof go_alike(life, lived, first, back, relived, second, lived.size)
  prove first.tape == second.tape
  prove first.diary == second.diary

  // The second press finishes the same habits, whose stickers were kept, so it adds none.
  prove has_stickers_for(first.stickers, relived)
  proof {
    if not lived.is_empty() {
      count_alike(
        life.card,
        back.card,
        life.tape,
        offer,
        lived[2].after.tape,
        lived[2].after.card,
        relived[2].after.card,
      )
    }

    if lived.size > 3 {
      count_alike(
        lived[2].after.card,
        relived[2].after.card,
        lived[2].after.tape,
        none,
        first.tape,
        first.card,
        second.card,
      )
    }
  }

  (first, is_back, second)
}

// If each moment depends only on the tape, two lives with the same tape and diary stay that way.
proof fn go_alike(
  one: Life,
  ones: [Beat],
  one_end: Life,
  other: Life,
  others: [Beat],
  other_end: Life,
  count: Int,
) {
  require leads_to(one, ones, one_end) and leads_to(other, others, other_end)
  require one.tape == other.tape and one.diary == other.diary
  require 0 <= count <= ones.size and ones.size == others.size
  require every i, beat in ones {
    if beat.before.tape == others[i].before.tape { beat.entry == others[i].entry }
  }

  claim every i in 0..count {
    ones[i].after.tape == others[i].after.tape and ones[i].after.diary == others[i].after.diary
  }

  if count > 0 {
    go_alike(one, ones, one_end, other, others, other_end, count - 1)
  }
}

proof fn count_alike(
  one: Card,
  other: Card,
  before: Tape,
  offer: Activity?,
  after: Tape,
  one_end: Card,
  other_end: Card,
) {
  require one.lines == other.lines
  require is_counted(one, before, offer, after, one_end)
  require is_counted(other, before, offer, after, other_end)
  claim one_end.lines == other_end.lines
}
