// Proves that the red stripes, which are drawn on `Life.at_risk`, tell the truth. The page never
// runs this.
import ./activity { Offer }
import ./life { Life, moments_per_day, turns_per_day }
import ./tape { records_many }
import ./turn { moments_per_turn }

// Plays the rest of the day, or at night the next day. Offers that come after nightfall do nothing.
pub fn at_nightfall(life: Life, offers: [Offer; turns_per_day]) -> Life {
  require life.is_between_turns()
  claim result.diary.size == moments_per_day

  // A striped moment will be gone, and any other will be just as it is. That's so whatever is
  // offered, whatever the weather, and however little of the tape is free.
  claim if life.at_risk() returns striped {
    every i, memory in life.tape.moments {
      if striped.has(i) {
        result.tape.moments[i].number > life.tape.latest_number
          and not result.tape.moments.has(memory)
      } else {
        result.tape.moments[i] == memory
      }
    }
  }

  var later = copy life
  later.wake()
  spec lived = later.diary.size
  for turns, offer in offers {
    invariant later.is_between_turns() and lived <= later.diary.size <= moments_per_day
    invariant later.is_night() or later.diary.size >= turns * moments_per_turn
    invariant records_many(life.tape, later.diary.size - lived, later.tape)

    _ = later.play(offer)
  }

  later
}
