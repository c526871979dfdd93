// The pet is what it remembers. When one activity takes over its tape, it dresses the part.
import ./activity { Activity }
import ./tape { Tape }

const least_count = 7

pub data Temperament { activity: Activity, count: Int }

// The activity that's on the tape more than any other, if there's enough of it. Blank tape is all
// daydreams, so those don't count.
pub fn temperament_of(tape: Tape) -> Temperament? {
  ranked = Activity.all
    .filter(activity => activity != :daydream)
    .map(activity => Temperament {
      activity,
      count: tape.moments.count(it => it.activity == activity),
    })
    .sorted_by(it => -it.count)
  if ranked[0].count < least_count or ranked[0].count == ranked[1].count { return none }
  ranked[0]
}
