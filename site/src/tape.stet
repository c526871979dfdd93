// The loop of tape that is the pet's whole memory. Only this file can change a Tape.
import json { Json }
import ./activity { Activity }

must only panic explicitly

part proofs/tape

pub const length = 36

pub type Position = Int where 0 <= it < length

// A gap is just before the moment that has the same number, and the last gap follows them all.
pub type Gap = Int where 0 <= it <= length

// One moment on the tape. Moments are numbered as they're recorded, so a higher number is later.
pub data Memory { activity: Activity, number: Int, is_protected: Bool = false }
pub Memory is Json

// The moments from `first` to `last`, including both.
pub data Stretch { first: Position, last: Position } where first <= last

pub fn Stretch.size(self) -> Int { @last - @first + 1 }

pub fn Stretch.has(self, position: Int) -> Bool { @first <= position <= @last }

// The head is just before `moments[head]`, and the last moment is joined to the first.
pub type Tape {
  pub readonly moments: List<Memory>,
  pub readonly head: Position,
  pub readonly latest_number: Int,
}
  // The tape always holds the same number of moments.
  claim @moments.size == length
  // No two moments were recorded at once, so "the latest" always means one of them.
  claim every i in 0..length {
    every j in 0..length { i == j or @moments[i].number != @moments[j].number }
  }
  claim every memory in @moments { memory.number <= @latest_number }

pub Tape is Json

// A tape of nothing but daydreams, which are numbered up to 0.
pub fn Tape.blank() -> Tape {
  moments = List.filled_by(length, i => Memory { activity: :daydream, number: i + 1 - length })
  Tape { moments, head: 0, latest_number: 0 }
}

// The position that is `steps` further round the loop. A negative number goes back.
pub fn along(position: Position, steps: Int) -> Position {
  claim (result - position - steps) % length == 0

  (position + steps.floor_mod(length)) % length
}

// How many steps forward it takes to get from one position to another.
pub fn distance(from: Position, to: Position) -> Position {
  claim along(from, result) == to

  if to >= from { to - from } else { to - from + length }
}

// Where the next moment will go, which is the first unprotected place that the head comes to.
pub fn Tape.next_free(self) -> Position? {
  claim (result is none) == @moments.all(memory => memory.is_protected)
  claim if result is some(free) {
    not @moments[free].is_protected and every i in 0..length {
      @moments[i].is_protected or distance(@head, free) <= distance(@head, i)
    }
  }

  for i in @head..length {
    if not @moments[i].is_protected { return i }
  }

  for i in 0..@head {
    if not @moments[i].is_protected { return i }
  }

  none
}

// Whether every moment that was protected is still there, in its place and still protected.
pub spec fn keeps_protected(before: Tape, after: Tape) -> Bool {
  every i in 0..length {
    if before.moments[i].is_protected { after.moments[i] == before.moments[i] }
  }
}

// Whether this moment is somewhere on the tape, protected or not.
pub fn Tape.holds(self, memory: Memory) -> Bool {
  claim result == any held in @moments {
    held.number == memory.number and held.activity == memory.activity
  }

  @moments.any(held => Memory { ..held, is_protected: memory.is_protected } == memory)
}

// Whether these moments lie side by side and in this order from `first`, protected or not.
fn Tape.has_at(self, first: Position, wanted: [Memory]) -> Bool {
  claim result
    == (0 < wanted.size <= length - first and every i, memory in wanted {
      @moments[first + i].number == memory.number
        and @moments[first + i].activity == memory.activity
    })

  if wanted.is_empty() or wanted.size > length - first { return false }
  for i, memory in wanted {
    if Memory { ..@moments[first + i], is_protected: memory.is_protected } != memory {
      return false
    }
  }

  true
}

// Where these moments are now, or none if they've been parted or recorded over.
pub fn Tape.stretch_of(self, wanted: [Memory]) -> Stretch? {
  claim match result {
    some(stretch) => @has_at(stretch.first, wanted) and stretch.size() == wanted.size
    none => every first in 0..length { not @has_at(first, wanted) }
  }

  for first in 0..length {
    if @has_at(first, wanted) { return Stretch { first, last: first + wanted.size - 1 } }
  }

  none
}

pub fn Tape.position_of(self, memory: Memory) -> Position? { @stretch_of([memory])?.first }

// Whether `after` is `before` with one more moment recorded. That replaces the first unprotected
// one that the head comes to, and no other, and the head stops just past it.
pub spec fn records_one(before: Tape, activity: Activity, after: Tape) -> Bool {
  place = before.next_free() else return identical(after, before)
  after.moments[place] == Memory { activity, number: after.latest_number }
    and after.latest_number == before.latest_number + 1
    and after.head == along(place, 1)
    and every i in 0..length { i == place or after.moments[i] == before.moments[i] }
}

// How many unprotected moments the head comes to before this position.
pub spec fn free_before(tape: Tape, position: Position) -> Int {
  opaque

  claim result >= 0

  range_list(0, length).count(i => is_free_before(tape, i, position))
}

spec fn is_free_before(tape: Tape, i: Int, position: Position) -> Bool {
  0 <= i < length
    and not tape.moments[i].is_protected
    and distance(tape.head, i) < distance(tape.head, position)
}

// Whether this is one of the first `count` unprotected moments that the head comes to.
pub spec fn is_due(tape: Tape, count: Int, position: Position) -> Bool {
  not tape.moments[position].is_protected and free_before(tape, position) < count
}

// What recording `count` moments does, whatever they are. The moments that were due are replaced by
// new ones. The rest are untouched, and are that much nearer to being due.
pub spec fn records_many(before: Tape, count: Int, after: Tape) -> Bool {
  after.latest_number >= before.latest_number and every i in 0..length {
    if is_due(before, count, i) {
      after.moments[i].number > before.latest_number and not after.moments[i].is_protected
    } else {
      after.moments[i] == before.moments[i]
        and (after.moments[i].is_protected
          or free_before(after, i) == free_before(before, i) - count)
    }
  }
}

// Records over one moment, and returns where. If the whole tape is protected, nothing is recorded.
pub fn Tape.record(edit self, activity: Activity) -> ignorable Position? {
  // A protected stretch is never recorded over.
  claim keeps_protected(old self, self)
  claim result == (old self).next_free()
  claim records_one(old self, activity, self)

  place = try @next_free()
  @latest_number += 1
  @moments[place] = Memory { activity, number: @latest_number }
  @head = along(place, 1)
  place
}

// The places that the next `count` moments will be recorded over.
pub fn Tape.at_risk(self, count: Int) -> List<Position> {
  claim every i in 0..length { result.has(i) == is_due(self, count, i) }

  // None is listed twice, so the page can count them.
  claim every later in 0..result.size {
    every earlier in 0..later { result[earlier] != result[later] }
  }

  var future = copy self, places = List<Position>()
  for done in 0..count {
    invariant records_many(self, done, future)
    invariant every i in 0..length { places.has(i) == is_due(self, done, i) }

    spec before = future
    place = future.record(:daydream) else break
    proof one_recording(before, :daydream, future)
    if not places.has(place) { places.push(place) }
  }

  places
}

pub fn Tape.wind(edit self, steps: Int) {
  // Winding changes no memory.
  claim identical(@moments, old @moments)
  claim @head == along(old @head, steps)

  @head = along(@head, steps)
}

pub fn Tape.set_protected(edit self, stretch: Stretch, is_protected: Bool) {
  claim every i, was in old @moments {
    @moments[i] == if stretch.has(i) { Memory { ..was, is_protected } } else { was }
  }

  claim @head == old @head

  for i in stretch.first..=stretch.last { @moments[i].is_protected = is_protected }
}

pub fn Tape.is_protected(self, stretch: Stretch) -> Bool {
  @moments[stretch.first..stretch.last + 1].all(memory => memory.is_protected)
}

// Whether putting the stretch in at this gap would move it. Its own edges and its inside don't.
pub fn Stretch.can_go_to(self, gap: Gap) -> Bool { gap < @first or gap > @last + 1 }

// Where the stretch will be once it has been spliced in at the gap.
pub fn Stretch.moved_to(self, gap: Gap) -> Stretch {
  claim result.size() == @size()

  // In front of it are the moments that were in front of the gap, apart from its own.
  spec own_in_front = max(0, min(gap, @last + 1) - @first)
  claim result.first == gap - own_in_front

  if gap < @first { return Stretch { first: gap, last: gap + @size() - 1 } }
  if gap > @last + 1 { return Stretch { first: gap - @size(), last: gap - 1 } }
  self
}

// Whether the stretch has arrived whole at the gap, and the rest have stayed in their order.
pub spec fn is_spliced(before: Tape, stretch: Stretch, gap: Gap, after: Tape) -> Bool {
  landed = stretch.moved_to(gap)
  after.moments[landed.first..landed.last + 1] == before.moments[stretch.first..stretch.last + 1]
    and without(after.moments, landed) == without(before.moments, stretch)
}

// Cuts out a stretch, closes the hole, and joins the stretch in at the gap.
pub fn Tape.splice(edit self, stretch: Stretch, gap: Gap) {
  // Splicing only rearranges the moments. None is lost, copied, changed or unprotected.
  claim is_permutation(@moments, old @moments)
  claim is_spliced(old self, stretch, gap, self)

  // It lands between the two moments that were on either side of the chosen gap. A gap that touches
  // the stretch itself changes nothing.
  spec landed = stretch.moved_to(gap)
  spec stays = stretch.first <= gap <= stretch.last + 1
  claim if stays { identical(self, old self) }
  claim if not stays and gap > 0 { @moments[landed.first - 1] == (old @moments)[gap - 1] }
  claim if not stays and gap < length { @moments[landed.last + 1] == (old @moments)[gap] }

  // The head stays in front of the same moment. If that one is cut out, it waits at the moment that
  // followed the stretch.
  claim stretch.has(old @head) or @moments[@head] == (old @moments)[old @head]
  claim if not stays and stretch.has(old @head) {
    @moments[@head] == (old @moments)[(stretch.last + 1) % length]
  }

  if not stretch.can_go_to(gap) { return }

  // Either way, two neighboring pieces of tape trade places.
  (start, middle, end) = if gap < stretch.first {
    (gap, stretch.first, stretch.last + 1)
  } else {
    (stretch.first, stretch.last + 1, gap)
  }

  waiting = if stretch.has(@head) { along(stretch.last, 1) } else { @head }
  @moments = @moments[..start] + @moments[middle..end] + @moments[start..middle] + @moments[end..]
  @head = if start <= waiting < middle {
    waiting + (end - middle)
  } else if middle <= waiting < end {
    waiting - (middle - start)
  } else {
    waiting
  }
}

spec fn without(moments: [Memory], stretch: Stretch) -> [Memory] {
  require moments.size == length

  moments[..stretch.first] + moments[stretch.last + 1..]
}

// Whether this moment and the next on the tape were not lived one after the other.
pub fn Tape.has_join_after(self, position: Position) -> Bool {
  @moments[along(position, 1)].number.checked_sub(1) != @moments[position].number
}
