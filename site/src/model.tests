// A slow, plain pet, written from the README. It calls none of the code that it checks.
import ./activity { Activity }
import ./tape { Memory }

// A trick is its cue and then its answer.
pub data Kept { steps: List<Activity>, count: Int = 0 }

pub data Model {
  moments: List<Memory>,
  head: Int,
  day: Int = 1,
  turns: Int = 0,
  tricks: List<Kept> = [],
  // Every ribbon that was ever won, with 1 for bronze, 2 for silver and 3 for gold.
  wins: List<(List<Activity>, Int)> = [],
  // What the latest press made it forget.
  forgotten: List<List<Activity>> = [],
}

fn Model.latest_first(self) -> List<Memory> { @moments.sorted_by(memory => -memory.number) }

fn Model.record(edit self, activity: Activity) {
  if @moments.all(memory => memory.is_protected) { return }
  while @moments[@head].is_protected { @head = (@head + 1) % 36 }
  @moments[@head] = Memory { activity, number: @latest_first()[0].number + 1 }
  @head = (@head + 1) % 36
}

fn Model.choice(self) -> Activity {
  lately = @latest_first()
  for size in reverse 1..5 {
    for ending in lately[1..] {
      end = @moments.find(ending) else panic("it's on the tape")
      run = List.filled_by(size, back => @moments[(end + 36 - back) % 36].activity)
      if run == lately[..size].map(memory => memory.activity) {
        return @moments[(end + 1) % 36].activity
      }
    }
  }

  :daydream
}

pub fn Model.is_night(self) -> Bool { @turns == 4 }

// Wakes the pet first, if it's night.
pub fn Model.play(edit self, offer: Activity?) {
  if @is_night() {
    @day += 1
    @turns = 0
  }

  known = @tricks.map(it => it.steps).filter(steps => @knows(steps))
  @take_turn(offer, offer)
  turned = copy self
  if @day % 3 == 2 and @turns == 3 { @take_turn(:fright, none) }
  @forgotten = known.filter(steps => not turned.knows(steps) or not @knows(steps))
}

// Goes back to the model as it was before a press, except that no ribbon is ever lost.
pub fn Model.take_back(edit self, before: Model) { self = Model { ..before, wins: @wins } }

fn Model.take_turn(edit self, opening: Activity?, offer: Activity?) {
  before = copy self
  @record(opening else @choice())
  for _ in 0..2 { @record(@choice()) }
  @turns += 1
  for i, kept in before.tricks {
    if offer == kept.steps[0] {
      rank = [4, 12, 28].count(least => kept.count >= least)
      if before.knows(kept.steps) and rank > 0 { @wins.push((kept.steps, rank)) }
      @tricks[i].count = 0
    } else if not before.knows(kept.steps) or not @knows(kept.steps) {
      @tricks[i].count = 0
    } else if @moments.count(memory => memory.is_protected) <= 24 {
      @tricks[i].count += 1
    }
  }
}

// The cue, and the two things that the pet would do after it.
pub fn Model.forecast(self, cue: Activity) -> List<Activity> {
  var later = copy self, steps: List<Activity> = [cue]
  for i in 0..2 {
    later.record(steps[i])
    steps.push(later.choice())
  }

  steps
}

pub fn Model.knows(self, steps: [Activity]) -> Bool { @forecast(steps[0])[..steps.size] == steps }

pub fn Model.add(edit self, steps: [Activity]) {
  if @tricks.size < 3 and @tricks.all(it => it.steps[0] != steps[0]) {
    @tricks.push(Kept { steps })
  }
}

pub fn Model.toggle_protection(edit self, first: Int, last: Int) {
  is_protected = @moments[first..last + 1].any(memory => not memory.is_protected)
  for i in first..=last { @moments[i].is_protected = is_protected }
}

// Moves the stretch so that it follows the moment that's now at `after`.
pub fn Model.splice(edit self, first: Int, last: Int, after: Int) {
  if first - 1 <= after <= last { return }
  leader = copy @moments[after]
  next = copy @moments[if first <= @head <= last { (last + 1) % 36 } else { @head }]
  var cut = List<Memory>()
  for _ in first..=last { cut.push(@moments.remove(first)) }
  at = @moments.find(leader) else panic("it wasn't cut")
  for i, memory in cut { @moments.insert(at + 1 + i, memory) }
  @head = @moments.find(next) else panic("it's on the tape")
}

// Finds what should be striped by playing until the next nightfall.
pub fn Model.doomed(self) -> List<Int> {
  var later = copy self
  later.play(none)
  while not later.is_night() { later.play(none) }
  List.filled_by(36, i => i).filter(i => later.moments[i] != @moments[i])
}
