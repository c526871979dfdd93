// The pet's days. A Life is everything that's saved between visits.
import json { Json }
import ./activity { Activity, Offer }
import ./card { Card, is_awarded, is_counted, keeps_ribbons }
import ./habit { Habit }
import ./recall
import ./tape {
  Gap, Memory, Position, Stretch, Tape, along, is_spliced, keeps_protected, is_due, length,
  records_many, records_one,
}
import ./trick { Trick, knows }
import ./turn { moments_per_turn }

must only panic explicitly

pub const turns_per_day = 4
pub const moments_per_day = turns_per_day * moments_per_turn

// The pet arrives with two ordinary days on its tape, and room for one more.
const first_memories: List<Activity> = [
  :meal, :game, :bath, :cuddle, :nap, :song, :dance, :game, :meal, :cuddle, :fright, :cuddle,
  :song, :nap, :game, :bath, :meal, :song, :dance, :cuddle, :game, :meal, :cuddle, :nap,
]

pub type Cause = owner | thunder | itself
pub Cause is Json

// A line of the owner's diary, which the pet never reads.
pub data Entry { activity: Activity, cause: Cause }
pub Entry is Json

pub type Life {
  pub name: Text,
  pub readonly tape: Tape,
  pub readonly day: Int,
  pub readonly diary: List<Entry>,
  pub readonly stickers: List<Habit>,
  pub readonly card: Card = Card(),
}

pub Life is Json

// One moment as it was lived, with what the page needs to act it out.
pub data Beat { entry: Entry, is_odd: Bool, place: Position?, before: Life, after: Life }

// A press of an offer, and the life that it was made on.
pub data Press { offer: Offer, before: Life }

pub type Edit = wind(Int) | set_protected(Stretch, Bool) | splice(Stretch, Gap)

// Everything that the page can do to a life.
pub type Change =
  | play(Offer)
  | take_back(Press)
  | wake
  | rename(Text)
  | edit_tape(Edit)
  | undo(Tape)
  | add_trick(Trick)
  | drop_trick(Trick)

pub fn Life.new() -> Life {
  claim result.is_between_turns()

  var tape = Tape.blank()
  for activity in first_memories { tape.record(activity) }
  Life.with_tape(tape)
}

pub fn Life.with_tape(take tape: Tape) -> Life {
  Life { name: "Miso", tape, day: 1, diary: [], stickers: [] }
}

pub fn read_saved(text: Str) -> Life? {
  // The red stripes are only true of whole turns.
  claim if result is some(life) { life.is_between_turns() }

  saved = try json.try_decode<Life>(text)
  if saved.is_between_turns() { saved } else { none }
}

pub fn Life.is_night(self) -> Bool { @diary.size >= moments_per_day }

// This is false of a life that's drawn partway through a turn, and those are never saved.
pub fn Life.is_between_turns(self) -> Bool { @diary.size % moments_per_turn == 0 }

// Every third day, starting with the second, thunder takes the last turn.
pub fn is_stormy(day: Int) -> Bool { day % 3 == 2 }

// Which of a stormy day's moments is the thunder, counting from 0.
pub const thunder_moment = moments_per_day - moments_per_turn

// The places that will be recorded over before the next night falls.
pub fn Life.at_risk(self) -> List<Position> {
  spec left = if @is_night() { 12 } else { 12 - @diary.size }
  claim every i in 0..length { result.has(i) == is_due(@tape, left, i) }

  @tape.at_risk(if @is_night() { moments_per_day } else { moments_per_day - @diary.size })
}

// The tricks that this offer would make the pet forget. At night, that's in tomorrow's first turn.
pub fn Life.warnings(self, offer: Offer) -> List<Trick> {
  if @card.lines.is_empty() { return [] }
  turned = turn.tape_after(@tape, offer)
  has_storm = is_stormy(@day) and @diary.size + moments_per_turn == thunder_moment
  @card.forgotten(@tape, turned, if has_storm { turn.tape_after(turned, :fright) } else { turned })
}

// Whether the tricks warned of are just those on the card that the pet knew before these moments,
// and didn't after the turn or didn't after the thunder.
spec fn forgets_just(warned: [Trick], start: Life, lived: [Beat]) -> Bool {
  lived.size >= 3 and every trick: Trick {
    warned.has(trick)
      == (start.card.has(trick)
        and knows(start.tape, trick)
        and (not knows(lived[2].after.tape, trick)
          or not knows(lived[lived.size - 1].after.tape, trick)))
  }
}

// Whether the beats lead from one life to the other, with nothing in between. Each one writes its
// moment in the diary and records it, and does nothing else to the tape.
pub spec fn leads_to(start: Life, beats: [Beat], end: Life) -> Bool {
  end == (beats.last()?.after else start) and every i, beat in beats {
    beat.before == (if i == 0 { start } else { beats[i - 1].after })
      and beat.after.diary == beat.before.diary + [beat.entry]
      and beat.place == beat.before.tape.next_free()
      and records_one(beat.before.tape, beat.entry.activity, beat.after.tape)
  }
}

// Whether the cassette's label still has its name, and every sticker and ribbon that it had.
spec fn keeps_label(before: Life, after: Life) -> Bool {
  after.name == before.name
    and keeps_ribbons(before.card, after.card)
    and every habit in before.stickers { after.stickers.has(habit) }
}

// Lives a turn that starts with the owner's offer, or with the pet's own choice if there's none.
pub fn Life.play(edit self, offer: Offer) -> List<Beat> {
  // Nothing that happens in a day, even a storm, records over a protected moment.
  claim keeps_protected(old @tape, @tape)
  claim result.is_empty() == (old self).is_night()
  claim if result.is_empty() { identical(self, old self) }

  // On days 2, 5, 8 and so on, a storm follows the third turn at once.
  spec has_storm = old @day % 3 == 2 and old @diary.size == 6
  claim if not result.is_empty() {
    result.size == if has_storm { 6 } else { 3 }
  }

  // The turn opens with the offer, and a storm with a fright. The pet decides all the rest, each
  // time from the tape as the moment before left it.
  claim leads_to(old self, result, self)
  claim every i, beat in result {
    beat.entry
      == if i == 0 and offer is some(offered) {
        Entry { activity: offered, cause: :owner }
      } else if i == 3 {
        Entry { activity: :fright, cause: :thunder }
      } else {
        Entry { activity: recall.decide(beat.before.tape), cause: :itself }
      }
  }

  claim records_many(old @tape, result.size, @tape)
  claim @diary.size == old @diary.size + result.size
  claim keeps_label(old self, self)

  // The tricks are counted after the turn, and again after a storm, whose fright isn't an offer.
  claim if result.get(2)?.after is some(turned) {
    is_counted(old @card, old @tape, offer, turned.tape, turned.card)
      and (result.size == 3 or is_counted(turned.card, turned.tape, none, @tape, @card))
  }

  // The warnings were right, and no count drops unless it was warned of or its cue was offered.
  claim if (old self).warnings(offer) returns warned {
    result.is_empty() or forgets_just(warned, old self, result)
  }

  claim if (old self).warnings(offer) returns warned {
    every i, line in old @card.lines {
      if knows(old @tape, line.trick) and offer != line.trick.cue and not warned.has(line.trick) {
        knows(@tape, line.trick) and @card.lines[i].count >= line.count
      }
    }
  }

  // Only the offer can win a ribbon.
  claim result.is_empty() or is_awarded(old @card, (old @card).prize(old @tape, offer), @card)

  // Each habit that's finished has its sticker, and if they all had one already, nothing is added.
  claim has_stickers_for(@stickers, result)
  claim if has_stickers_for(old @stickers, result) { @stickers == old @stickers }
  claim @day == old @day

  if @is_night() { return [] }
  var beats = @take_turn(offer, if offer is none { :itself } else { :owner })
  if is_stormy(@day) and @diary.size == thunder_moment {
    beats.append(@take_turn(:fright, :thunder))
  }

  beats
}

// Proves that a press goes the same way whatever is on the card. The page never runs this.
pub fn Life.play_with_each_card(self, other: Card, offer: Offer) -> (Life, Life) {
  claim result.0.tape == result.1.tape
  claim result.0.diary == result.1.diary

  var ours = copy self, theirs = Life { ..self, card: other }
  _ = ours.play(offer)
  _ = theirs.play(offer)
  (ours, theirs)
}

fn Life.take_turn(edit self, opening: Activity?, cause: Cause) -> List<Beat> {
  claim keeps_protected(old @tape, @tape)
  claim result.size == moments_per_turn

  // The pet lives just the turn that was forecast.
  spec forecast = turn.play_out(old @tape, opening)
  claim every i, beat in result { beat.entry.activity == forecast[i].activity }
  claim @tape == forecast[moments_per_turn - 1].tape

  claim leads_to(old self, result, self)
  claim records_many(old @tape, moments_per_turn, @tape)
  claim @day == old @day and @diary.size == old @diary.size + moments_per_turn
  claim keeps_label(old self, self)
  claim result[0].entry == Entry { activity: opening else recall.decide(old @tape), cause }
  claim every i in 1..result.size {
    result[i].entry == Entry { activity: recall.decide(result[i].before.tape), cause: :itself }
  }

  claim has_stickers_for(@stickers, result)
  claim if has_stickers_for(old @stickers, result) { @stickers == old @stickers }

  spec offered = if cause == :owner { opening } else { none }
  claim is_counted(old @card, old @tape, offered, @tape, @card)
  claim is_awarded(old @card, (old @card).prize(old @tape, offered), @card)

  var beats = List<Beat>()
  steps = turn.play_out(@tape, opening)
  var scored = copy @card
  scored.score(
    @tape,
    if cause == :owner { opening } else { none },
    steps[moments_per_turn - 1].tape,
  )
  for i, step in steps {
    invariant beats.size == i
    invariant every j, beat in beats {
      beat.entry
        == Entry { activity: steps[j].activity, cause: if j == 0 { cause } else { :itself } }
    }

    invariant has_stickers_for(@stickers, beats)
    invariant if has_stickers_for(old @stickers, beats) { @stickers == old @stickers }

    before = copy self
    entry = Entry { activity: step.activity, cause: if i == 0 { cause } else { :itself } }
    @tape = step.tape
    @diary.push(entry)
    @stickers += Habit.all.filter(
      habit => not @stickers.has(habit) and ends_with_habit(@diary, habit)
    )
    if i == moments_per_turn - 1 { @card = scored }
    beats.push(Beat { entry, is_odd: step.is_odd, place: step.place, before, after: self })
  }

  beats
}

// Whether every habit that these moments finish is among the stickers.
pub spec fn has_stickers_for(stickers: [Habit], beats: [Beat]) -> Bool {
  every beat in beats {
    every habit: Habit {
      if ends_with_habit(beat.after.diary, habit) { stickers.has(habit) }
    }
  }
}

fn ends_with_habit(diary: [Entry], habit: Habit) -> Bool {
  if diary.size < habit.steps.size { return false }
  ending = diary[diary.size - habit.steps.size..]
  ending.map(entry => entry.activity) == habit.steps
    and ending[1..].all(entry => entry.cause == :itself)
}

// The life as the press left it.
pub fn Press.outcome(self) -> Life {
  var later = copy @before
  _ = later.play(@offer)
  later
}

// Whether all is as it was before the press, except that the stickers and ribbons are untouched.
spec fn is_taken_back(was: Life, press: Press, now: Life) -> Bool {
  now == Life { ..press.before, stickers: was.stickers, card: now.card }
    and now.card.lines == press.before.card.lines
    and now.card.ribbons == was.card.ribbons
}

// Returns false if the life isn't just as the press left it, since going back would then undo
// something else too.
pub fn Life.take_back(edit self, press: Press) -> Bool {
  claim result == (old self == press.outcome())
  claim if result { is_taken_back(old self, press, self) } else { identical(self, old self) }

  // It loses no protected moment, and no other that's older than the press.
  claim keeps_protected(old @tape, @tape)
  claim every i, memory in (old @tape).moments {
    @tape.moments[i] == memory or memory.number > press.before.tape.latest_number
  }

  if self != press.outcome() { return false }
  @tape = press.before.tape
  @diary = press.before.diary
  @card.restore_lines(press.before.card)
  true
}

pub fn Life.wake(edit self) {
  claim identical(@tape, old @tape) and keeps_label(old self, self) and @card == old @card
  claim if (old self).is_night() {
    @day == old @day + 1 and @diary.is_empty()
  } else {
    identical(self, old self)
  }

  // The night's warnings are the morning's.
  claim every offer: Offer { @warnings(offer) == (old self).warnings(offer) }

  if not @is_night() { return }
  @day += 1
  @diary = []
}

// Whether the moments have had just this edit made to them.
spec fn is_edited(before: Tape, change: Edit, after: Tape) -> Bool {
  match change {
    :wind(steps) => after.moments == before.moments and after.head == along(before.head, steps)
    :set_protected(stretch, is_protected) => every i, was in before.moments {
      after.moments[i]
        == if stretch.first <= i <= stretch.last { Memory { ..was, is_protected } } else { was }
    }
    :splice(stretch, gap) => is_spliced(before, stretch, gap, after)
  }
}

pub fn Life.edit_tape(edit self, change: Edit) {
  claim is_edited(old @tape, change, @tape)

  // No edit loses a moment.
  claim every memory in (old @tape).moments { @tape.holds(memory) }
  claim identical(self, Life { ..old self, tape: @tape })

  match change {
    :wind(steps) => @tape.wind(steps)
    :set_protected(stretch, is_protected) => @tape.set_protected(stretch, is_protected)
    :splice(stretch, gap) => @tape.splice(stretch, gap)
  }
}

// Takes back an edit, by going back to the tape as it was before.
pub fn Life.undo(edit self, earlier: Tape) {
  // Whatever it's given, it loses no moment, so it can't take back what a turn recorded.
  claim every memory in (old @tape).moments { @tape.holds(memory) }
  spec is_fair = every memory in (old @tape).moments { earlier.holds(memory) }
  claim identical(self, Life { ..old self, tape: if is_fair { earlier } else { old @tape } })

  if @tape.moments.all(memory => earlier.holds(memory)) { @tape = earlier }
}

// Whether every protected moment is still on the tape. It has to be protected still, unless the
// change was to unprotect that very moment, or to undo an edit.
pub spec fn spares_protected(before: Tape, change: Change, after: Tape) -> Bool {
  every i, memory in before.moments {
    may_unprotect = change is :undo(_)
      or (change is :edit_tape(:set_protected(stretch, false)) and stretch.has(i))
    if memory.is_protected {
      if may_unprotect { after.holds(memory) } else { after.moments.has(memory) }
    }
  }
}

// Makes a change that the owner chose while looking at `seen`. Returns the moments that were lived,
// if it was a turn, or none if the change is refused.
pub fn Life.apply(edit self, change: Change, seen: Life) -> List<Beat>? {
  // Nothing is done to a tape that the owner hasn't seen.
  claim seen.tape == old @tape or identical(@tape, old @tape)
  spec needs_tape = change is :play(_) | :take_back(_) | :wake | :edit_tape(_) | :undo(_)
  spec is_misled =
    change is :play(pressed) and seen.warnings(pressed) != (old self).warnings(pressed)
  spec is_too_late = change is :take_back(latest) and latest.outcome() != old self
  claim (result is none) == ((seen.tape != old @tape and needs_tape) or is_misled or is_too_late)
  claim if result is none { identical(self, old self) }

  claim spares_protected(old @tape, change, @tape)
  claim if (old self).is_between_turns() { @is_between_turns() }

  // A turn is just what `play` makes of the offer. Only that, or taking it back, loses a moment.
  claim if change is :play(offer) and result is some(lived) {
    leads_to(old self, lived, self)
      and any Life.play(_, given) returned beats { given == offer and beats == lived }
  }

  claim if change is not (:play(_) | :take_back(_)) and result is some(lived) {
    lived.is_empty() and every memory in (old @tape).moments { @tape.holds(memory) }
  }

  // A press is only taken back from the very life that it left, whatever this tab has seen.
  claim if change is :take_back(press) and result is some(lived) {
    lived.is_empty() and old self == press.outcome() and is_taken_back(old self, press, self)
  }

  // An edit is just the one that was asked for, and waking or naming leaves the tape alone.
  claim if change is :edit_tape(made) and result is not none { is_edited(old @tape, made, @tape) }
  claim if change is :wake | :rename(_) { identical(@tape, old @tape) }

  // No sticker is ever lost, and only naming changes the name.
  claim every habit in old @stickers { @stickers.has(habit) }
  claim @name == if change is :rename(name) { name } else { old @name }

  // A press makes the pet forget exactly the tricks that the owner saw its button warn of.
  claim if change is :play(offer) and result is some(lived) and not lived.is_empty() {
    forgets_just(seen.warnings(offer), old self, lived)
  }

  // No ribbon is ever lost or lowered, and only a turn wins one.
  claim keeps_ribbons(old @card, @card)
  claim change is :play(_) or @card.ribbons == old @card.ribbons

  // Only a turn, or taking it back, changes a count. A trick only leaves the card if it's the one
  // that's dropped.
  claim change is :play(_) | :take_back(_) or every line in old @card.lines {
    @card.lines.has(line) == (change != Change.drop_trick(line.trick))
  }

  claim if change is :add_trick(trick) and (old @card).refusal(trick) is none { @card.has(trick) }

  // Adding or dropping a trick changes nothing but the card, and only that or a turn changes it.
  claim if change is :add_trick(_) | :drop_trick(_) {
    identical(self, Life { ..old self, card: @card })
  }

  claim if change is :wake | :rename(_) | :edit_tape(_) | :undo(_) { @card == old @card }

  if seen.tape != @tape and change is not (:rename(_) | :add_trick(_) | :drop_trick(_)) {
    return none
  }

  if change is :play(offer) and seen.warnings(offer) != @warnings(offer) { return none }
  match change {
    :play(offer) => return @play(offer)
    :take_back(press) => if not @take_back(press) { return none }
    :wake => @wake()
    :rename(name) => @name = name
    :edit_tape(made) => @edit_tape(made)
    :undo(earlier) => @undo(earlier)
    :add_trick(trick) => @card.add(trick)
    :drop_trick(trick) => @card.drop(trick)
  }

  []
}
