// What the owner has selected on the unrolled tape, and what the tools do with it.
import ./life { moments_per_day }
import ./pet
import ./tape { Gap, Position, Stretch }
import ./words

pub var selection: Stretch? = none

// The moment that was picked first, while a second pick could still make a stretch of it.
var anchor: Position? = none

// Whether the selection has been cut out. The tape doesn't change until it's given a new place.
pub var is_cut = false

pub live is_selection_protected =
  @selection is some(stretch) and pet.life.tape.is_protected(stretch)

// New moments may have been recorded over the ones that were selected.
task forget_selection {
  restart on pet.life.tape.latest_number

  deselect()
}

pub fn deselect() { select(none) }

fn select(stretch: Stretch?) {
  @selection = stretch
  @anchor = none
  @is_cut = false
}

pub fn pick(position: Position) {
  pet.skip_acting()
  if @is_cut { return splice_at(position + 1) }
  match @anchor {
    some(start) if start == position => deselect()
    some(start) => select(Stretch { first: min(start, position), last: max(start, position) })
    none => {
      select(Stretch { first: position, last: position })
      @anchor = position
    }
  }
}

pub fn toggle_cut() {
  @is_cut = not @is_cut and @selection is not none
  @anchor = none
}

// Cuts out the selection if this moment is in it, and otherwise just this moment.
pub fn lift(position: Position) {
  pet.skip_acting()
  if not is_selected(position) { select(Stretch { first: position, last: position }) }
  @anchor = none
  @is_cut = true
}

pub fn is_selected(position: Position) -> Bool { @selection?.has(position) else false }

// Whether there's a cut stretch, and it would move by going in at this gap.
pub fn accepts(gap: Gap) -> Bool {
  @is_cut and @selection is some(stretch) and stretch.can_go_to(gap)
}

// Leaves the stretch selected, so that it can be protected straight away.
pub fn splice_at(gap: Gap) {
  stretch = @selection else return
  pet.edit_tape(:splice(stretch, gap))
  select(stretch.moved_to(gap))
}

pub fn toggle_protection() {
  stretch = @selection else return
  pet.edit_tape(:set_protected(stretch, not @is_selection_protected))
  select(stretch)
}

pub fn wind_to_selection() {
  stretch = @selection else return
  pet.edit_tape(:wind(tape.distance(pet.life.tape.head, stretch.first)))
  deselect()
}

pub fn undo() {
  deselect()
  pet.undo_edit()
}

pub fn advice() -> Text {
  stretch = @selection else return forecast()
  if @is_cut {
    return "Cut. Now choose the moment that it should come after."
  }

  if @anchor is some(position) {
    return "Selected {words.label(pet.life.tape.moments[position])}. Pick another moment to select the stretch between."
  }

  "Selected {stretch.size().with_noun("moment", "moments")}."
}

fn forecast() -> Text {
  count = pet.shown.at_risk().size
  if count == 0 {
    return "The whole tape is protected, so nothing new can be recorded."
  }

  warning(pet.shown.is_night(), count)
}

pub fn longest_advice() -> Text { warning(false, moments_per_day) }

fn warning(is_night: Bool, count: Int) -> Text {
  day = if is_night { "Tomorrow" } else { "The rest of today" }
  "{day} will record over {count.with_noun("moment", "moments")}. Pick a moment to work on it, or drag it to splice."
}
