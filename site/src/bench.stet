// What the owner has selected on the unrolled tape, and what the tools do with it.
import ./pet
import ./tape { Position, Stretch }
import ./words

pub var selection: Stretch? = none

// The moment that was picked first, while a second pick could still make a stretch of it.
var anchor: Position? = none

pub live is_selection_protected =
  @selection is some(stretch) and pet.life.tape.is_protected(stretch)

// New moments may have been recorded over the ones that were selected.
task forget_selection {
  restart on pet.life.tape.latest_number

  deselect()
}

pub fn deselect() { select(none) }

fn select(stretch: Stretch?) {
  @selection = stretch
  @anchor = none
}

pub fn pick(position: Position) {
  pet.skip_acting()
  match @anchor {
    some(start) if start == position => deselect()
    some(start) => select(Stretch { first: min(start, position), last: max(start, position) })
    none => {
      select(Stretch { first: position, last: position })
      @anchor = position
    }
  }
}

pub fn toggle_protection() {
  stretch = @selection else return
  pet.edit_tape(:set_protected(stretch, not @is_selection_protected))
  select(stretch)
}

pub fn wind_to_selection() {
  stretch = @selection else return
  pet.edit_tape(:wind(tape.distance(pet.life.tape.head, stretch.first)))
  deselect()
}

pub fn undo() {
  deselect()
  pet.undo_edit()
}

pub fn advice() -> Text {
  stretch = @selection else return forecast()
  if @anchor is some(position) {
    return "Selected {words.label(pet.life.tape.moments[position])}. Pick another moment to select the stretch between."
  }

  "Selected {stretch.size().with_noun("moment", "moments")}."
}

fn forecast() -> Text {
  count = pet.shown.at_risk().size
  if count == 0 {
    return "The whole tape is protected, so nothing new can be recorded."
  }

  day = if pet.shown.is_night() { "Tomorrow" } else { "The rest of today" }
  "{day} will record over {count.with_noun("moment", "moments")}. Pick a moment to work on it."
}
