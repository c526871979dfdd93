// What the owner has selected on the unrolled tape, and what the tools do with it.
import widgets/toasts
import ./life { moments_per_day }
import ./pet
import ./stage
import ./tape { Gap, Memory, Position, Stretch }
import ./words

// The selection is kept as moments and not as places, since the tape can change under it.
var picked = List<Memory>()

pub live selection: Stretch? = pet.life.tape.stretch_of(@picked)

// While it's `open`, a second pick could still make a stretch of the one moment. While it's `cut`,
// it's waiting for a new place, and the tape doesn't change until it has one.
type Phase = open | closed | cut

var phase = Phase.closed

live anchor: Position? = if @phase == :open { @selection?.first } else { none }

pub live is_cut = @phase == :cut and @selection is not none

pub live is_selection_protected =
  @selection is some(stretch) and pet.life.tape.is_protected(stretch)

// A turn ends the work on the tape.
task forget_selection {
  restart on pet.life.tape.latest_number

  deselect()
}

pub fn deselect() { @picked = [] }

fn select(first: Position, last: Position) { @picked = pet.life.tape.moments[first..last + 1] }

// Finds a moment that was drawn. A turn is saved before it's acted out, so it may have gone.
fn reach_for(memory: Memory) -> Position? {
  stage.skip()
  if pet.life.tape.position_of(memory) is some(position) { return position }
  toasts.show("Too late: this turn has recorded over {words.label(memory)}.", kind: :warning)
  none
}

pub fn pick(memory: Memory) {
  position = reach_for(memory) else return
  if @is_cut { return splice_at(position + 1) }
  match @anchor {
    some(start) if start == position => deselect()
    some(start) => {
      select(min(start, position), max(start, position))
      @phase = :closed
    }
    none => {
      select(position, position)
      @phase = :open
    }
  }
}

pub fn toggle_cut() {
  @phase = if @is_cut { :closed } else { :cut }
}

// Cuts out the selection if this moment is in it, and otherwise just this moment.
pub fn lift(memory: Memory) {
  position = reach_for(memory) else return
  if not is_selected(position) { select(position, position) }
  @phase = :cut
}

pub fn is_selected(position: Position) -> Bool { @selection?.has(position) else false }

// Whether there's a cut stretch, and it would move by going in at this gap.
pub fn accepts(gap: Gap) -> Bool {
  @is_cut and @selection is some(stretch) and stretch.can_go_to(gap)
}

// Leaves the stretch selected, so that it can be protected straight away.
pub fn splice_at(gap: Gap) {
  stretch = @selection else return
  pet.edit_tape(:splice(stretch, gap))
  @phase = :closed
}

pub fn toggle_protection() {
  stretch = @selection else return
  pet.edit_tape(:set_protected(stretch, not @is_selection_protected))
  @phase = :closed
}

pub fn wind_to_selection() {
  stretch = @selection else return
  pet.edit_tape(:wind(tape.distance(pet.life.tape.head, stretch.first)))
  deselect()
}

pub fn undo() {
  deselect()
  pet.undo_edit()
}

pub fn advice() -> Text {
  stretch = @selection else return advice_with_no_selection()
  if @is_cut {
    return "Cut. Now choose the moment that it should come after."
  }

  if @anchor is some(position) {
    return "Selected {words.label(pet.life.tape.moments[position])}. Pick another moment to select the stretch between."
  }

  "Selected {stretch.size().with_noun("moment", "moments")}."
}

fn advice_with_no_selection() -> Text {
  count = stage.shown.at_risk().size
  if count == 0 {
    return "The whole tape is protected, so nothing new can be recorded."
  }

  advice_on_stripes(stage.shown.is_night(), count)
}

pub fn longest_advice() -> Text { advice_on_stripes(is_night: false, count: moments_per_day) }

fn advice_on_stripes(is_night: Bool, count: Int) -> Text {
  day = if is_night { "Tomorrow" } else { "The rest of today" }
  "{day} will record over {count.with_noun("moment", "moments")}. Pick a moment to work on it, or drag it to splice."
}
