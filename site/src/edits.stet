// The edits that Undo can take back.
import extra/undo
import ./life { Edit }
import ./tape { Tape }

// The tape as it was before each edit.
var history = undo.History<Tape>.new()

// Whether the last edit was a wind. A spell of winding is undone all at once.
var is_winding = false

pub live can_undo = @history.can_undo()

pub fn remember(made: Edit, before: Tape) {
  if not (@is_winding and made is :wind(_)) { @history.record(before) }
  @is_winding = made is :wind(_)
}

// Forgets the latest edit, and returns the tape as it was before it.
pub fn take_latest(now: Tape) -> Tape? {
  @is_winding = false
  var earlier = copy now
  if @history.undo(edit earlier) { earlier } else { none }
}

pub fn forget() {
  @history.clear()
  @is_winding = false
}
