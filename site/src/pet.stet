// The pet that this browser keeps. A turn is worked out and saved all at once, and only then acted
// out, so nothing is lost if the acting is cut short.
import storage
import extra/undo
import widgets/toasts
import ./activity { Activity }
import ./life { Beat, Change, Edit, Life, Press, read_saved }
import ./news
import ./sound
import ./stage
import ./tape { Tape }
import ./trick { Trick }

const too_late = "Another tab has changed the pet, so that press can't be taken back."

live saved =
  storage.slot("cassette-pet", Life(), from_text: read_saved, on.outside_change: hear_other_tab())

// How often any tab has changed the pet. Another tab's work can end in the very same pet, as when
// it starts a new one and makes the same press, and then only this shows it.
live changes = storage.slot("cassette-pet-changes", 0, shows_notice: false)

// What that count was after this tab's own latest change.
var own_change = 0

// The tape as it was before each edit. Undo takes back the owner's edits, and never the pet's life.
var edits = undo.History<Tape>.new()

// Whether the last edit was a wind. A spell of winding is undone all at once.
var is_winding = false

pub live can_undo = @edits.can_undo()

// The press that can still be taken back. It isn't saved, so a reload ends the chance.
var last_press: Press? = none

pub live can_take_back = @last_press is not none

// The press that was taken back, until the pet next changes.
pub var taken_back: Press? = none

pub live life = @saved.value
pub live is_unreadable = @saved.is_unreadable

pub live name = if @life.name.is_blank() { "Your pet" } else { @life.name.trim() }

// Every change to the saved pet goes through here, as app.stet claims. Returns any moments that
// were lived, or none if it's refused because of something that another tab did unheard.
fn save(change: Change) -> ignorable List<Beat>? {
  seen = copy @life
  beats = @saved.change(it => it.apply(change, seen))
  if beats is none {
    toasts.show(refusal(change, seen), kind: :warning)
  } else if @life != seen {
    count_change()
  }

  beats
}

fn count_change() {
  forget_press()
  @changes.change(it => it += 1)
  @own_change = @changes.value
}

fn refusal(change: Change, seen: Life) -> Text {
  if change is :take_back(_) { return too_late }
  changed = if seen.tape == @life.tape { "the warnings" } else { "the tape" }
  "Another tab has changed {changed}. Take a look, and try again."
}

pub fn play(offer: Activity?) {
  stage.skip()
  settle()
  beats = save(:play(offer)) else return

  // The first beat has the pet as it was saved, with any change that this tab hadn't heard of.
  if beats.first() is some(beat) { @last_press = Press { offer, before: beat.before } }
  news.hold(@name, offer, beats)
  stage.act_out(beats)
}

pub fn take_back() {
  press = @last_press.take() else return
  @changes.read_again()
  if @changes.value != @own_change {
    @saved.read_again()
    return toasts.show(too_late, kind: :warning)
  }

  if save(:take_back(press)) is none { return }
  stage.call_off()
  settle()
  @taken_back = press
}

fn forget_press() {
  @last_press = none
  @taken_back = none
}

pub fn wake() {
  stage.skip()
  save(:wake)
}

pub fn start_over() {
  stage.call_off()
  settle()
  @saved.set(Life())
  count_change()
}

pub fn rename(new_name: Text) { save(:rename(new_name)) }

// Returns false if the card refuses it.
pub fn add_trick(trick: Trick) -> Bool {
  @saved.read_again()
  if @life.card.refusal(trick) is not none { return false }
  save(:add_trick(trick))
  true
}

pub fn drop_trick(trick: Trick) { save(:drop_trick(trick)) }

fn hear_other_tab() {
  stage.skip()
  settle()
}

// Forgets the edits and the last press, since the pet has now moved on.
fn settle() {
  forget_press()
  @edits.clear()
  @is_winding = false
}

pub fn edit_tape(change: Edit) {
  stage.skip()
  before = copy @life.tape
  if save(:edit_tape(change)) is none or @life.tape == before { return }
  if not (@is_winding and change is :wind(_)) { @edits.record(before) }
  @is_winding = change is :wind(_)
  if @is_winding {
    sound.play_note(@life.tape.moments[@life.tape.head].activity)
  }
}

pub fn undo_edit() {
  @is_winding = false
  var earlier = copy @life.tape
  if @edits.undo(edit earlier) { save(:undo(earlier)) }
}
