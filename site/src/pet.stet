// The pet that this browser keeps, and everything that its owner can do to it.
//
// A change can end three things. Every change ends the chance to take back a press (`chance`). If
// it also ends the acting (`stage`), or forgets the edits that Undo has (`edits`), its function
// says so.
import storage
import widgets/toasts
import ./activity { Offer }
import ./chance
import ./edits
import ./life { Beat, Change, Edit, Life, Press, read_saved }
import ./news
import ./sound
import ./stage
import ./tabs
import ./trick { Trick }

const too_late = "Another tab has changed the pet, so that press can't be taken back."

live saved =
  storage.slot("cassette-pet", Life(), from_text: read_saved, on.outside_change: hear_other_tab())

pub live life = @saved.value
pub live is_unreadable = @saved.is_unreadable

pub live name = if @life.name.is_blank() { "Your pet" } else { @life.name.trim() }

// This also runs within a save or a `read_again` that finds a change this tab hadn't heard of.
fn hear_other_tab() {
  stage.skip()
  edits.forget()
  chance.end()
}

// Every change to the saved pet goes through here, as app.stet claims, and any that leaves the pet
// different ends the chance. Returns any moments that were lived, or none if it's refused because
// of something that another tab did unheard.
fn save(change: Change) -> ignorable List<Beat>? {
  seen = copy @life
  beats = @saved.change(it => it.apply(change, seen))
  if beats is none {
    toasts.show(refusal(change, seen), kind: :warning)
  } else if @life != seen {
    chance.end()
    tabs.count_change()
  }

  beats
}

fn refusal(change: Change, seen: Life) -> Text {
  if change is :take_back(_) { return too_late }
  changed = if seen.tape == @life.tape { "the warnings" } else { "the tape" }
  "Another tab has changed {changed}. Take a look, and try again."
}

// A turn is worked out and saved all at once, and only then acted out.
pub fn play(offer: Offer) {
  stage.skip()
  edits.forget()
  beats = save(:play(offer)) else return

  // The first beat has the pet as it was saved, with any change that this tab hadn't heard of.
  if beats.first() is some(beat) { chance.open(Press { offer, before: beat.before }) }
  news.hold(@name, offer, beats)
  stage.act_out(beats)
}

// There are no edits to forget, since the press forgot them and any since would have ended the
// chance.
pub fn take_back() {
  press = copy chance.last_press else return
  chance.end()
  if tabs.is_overtaken() {
    @saved.read_again()
    return toasts.show(too_late, kind: :warning)
  }

  if save(:take_back(press)) is none { return }
  stage.call_off()
  chance.mark_used(press)
}

pub fn wake() {
  stage.skip()
  save(:wake)
}

pub fn start_over() {
  stage.call_off()
  edits.forget()
  chance.end()
  @saved.set(Life())
  tabs.count_change()
}

pub fn rename(new_name: Text) { save(:rename(new_name)) }

// Returns false if the card refuses it.
pub fn add_trick(trick: Trick) -> Bool {
  @saved.read_again()
  if @life.card.refusal(trick) is not none { return false }
  save(:add_trick(trick))
  true
}

pub fn drop_trick(trick: Trick) { save(:drop_trick(trick)) }

pub fn edit_tape(change: Edit) {
  stage.skip()
  before = copy @life.tape
  if save(:edit_tape(change)) is none or @life.tape == before { return }
  edits.remember(change, before)
  if change is :wind(_) {
    sound.play_note(@life.tape.moments[@life.tape.head].activity)
  }
}

pub fn undo_edit() {
  if edits.take_latest(@life.tape) is some(earlier) { save(:undo(earlier)) }
}
