// Counts every tab's changes to the pet. Another tab's work can end in the very same pet, as when
// it starts a new one and makes the same press, and then only this count shows it.
import storage

live changes = storage.slot("cassette-pet-changes", 0, shows_notice: false)

// What the count was after this tab's own latest change.
var own_change = 0

pub fn count_change() {
  @changes.change(it => it += 1)
  @own_change = @changes.value
}

// Whether another tab has changed the pet since this one did, heard or unheard.
pub fn is_overtaken() -> Bool {
  @changes.read_again()
  @changes.value != @own_change
}
