// The chance to take back the last press. It isn't saved, so a reload ends it.
import ./life { Press }

type Chance = ended | open(Press) | used(Press)

var state = Chance.ended

// The press that can still be taken back.
pub live last_press: Press? = if @state is :open(press) { press } else { none }

// The press that was taken back, until the pet next changes.
pub live taken_back: Press? = if @state is :used(press) { press } else { none }

pub fn open(press: Press) { @state = :open(press) }

pub fn mark_used(press: Press) { @state = :used(press) }

pub fn end() { @state = :ended }
