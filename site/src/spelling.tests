// Lets a test write a tape as letters, with one for each moment.
import ./activity { Activity, Deed }
import ./tape { Tape }
import ./trick { Trick }

table letter(activity: Activity) -> Char {
  :meal     => 'm'
  :game     => 'g'
  :dance    => 'd'
  :song     => 's'
  :bath     => 'b'
  :nap      => 'n'
  :cuddle   => 'c'
  :fright   => 'f'
  :daydream => '.'
}

// Records the letters on a blank tape, from its start.
pub fn tape_of(letters: Str) -> Tape {
  var recorded = Tape.blank()
  for wanted in letters.chars { recorded.record(activity_of(wanted)) }
  recorded
}

pub fn activity_of(wanted: Char) -> Activity {
  Activity.all.first_where(it => letter(it) == wanted) else panic("no such letter")
}

pub fn deed_of(wanted: Char) -> Deed {
  Deed.of(activity_of(wanted)) else panic("it can't be offered")
}

// The first letter is the cue, and the rest are the answer.
pub fn trick_of(letters: Str) -> Trick {
  deeds = letters.chars.list().map(deed_of)
  Trick { cue: deeds[0], answer: deeds[1..] }
}

pub fn spell(activities: [Activity]) -> Text {
  activities.map(activity => "{letter(activity)}").join("")
}

// The tape's letters, without the daydreams at its end.
pub fn letters_of(recorded: Tape) -> Text {
  activities = recorded.moments.map(memory => memory.activity)
  last = activities.find_last_where(activity => activity != :daydream) else return ""
  spell(activities[..last + 1])
}
