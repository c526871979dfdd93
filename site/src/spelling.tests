// Lets a test write a tape as letters, with one for each moment.
import ./activity { Activity }
import ./tape { Tape }

table letter(activity: Activity) -> Char {
  :meal     => 'm'
  :game     => 'g'
  :dance    => 'd'
  :song     => 's'
  :bath     => 'b'
  :nap      => 'n'
  :cuddle   => 'c'
  :fright   => 'f'
  :daydream => '.'
}

// Records the letters on a blank tape, from its start.
pub fn tape_of(letters: Str) -> Tape {
  var recorded = Tape.blank()
  for wanted in letters.chars {
    activity = Activity.all.first_where(it => letter(it) == wanted) else panic("no such letter")
    recorded.record(activity)
  }

  recorded
}

pub fn spell(activities: [Activity]) -> Text {
  activities.map(activity => "{letter(activity)}").join("")
}

// The tape's letters, without the daydreams at its end.
pub fn letters_of(recorded: Tape) -> Text {
  activities = recorded.moments.map(memory => memory.activity)
  last = activities.find_last_where(activity => activity != :daydream) else return ""
  spell(activities[..last + 1])
}
