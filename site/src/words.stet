// What the page calls each activity, and how it's pictured. Its color is in style.css.
import icons { Icon }
import ./activity { Activity, Deed, Offer }
import ./tape { Memory }
import ./trick { Trick }

// The label of its button.
pub table offer(pressed: Offer) -> Str {
  some(:meal)     => "Feed"
  some(:game)     => "Play ball"
  some(:dance)    => "Dance"
  some(:song)     => "Sing"
  some(:bath)     => "Bathe"
  some(:nap)      => "Tuck in"
  some(:cuddle)   => "Cuddle"
  some(:fright)   => "Say boo"
  some(:daydream) => panic("a daydream isn't a Deed")
  none            => "Leave be"
}

// The activity that lends an offer's button its color and its ids. Leave be has none of its own.
pub fn look(pressed: Offer) -> Activity { pressed else :daydream }

// What follows the pet's name in a sentence.
pub table does(activity: Activity) -> Str {
  :meal     => "eats"
  :game     => "plays ball"
  :dance    => "dances"
  :song     => "sings"
  :bath     => "takes a bath"
  :nap      => "naps"
  :cuddle   => "cuddles up"
  :fright   => "gets a fright"
  :daydream => "daydreams"
}

// What a pet is called when this fills its tape.
pub table character(activity: Activity) -> Str {
  :meal     => "a glutton"
  :game     => "an athlete"
  :dance    => "a party animal"
  :song     => "a pop star"
  :bath     => "a water baby"
  :nap      => "a sleepyhead"
  :cuddle   => "a softie"
  :fright   => "a nervous wreck"
  :daydream => "a dreamer"
}

// The deed whose name takes the most room. "fright" has as many letters, but narrower ones.
pub const widest_deed: Deed = :cuddle

// Blank tape was never recorded, so it has no number worth showing.
pub fn label(memory: Memory) -> Text {
  if memory.number > 0 { "{memory.activity.name} #{memory.number}" } else { "blank tape" }
}

// The card and the pet's reasoning both say these, of a cue on a tape that's all protected.
pub fn unrecorded(cue: Deed) -> Text { "{cue.name} can't be recorded" }
pub const falls_back = "goes by the last moments that were"

pub fn title(trick: Trick) -> Text {
  "{trick.cue.name} → {trick.answer.map(activity => activity.name).join(", ")}"
}

pub fn titles(tricks: [Trick]) -> Text { tricks.map(trick => "“{title(trick)}”").join(" and ") }

table picture(activity: Activity) -> icons.Drawing {
  :meal     => icons.cookie
  :game     => icons.volleyball
  :dance    => icons.sparkles
  :song     => icons.music
  :bath     => icons.bath
  :nap      => icons.moon
  :cuddle   => icons.heart
  :fright   => icons.zap
  :daydream => icons.cloud
}

pub view Symbol(activity: Activity, ...svg) {<Icon name={picture(activity)} .../>}

// A small square in the activity's color, which a screen reader reads as its name.
pub view Chip(activity: Activity, ...span) {
  <span
    class="swatch is-{activity.name}"
    role="img"
    aria-label={activity.name}
    title={activity.name}
    ...
  >
    <Symbol activity={activity}/>
  </span>
}
