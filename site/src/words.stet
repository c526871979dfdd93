// What the page calls each activity, and how it's pictured. Its color is in style.css.
import icons { Icon }
import ./activity { Activity }
import ./tape { Memory }
import ./trick { Trick }

// The label of the button with which the owner offers it.
pub table offer(activity: Activity) -> Str {
  :meal     => "Feed"
  :game     => "Play ball"
  :dance    => "Dance"
  :song     => "Sing"
  :bath     => "Bathe"
  :nap      => "Tuck in"
  :cuddle   => "Cuddle"
  :fright   => "Say boo"
  :daydream => "Leave be"
}

// What follows the pet's name in a sentence.
pub table does(activity: Activity) -> Str {
  :meal     => "eats"
  :game     => "plays ball"
  :dance    => "dances"
  :song     => "sings"
  :bath     => "takes a bath"
  :nap      => "naps"
  :cuddle   => "cuddles up"
  :fright   => "gets a fright"
  :daydream => "daydreams"
}

// What a pet is called when this fills its tape.
pub table character(activity: Activity) -> Str {
  :meal     => "a glutton"
  :game     => "an athlete"
  :dance    => "a party animal"
  :song     => "a pop star"
  :bath     => "a water baby"
  :nap      => "a sleepyhead"
  :cuddle   => "a softie"
  :fright   => "a nervous wreck"
  :daydream => "a dreamer"
}

// Blank tape was never recorded, so it has no number worth showing.
pub fn label(memory: Memory) -> Text {
  if memory.number > 0 { "{memory.activity.name} #{memory.number}" } else { "blank tape" }
}

pub fn title(trick: Trick) -> Text {
  "{trick.cue.name} → {trick.answer.map(activity => activity.name).join(", ")}"
}

pub fn titles(tricks: [Trick]) -> Text { tricks.map(trick => "“{title(trick)}”").join(" and ") }

table picture(activity: Activity) -> icons.Drawing {
  :meal     => icons.cookie
  :game     => icons.volleyball
  :dance    => icons.sparkles
  :song     => icons.music
  :bath     => icons.bath
  :nap      => icons.moon
  :cuddle   => icons.heart
  :fright   => icons.zap
  :daydream => icons.cloud
}

pub view Symbol(activity: Activity, ...svg) {<Icon name={picture(activity)} .../>}

// A small square in the activity's color, which a screen reader reads as its name.
pub view Chip(activity: Activity, ...span) {
  <span
    class="swatch is-{activity.name}"
    role="img"
    aria-label={activity.name}
    title={activity.name}
    ...
  >
    <Symbol activity={activity}/>
  </span>
}
