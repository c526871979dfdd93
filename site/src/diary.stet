// The owner's record of the day, and a sentence about what's happening now.
import icons { Icon }
import ./life { Entry }
import ./pet
import ./room
import ./spacer { Spacer }
import ./stage
import ./tape { Position }
import ./turn { moments_per_turn }
import ./words { Chip }

pub view Diary() {
  <div class="diary">
    <h2 class="steady">
      <span>
        if room.is_dark { "Night {stage.shown.day}" } else { "Day {stage.shown.day}" }
      </span>
      <Spacer words="Night {stage.shown.day}"/>
    </h2>
    <ol aria-label="Today's turns">
      for number in 0..life.turns_per_day {
        <li>
          for i in 0..moments_per_turn { <Slot index={number * moments_per_turn + i}/> }
        </li>
      }
    </ol>
  </div>
}

view Slot(index: Int) {
  if stage.shown.diary.get(index) is some(entry) {
    <Chip activity={entry.activity}/>
  } else if life.is_stormy(stage.shown.day) and index == life.thunder_moment {
    <span class="swatch vacant" role="img" aria-label="thunder to come">
      <Icon name={icons.cloud_lightning}/>
    </span>
  } else {
    <span class="swatch vacant"></span>
  }
}

pub view Narration() {
  <div class="narration steady">
    <p role="status">
      match stage.scene {
        :resting => if pet.life.is_night() {
          {at_night(life.is_stormy(pet.life.day + 1))}
        } else {
          {between_turns()}
        }
        :replaying(_) => "This is everything that {pet.name} remembers."
        :thinking(_) => "{pet.name} searches the tape for a time like this…"
        :acting(beat) => "{story_of(beat.entry, beat.is_odd, beat.place)}"
      }
    </p>
    if room.is_dark {
      <button class="primary wake" on.click={pet.wake()}>
        <Icon name={icons.sun}/>"Wake up"
      </button>
    } else if stage.scene is not :resting {
      <button class="ghost small skip" on.click={stage.skip()}>
        <Icon name={icons.fast_forward}/>"Skip"
      </button>
    }
    <Spacer class="beside wake" words={at_night(is_stormy: true)}/>
    <Spacer class="beside skip" words={longest_story()}/>
  </div>
}

fn between_turns() -> Text {
  state = if stage.temperament is some(it) {
    "With {it.count} {it.activity.name}s on its tape, {pet.name} is {words.character(it.activity)}."
  } else if pet.life.day == 1 and pet.life.diary.is_empty() {
    "Pick something to do with {pet.name}. It will do two more things by itself, from memory."
  } else {
    "{pet.name} is waiting for you."
  }

  if life.is_stormy(pet.life.day) { "{state} A storm will come this evening." } else { state }
}

fn at_night(is_stormy: Bool) -> Text {
  weather = if is_stormy { "Tomorrow will be stormy." } else { "Tomorrow will be calm." }

  "Time for the pencil. Choose what to keep, and what to record over. {weather}"
}

// It's about a fright, since "gets a fright" is the longest thing that the pet does.
fn longest_story() -> Text {
  story_of(Entry { activity: :fright, cause: :itself }, is_odd: true, place: none)
}

fn story_of(entry: Entry, is_odd: Bool, place: Position?) -> Text {
  deed = "{pet.name} {words.does(entry.activity)}"
  story = match entry.cause {
    :owner => "{deed}, thanks to you."
    :thunder => "Thunder! {deed}."
    :itself if is_odd => "{deed}. It's an odd habit, from a join in the tape."
    :itself => "{deed}, all by itself."
  }

  if place is none { "{story} There's no room to record it." } else { story }
}
