// Talks the owner through teaching one habit.
import icons { Icon }
import ./activity { Activity }
import ./habit { Habit }
import ./hint { Hint }
import ./pet
import ./tape { Position }
import ./words

// A new owner is started off with the first habit.
var chosen: Habit? = if pet.life.stickers.is_empty() { Habit.disco_bath } else { none }

pub live goal: Habit? = if @chosen is some(habit) and not pet.shown.stickers.has(habit) {
  habit
} else {
  none
}

// There's no hint during a turn, since the tape that's drawn is still changing.
live current: Hint? = if @goal is some(habit) and pet.scene is :resting {
  hint.next_hint(pet.life, habit)
} else {
  none
}

pub fn choose(habit: Habit) {
  @chosen = habit
  Window.scroll_into_view("workbench")
}

pub fn points_at_moment(position: Position) -> Bool {
  @current is some(:splice(moved, after)) and (position == moved or position == after)
}

pub fn points_at_offer(activity: Activity) -> Bool {
  match @current {
    some(:ready) => @goal?.steps[0] == activity
    some(:record(wanted)) => wanted == activity
    else => false
  }
}

fn press(activity: Activity) -> Text {
  button = words.offer(activity)
  if pet.life.is_night() { "Wake {pet.name}, and press {button}" } else { "Press {button}" }
}

fn instruction(habit: Habit) -> Text {
  moments = pet.life.tape.moments
  match @current {
    none => "Watch what {pet.name} does…"
    some(:ready) => "The tape is ready. {press(habit.steps[0])}."
    some(:splice(moved, after)) =>
      "Splice {words.label(moments[moved])} in after {words.label(moments[after])}."
    some(:record(activity)) => "The tape needs a fresh {activity.name}. {press(activity)}."
    some(:unprotect) => "Unprotect some tape first, so that there's room to record."
  }
}

pub view Coach() {
  if @goal is some(habit) {
    <div class="coach">
      <Icon name={icons.lightbulb}/>
      <p aria-live="polite">
        <strong>"To teach “{habit.title}”: "</strong>
        <span class="instruction">{instruction(habit)}</span>
      </p>
      <button class="ghost icon small" aria-label="Stop the hints" on.click={@chosen = none}>
        <Icon name={icons.x}/>
      </button>
    </div>
  }
}
