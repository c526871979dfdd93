// Talks the owner through teaching one habit or trick.
import icons { Icon }
import ./activity { Deed, Offer }
import ./habit { Habit }
import ./hint { Hint }
import ./pet
import ./stage
import ./tape { Position }
import ./trick { Trick }
import ./words

pub type Goal = sticker(Habit) | trick(Trick)

// A new owner is started off with the first habit.
var chosen: Goal? = if pet.life.stickers.is_empty() { Goal.sticker(:disco_bath) } else { none }

pub live goal: Goal? = match @chosen {
  some(:sticker(habit)) if not stage.shown.stickers.has(habit) => @chosen
  some(:trick(trick)) if pet.life.card.has(trick) => @chosen
  else => none
}

// There's no hint during a turn, since the tape that's drawn is still changing.
live current: Hint? = match @goal {
  some(:sticker(habit)) if stage.scene is :resting => hint.next_hint(pet.life, habit)
  some(:trick(trick)) if stage.scene is :resting => hint.trick_hint(pet.life, trick)
  else => none
}

pub fn choose(wanted: Goal) {
  @chosen = wanted
  Window.scroll_into_view("workbench")
}

pub fn points_at_moment(position: Position) -> Bool {
  @current is some(:splice(moved, after)) and (position == moved or position == after)
}

pub fn points_at_offer(offer: Offer) -> Bool {
  match @current {
    some(:ready) => @goal is some(:sticker(habit)) and offer == habit.steps[0]
    some(:record(wanted)) => offer == wanted
    else => false
  }
}

// Every hint that asks for a press does so here, with what it would cost.
fn press(activity: Deed) -> Text {
  verb = if pet.life.is_night() { "Wake {pet.name}, and press" } else { "Press" }
  request = "{verb} {words.offer(activity)}."
  costs = hint.setbacks(pet.life, activity)
    .map(it => { "of {words.titles([it.trick])} from {it.from} to {it.to}" })

  if costs.is_empty() { request } else { "{request} That lowers the count {costs.join(", and ")}." }
}

fn instruction(wanted: Goal) -> Text {
  moments = pet.life.tape.moments
  match @current {
    none => "Watch what {pet.name} does…"
    some(:ready) => match wanted {
      :sticker(habit) => "The tape is ready. {press(habit.steps[0])}"
      // Offering the cue would only end the count.
      :trick(_) => "{pet.name} knows it. Now keep it on the tape, and watch the warnings."
    }
    some(:splice(moved, after)) =>
      "Splice {words.label(moments[moved])} in after {words.label(moments[after])}."
    some(:record(activity)) => "The tape needs a fresh {activity.name}. {press(activity)}"
    some(:unprotect) if wanted is :trick(_) =>
      "No hint would get there with this much tape protected. Unprotect some first."
    some(:unprotect) => "Unprotect some tape first, so that there's room to record."
    some(:stuck) => "No hint would get there from this tape."
  }
}

fn title(wanted: Goal) -> Text {
  match wanted {
    :sticker(habit) => habit.title
    :trick(trick) => words.title(trick)
  }
}

pub view Coach() {
  if @goal is some(wanted) {
    <div class="coach">
      <Icon name={icons.lightbulb}/>
      <p aria-live="polite">
        <strong>"To teach “{title(wanted)}”: "</strong>
        <span class="instruction">{instruction(wanted)}</span>
      </p>
      <button class="ghost icon small" aria-label="Stop the hints" on.click={@chosen = none}>
        <Icon name={icons.x}/>
      </button>
    </div>
  }
}
