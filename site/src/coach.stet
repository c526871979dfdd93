// Talks the owner through teaching the pet, for one sticker or trick.
import icons { Icon }
import ./activity { Deed, Offer }
import ./hint { Goal, Hint, Purpose }
import ./pet
import ./stage
import ./tape { Position }
import ./words

// A new owner is started off with the first sticker.
var chosen: Goal? = if pet.life.stickers.is_empty() { Goal.sticker(:disco_bath) } else { none }

pub live goal: Goal? = match @chosen {
  some(:sticker(habit)) if not stage.shown.stickers.has(habit) => @chosen
  some(:trick(trick)) if pet.life.card.has(trick) => @chosen
  else => none
}

// There's no hint during a turn, since the tape that's drawn is still changing.
live current: Hint? = if @goal is some(wanted) and stage.scene is :resting {
  hint.next_hint(pet.life, wanted)
} else {
  none
}

pub fn choose(wanted: Goal) {
  @chosen = wanted
  Window.scroll_into_view("workbench")
}

pub fn points_at_moment(position: Position) -> Bool {
  @current is some(:splice(splice)) and (position == splice.moved or position == splice.after)
}

pub fn points_at_offer(offer: Offer) -> Bool { @current is some(:press(deed, _)) and offer == deed }

// Every hint that asks for a press does so here, with what it would cost.
fn ask_for(deed: Deed, purpose: Purpose) -> Text {
  reason = match purpose {
    :record => "The tape needs a fresh {deed.name}."
    :earn => "The tape is ready."
  }

  verb = if pet.life.is_night() { "Wake {pet.name}, and press" } else { "Press" }
  request = "{reason} {verb} {words.offer(deed)}."
  costs = hint.setbacks(pet.life, deed)
    .map(it => { "of {words.titles([it.trick])} from {it.from} to {it.to}" })

  if costs.is_empty() { request } else { "{request} That lowers the count {costs.join(", and ")}." }
}

fn instruction(wanted: Goal) -> Text {
  moments = pet.life.tape.moments
  match @current {
    none => "Watch what {pet.name} does…"
    some(:ready) => "{pet.name} knows it. Now keep it on the tape, and watch the warnings."
    some(:splice(splice)) =>
      "Splice {words.label(moments[splice.moved])} in after {words.label(moments[splice.after])}."
    some(:press(deed, purpose)) => ask_for(deed, purpose)
    some(:unprotect) if wanted is :trick(_) =>
      "No hint would get there with this much tape protected. Unprotect some first."
    some(:unprotect) => "Unprotect some tape first, so that there's room to record."
    some(:stuck) => "No hint would get there from this tape."
  }
}

fn title(wanted: Goal) -> Text {
  match wanted {
    :sticker(habit) => habit.title
    :trick(trick) => words.title(trick)
  }
}

pub view Coach() {
  if @goal is some(wanted) {
    <div class="coach">
      <Icon name={icons.lightbulb}/>
      <p aria-live="polite">
        <strong>"To teach “{title(wanted)}”: "</strong>
        <span class="instruction">{instruction(wanted)}</span>
      </p>
      <button class="ghost icon small" aria-label="Stop the hints" on.click={@chosen = none}>
        <Icon name={icons.x}/>
      </button>
    </div>
  }
}
