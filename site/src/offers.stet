// The buttons that start a turn. Each one shows the habit that it would set off, and the tricks
// that it would make the pet forget.
import icons { Icon }
import ./activity { Offer, all_offers }
import ./burst
import ./coach
import ./mind
import ./pet
import ./stage
import ./trick { Trick }
import ./turn { Step }
import ./words { Chip }

pub view Offers() {
  <div
    class="offers"
    role="group"
    aria-label="Things to do"
    class.busy={stage.scene is not :resting}
  >
    for i, offer in all_offers key i { <OfferButton offer={offer}/> }
  </div>
}

view OfferButton(offer: Offer) {
  live look = words.look(offer)
  live steps = turn.play_out(pet.life.tape, offer)
  live own_steps: List<Step> = if offer is none { @steps } else { @steps[1..] }
  live at_stake = pet.life.warnings(offer)

  // At night the button can't be pressed, but still takes the focus, to show the pet's reasoning.
  <div on.pointerenter={mind.consider(offer)} on.pointerleave={mind.stop_considering()}>
    <button
      class="offer plain is-{@look.name}"
      class.hinted={coach.points_at_offer(offer)}
      aria-label={words.offer(offer)}
      aria-describedby="habit-{@look.name} warning-{@look.name}"
      aria-disabled={pet.life.is_night()}
      on.focus={mind.consider(offer)}
      on.blur={mind.stop_considering()}
      on.click={
        // Each further click of a burst would use up three more moments of tape.
        if burst.is_first(event) and not pet.life.is_night() { pet.play(offer) }
      }
    >
      <span class="verb">
        if offer is some(deed) { <words.Symbol activity={deed}/> } else { <Icon name={icons.eye}/> }
        {words.offer(offer)}
      </span>
      <span class="habit" id="habit-{@look.name}">
        if offer is not none { <small>"then"</small> }
        for i, step in @own_steps key i {
          if step.is_odd { <Icon class="odd" name={icons.scissors}/> }
          <Chip activity={step.activity}/>
        }
      </span>
      <span
        class="forgets"
        class.needed={not pet.life.card.lines.is_empty()}
        id="warning-{@look.name}"
      >
        if not @at_stake.is_empty() { <Warning tricks={@at_stake}/> }
      </span>
    </button>
  </div>
}

// No two tricks have the same cue, so a cue's square is enough to show which is meant.
view Warning(tricks: [Trick]) {
  live sentence = "Would make {pet.name} forget {words.titles(tricks)}."

  <span class="band" aria-hidden="true" title={@sentence}>
    "Forgets"
    for trick in tricks key trick.cue { <Chip activity={trick.cue}/> }
  </span>
  <span class="sr-only">{@sentence}</span>
}
