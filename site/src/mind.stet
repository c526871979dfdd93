// Shows how the pet makes up its mind, by lining up its last moments with the run that matches.
import icons { Icon }
import ./activity { Deed, Offer }
import ./pet
import ./recall { Run }
import ./stage
import ./tape { Position, Tape }
import ./trick { Trick }
import ./turn
import ./words { Chip }

// Whether the owner is pointing at an offer that's still to be made.
type Pointer = away | at(Offer)

var pointer = Pointer.away

pub fn consider(offer: Offer) { @pointer = :at(offer) }

pub fn stop_considering() { @pointer = :away }

// The trick whose cue is imagined whenever no offer is pointed at.
pub var traced: Trick? = none

pub fn toggle_trace(trick: Trick) {
  @traced = if @traced == trick { none } else { trick }
  if @traced is none { return }
  stage.skip()
  Window.scroll_into_view("workbench")
}

task stop_tracing {
  run while @traced is some(trick) and not pet.life.card.has(trick)

  @traced = none
}

// During a turn, the pet's real reasoning is shown instead.
live imagined: Deed? = match @pointer {
  _ if stage.scene is :thinking(_) | :acting(_) => none
  :at(offer) => offer
  :away => @traced?.cue
}

// The tape from which the pet made its present choice, or else will make its next one.
live tape_in_mind: Tape = match stage.scene {
  :resting | :replaying(_) => if @imagined is none {
    pet.life.tape
  } else {
    turn.play_out(pet.life.tape, @imagined)[0].tape
  }
  :thinking(beat) | :acting(beat) => if beat.entry.cause == :itself {
    beat.before.tape
  } else {
    beat.after.tape
  }
}

pub live best_run: Run? = recall.best_run(@tape_in_mind)

const no_match = "Nothing else on the tape is like its last moment, so it daydreams."
const fallback = "The pet goes by the last moments that were."

live has_room = pet.life.tape.next_free() is not none

fn unrecorded(offer: Deed) -> Text { "A {offer.name} can't be recorded." }

live heading: Text = match @imagined {
  some(offer) if @has_room => "After a {offer.name}, it would think:"
  some(offer) => unrecorded(offer)
  none => "What it's thinking:"
}

fn verdict() -> Text {
  run = @best_run else return no_match
  size = run.size.with_noun("moment", "moments")
  place = words.label(@tape_in_mind.moments[run.end])
  ties = recall.count_ties(@tape_in_mind, run)
  if ties == 1 { return "The longest match is {size}, ending at {place}." }
  "{ties} runs tie at {size}. The latest ends at {place}."
}

pub view Mind() {
  live lately = recall.last_moments(@tape_in_mind).reversed()
  live matched = @best_run?.positions() else []

  <div class="mind">
    <div class="rows">
      <span class="muted">"Just now"</span>
      <div class="lately"><Moments positions={@lately} matched_count={@matched.size}/></div>
      <Icon name={icons.arrow_right}/>
      <span class="swatch vacant" aria-hidden="true">"?"</span>
      <span class="muted">"Back then"</span>
      <div class="matched"><Moments positions={@matched} matched_count={@matched.size}/></div>
      <Icon name={icons.arrow_right}/>
      <Chip class="choice" activity={recall.decide(@tape_in_mind)}/>
    </div>
    <div class="words">
      <p>
        <strong>{@heading}</strong>" "
        if @imagined is not none and not @has_room { "{fallback} " }
        <span class="verdict">{verdict()}</span>
      </p>
      <div
        class="spacer"
        data-heading={unrecorded(:cuddle)}
        data-verdict="{fallback} {no_match}"
      ></div>
    </div>
  </div>
}

// The moments that are too early to be part of the match are drawn faintly.
view Moments(positions: [Position], matched_count: Int) {
  for i, position in positions key i {
    <Chip
      activity={@tape_in_mind.moments[position].activity}
      class.unmatched={i < positions.size - matched_count}
    />
  }
}
