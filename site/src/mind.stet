// Shows how the pet makes up its mind, by lining up its last moments with the run that matches.
import icons { Icon }
import ./activity { Deed, Offer }
import ./pet
import ./recall { Run }
import ./spacer { Spacer }
import ./stage
import ./tape { Position }
import ./thought { Cued, Thought, imagine, think }
import ./trick { Trick }
import ./words { Chip }

// Whether the owner is pointing at an offer that's still to be made.
type Pointer = away | at(Offer)

var pointer = Pointer.away

pub fn consider(offer: Offer) { @pointer = :at(offer) }

pub fn stop_considering() { @pointer = :away }

// The trick whose cue is imagined whenever no offer is pointed at.
pub var traced: Trick? = none

pub fn toggle_trace(trick: Trick) {
  @traced = if @traced == trick { none } else { trick }
  if @traced is none { return }
  stage.skip()
  Window.scroll_into_view("workbench")
}

task stop_tracing {
  run while @traced is some(trick) and not pet.life.card.has(trick)

  @traced = none
}

// During a turn, the pet's real reasoning is shown instead. Leave be gives no cue.
live imagined_cue: Deed? = match @pointer {
  _ if stage.scene is :thinking(_) | :acting(_) => none
  :at(offer) => offer
  :away => @traced?.cue
}

live imagined: Cued? = if @imagined_cue is some(cue) { imagine(pet.life.tape, cue) } else { none }

// What led the pet to its present choice, or else will lead it to its next one.
live in_mind: Thought = match stage.scene {
  :resting | :replaying(_) => @imagined?.thought else think(pet.life.tape)
  :thinking(beat) | :acting(beat) =>
    think(if beat.entry.cause == :itself { beat.before.tape } else { beat.after.tape })
}

pub live best_run: Run? = @in_mind.run

const no_match = "Nothing else on the tape is like its last moment, so it daydreams."
const fallback = "The pet {words.falls_back}."

fn unrecorded(cue: Deed) -> Text { "A {words.unrecorded(cue)}." }

live heading: Text = match @imagined {
  some(cued) if cued.is_recorded() => "After a {cued.cue.name}, it would think:"
  some(cued) => unrecorded(cued.cue)
  none => "What it's thinking:"
}

fn verdict() -> Text {
  run = @best_run else return no_match
  size = run.size.with_noun("moment", "moments")
  place = words.label(@in_mind.tape.moments[run.end])
  ties = recall.count_ties(@in_mind.tape, run)
  if ties == 1 { return "The longest match is {size}, ending at {place}." }
  "{ties} runs tie at {size}. The latest ends at {place}."
}

pub view Mind() {
  live lately = recall.last_moments(@in_mind.tape).reversed()
  live matched = @best_run?.positions() else []

  <div class="mind">
    <div class="rows">
      <span class="muted">"Just now"</span>
      <div class="lately"><Moments positions={@lately} matched_count={@matched.size}/></div>
      <Icon name={icons.arrow_right}/>
      <span class="swatch vacant" aria-hidden="true">"?"</span>
      <span class="muted">"Back then"</span>
      <div class="matched"><Moments positions={@matched} matched_count={@matched.size}/></div>
      <Icon name={icons.arrow_right}/>
      <Chip class="choice" activity={recall.decide(@in_mind.tape)}/>
    </div>
    // The words are longest on a tape that's all protected, when nothing matches. With room for
    // those, pointing at an offer doesn't move it.
    <div class="words steady">
      <p>
        <strong>{@heading}</strong>" "
        if @imagined is some(cued) and not cued.is_recorded() { "{fallback} " }
        <span class="verdict">{verdict()}</span>
      </p>
      <Spacer heading={unrecorded(words.widest_deed)} words="{fallback} {no_match}"/>
    </div>
  </div>
}

// The moments that are too early to be part of the match are drawn faintly.
view Moments(positions: [Position], matched_count: Int) {
  for i, position in positions key i {
    <Chip
      activity={@in_mind.tape.moments[position].activity}
      class.unmatched={i < positions.size - matched_count}
    />
  }
}
