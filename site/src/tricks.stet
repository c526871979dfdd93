// The card on which the owner chooses tricks, and sees how they're coming along.
import icons { Icon }
import ./activity { Deed, all_deeds }
import ./burst
import ./card { Line, Metal, Refusal }
import ./coach
import ./hint { Goal }
import ./mind
import ./pet
import ./ribbons { Ribbons }
import ./tape { Position }
import ./thought { Cued, imagine }
import ./trick { Trick, knows }
import ./words { Chip }

// Like the forecasts on the buttons, this is drawn from the saved pet, even while a turn is acted.
pub view Tricks() {
  live lines = pet.life.card.lines

  <section class="panel tricks" aria-label="Tricks">
    <div class="top">
      <h2>"Tricks"</h2>
      <p>
        <strong>"{@lines.size} of {card.capacity} tricks."</strong>
        " Choose a cue, and what {pet.name} should do when you offer it."
      </p>
    </div>
    <ul class="lines" tabindex="-1" aria-label="Tricks on the card">
      for line in @lines key line.trick.cue { <Lesson line={line}/> }
    </ul>
    if not @lines.is_empty() and card.is_paused(pet.life.tape) {
      <p class="alert warning paused">
        "The counts can't go up while fewer than {card.least_free} moments are unprotected. Unprotect some tape."
      </p>
    }
    <NewTrick/>
    <Ribbons/>
  </section>
}

view Lesson(line: Line) {
  live title = words.title(line.trick)
  live is_known = knows(pet.life.tape, line.trick)

  <li id="trick-{line.trick.cue.name}" class.known={@is_known}>
    <div class="heading">
      <Steps trick={line.trick}/>
      <h3>{@title}</h3>
      <span class="badge" class.success={@is_known}>
        if @is_known { "Known" } else { "Unknown" }
      </span>
    </div>
    <p class="count">
      "Remembered for "
      <strong>{line.count.with_noun("turn", "turns")}</strong>
      " without a reminder."
    </p>
    <p class="outlook">{outlook(line, @is_known)}</p>
    <p class="followed">{followed(line.trick.cue)}</p>
    <div class="buttons">
      <button
        class="ghost small"
        aria-label="Show on tape: {@title}"
        aria-pressed={mind.traced == line.trick}
        on.click={if burst.is_first(event) { mind.toggle_trace(line.trick) }}
      >
        <Icon name={icons.search}/>"Show on tape"
      </button>
      if not @is_known {
        <button
          class="ghost small"
          aria-label="Hint for {@title}"
          aria-pressed={coach.goal == Goal.trick(line.trick)}
          on.click={coach.choose(:trick(line.trick))}
        >
          <Icon name={icons.lightbulb}/>"Hint"
        </button>
      }
      <button
        class="ghost small end"
        aria-label="Drop {@title}"
        on.click={pet.drop_trick(line.trick)}
      >
        <Icon name={icons.x}/>"Drop"
      </button>
    </div>
  </li>
}

// What the cue would win now, and how far off the next ribbon is.
fn outlook(line: Line, is_known: Bool) -> Text {
  next = match Metal.all.first_where(metal => metal.count > line.count) {
    some(metal) => "{metal.title} in {(metal.count - line.count).with_noun("turn", "turns")}."
    none => "There's none higher."
  }

  reached = card.metal_for(line.count) else return next
  when = if is_known { "now" } else { "if it's mended" }
  "{words.offer(line.trick.cue)} wins {reached.name} {when}. {next}"
}

// Names the run of tape that the cue would bring to mind, and what came next.
fn followed(cue: Deed) -> Text {
  cued = imagine(pet.life.tape, cue)
  "{how_it_matches(cued)} {what_it_matches(cued)}"
}

fn how_it_matches(cued: Cued) -> Text {
  if not cued.is_recorded() {
    "The {words.unrecorded(cued.cue)}, so {pet.name} {words.falls_back}. They match"
  } else if cued.replaced is some(memory) and memory.activity == cued.cue {
    "The cue would record over {words.label(memory)}, and match"
  } else {
    "The cue would match"
  }
}

fn what_it_matches(cued: Cued) -> Text {
  run = cued.thought.run else return "nothing on the tape."
  names = run.positions().map(position => name_at(cued, position))
  "{names.join(", ")}. Next comes {name_at(cued, run.sequel())}."
}

fn name_at(cued: Cued, position: Position) -> Text {
  if position == cued.place { return "the cue itself" }
  words.label(cued.thought.tape.moments[position])
}

view Steps(trick: Trick) {
  <span class="steps" aria-hidden="true">
    <Chip activity={trick.cue}/>
    <Icon name={icons.chevron_right}/>
    for i, activity in trick.answer key i { <Chip activity={activity}/> }
  </span>
}

fn reason(refusal: Refusal, cue: Deed) -> Text {
  match refusal {
    :cue_taken => "There's already a trick whose cue is {cue.name}. Drop that one first."
    :full => "The card holds only {card.capacity} tricks. Drop one first."
  }
}

view NewTrick() {
  var cue: Deed = :dance
  var first: Deed = :bath
  var second: Deed? = none
  var refused: Trick? = none

  fn add() {
    trick = Trick {
      cue: @cue,
      answer: if @second is some(last) { [@first, last] } else { [@first] },
    }

    @refused = if pet.add_trick(trick) { none } else { trick }
  }

  <div class="new-trick" role="group" aria-label="A new trick" on.change={@refused = none}>
    <label>"Cue" <select value={edit @cue}><Deeds/></select></label>
    <label>"Answer" <select value={edit @first}><Deeds/></select></label>
    <label>
      "And then"
      <select value={edit @second}><option value="">"anything"</option><Deeds/></select>
    </label>
    // The rest of a burst of clicks would be refused, for having the same cue.
    <button on.click={if burst.is_first(event) { add() }}>
      <Icon name={icons.plus}/>"Add trick"
    </button>
    <p class="refusal danger" role="alert">
      if @refused is some(trick) and pet.life.card.refusal(trick) is some(refusal) {
        {reason(refusal, trick.cue)}
      }
    </p>
  </div>
}

view Deeds() {
  for deed in all_deeds {
    <option value={deed.name}>{deed.name}</option>
  }
}
