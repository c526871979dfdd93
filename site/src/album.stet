// The stickers that the pet has earned, and those that it still could.
import icons { Icon }
import widgets/toasts
import ./coach
import ./habit { Habit }
import ./hint { Goal }
import ./pet
import ./stage
import ./words { Chip }

// Stickers that were earned on an earlier visit aren't news.
var announced: List<Habit> = pet.life.stickers

task announce_stickers {
  restart on stage.shown.stickers

  for habit in stage.shown.stickers {
    if not @announced.has(habit) { toasts.show("New sticker: {habit.title}!", kind: :success) }
  }

  @announced = stage.shown.stickers
}

pub view Album() {
  <section class="panel album" aria-label="Odd habits">
    <div class="top">
      <h2>"Odd habits"</h2>
      <p>
        <strong>"{stage.shown.stickers.size} of {Habit.all.size} stickers."</strong>
        if stage.shown.stickers.size == Habit.all.size {
          " {pet.name} is as odd as a pet can be."
        } else {
          " Start one off, and have {pet.name} finish it by itself."
        }
      </p>
    </div>
    <ul>
      for habit in Habit.all { <Card habit={habit}/> }
    </ul>
  </section>
}

view Card(habit: Habit) {
  live is_earned = stage.shown.stickers.has(habit)

  <li id="sticker-{habit.name}" class.earned={@is_earned}>
    <Sticker habit={habit}/>
    <div>
      <h3>
        {habit.title}if @is_earned { <span class="sr-only">"(earned)"</span> }
      </h3>
      <div class="steps">
        for i, activity in habit.steps key i {
          if i > 0 { <Icon name={icons.chevron_right}/> }
          <Chip activity={activity}/>
        }
      </div>
    </div>
    if not @is_earned {
      <button
        class="ghost icon"
        aria-label="Hint for {habit.title}"
        data-tip="Show me how"
        aria-pressed={coach.goal == Goal.sticker(habit)}
        on.click={coach.choose(:sticker(habit))}
      >
        <Icon name={icons.lightbulb}/>
      </button>
    }
  </li>
}

// Its rim has the color of what sets the habit off, and its middle the color of how it ends.
pub view Sticker(habit: Habit, ...span) {
  <span class="sticker is-{habit.steps[0].name}" aria-hidden="true" ...>
    <span class="is-{habit.steps[habit.steps.size - 1].name}"><Icon name={emblem(habit)}/></span>
  </span>
}

table emblem(habit: Habit) -> icons.Drawing {
  :disco_bath       => icons.disc_3
  :shower_singer    => icons.shower_head
  :midnight_snack   => icons.sandwich
  :thunder_boogie   => icons.cloud_lightning
  :sings_for_supper => icons.mic_vocal
  :haunted_lunch    => icons.ghost
  :sleep_dancer     => icons.moon_star
  :fainting_goat    => icons.bed
  :mud_magnet       => icons.paw_print
  :stage_fright     => icons.drama
  :there_there      => icons.hand_heart
  :victory_lap      => icons.trophy
}
