// What a press did to the tricks. It's saved at once, but told only when it has been acted out or
// the acting is cut short.
import widgets/toasts
import ./activity { Activity, Offer }
import ./card { Ribbon }
import ./life { Beat }
import ./sound
import ./trick { Trick, knows }
import ./turn { moments_per_turn }
import ./words

const ceremony_time = 4s
const reading_time = 7s

// A ribbon that's still to be presented, and the ribbons that the pet had before it.
pub data Prize { winner: Text, ribbon: Ribbon, earlier: List<Ribbon> }

pub var prize: Prize? = none

// The ribbon that's being presented now.
pub var presented: Ribbon? = none

var losses = List<Text>()

// Whether the latest press made the pet forget anything, told yet or not.
var has_losses = false

pub fn hold(name: Str, offer: Offer, beats: [Beat]) {
  start = beats.first()?.before else return
  if start.card.prize(start.tape, offer) is some(ribbon) {
    @prize = Prize { winner: name, ribbon, earlier: start.card.ribbons }
  }

  ended = beats[beats.size - 1].after.tape
  forgotten = start.card.forgotten(start.tape, beats[moments_per_turn - 1].after.tape, ended)
  @has_losses = not forgotten.is_empty()
  lost = forgotten.filter(trick => not knows(ended, trick))
  regained = forgotten.filter(trick => knows(ended, trick))
  if not lost.is_empty() { @losses.push("{name} has forgotten {words.titles(lost)}.") }
  if not regained.is_empty() {
    @losses.push("{name} forgot {words.titles(regained)}, until the thunder jogged its memory.")
  }
}

pub fn present_prize() {
  won = @prize.take() else return
  toasts.show(
    "{won.winner} wins a {won.ribbon.metal.name} ribbon for {words.titles([won.ribbon.trick])}!",
    kind: :success,
    duration: reading_time,
  )
  celebrate(won.ribbon)
}

action celebrate(ribbon: Ribbon) {
  restart if running

  @presented = ribbon
  for activity in [Activity.meal, Activity.bath, Activity.song, Activity.dance] {
    sound.play_note(activity)
    await sleep(120ms)
  }

  await sleep(ceremony_time)
  @presented = none
}

pub fn tell_all() {
  present_prize()
  for loss in @losses { tell(loss) }
  @losses = []
}

// Only a toast that has a button can be withdrawn, which is done by stopping this.
action tell(loss: Text) {
  overlap if running

  _ = await toasts.show_with_button(loss, "OK", kind: :warning, duration: reading_time)
}

pub fn discard() {
  if @has_losses { tell.stop() }
  celebrate.stop()
  @prize = none
  @presented = none
  @losses = []
}
