// Each activity has a note, so a tape is also a tune.
import browser
import storage
import ./activity { Activity }

live muted = storage.slot("cassette-pet-muted", false)

pub live is_muted = @muted.value

// A browser allows sound only after a click or a key press, so this is made for the first note.
var audio: AudioContext? = none

// How long a note may wait for the speakers to start.
const longest_wait = 300ms

// In hertz. The scale is pentatonic, so that any splice is in tune, and only a fright is outside
// it.
table pitch(activity: Activity) -> F64? {
  :nap      => 261.63
  :cuddle   => 293.66
  :meal     => 329.63
  :bath     => 392.0
  :game     => 440.0
  :song     => 523.25
  :dance    => 587.33
  :fright   => 185.0
  :daydream => none
}

pub fn toggle() { @muted.set(not @is_muted) }

// While a browser holds sound back, its clock stands still, and every note that it was given would
// sound at once when it went on. So only the latest note waits, and not for long.
pub action play_note(activity: Activity) {
  restart if running

  frequency = pitch(activity) else return
  if @is_muted { return }
  if @audio is none and window.supports("AudioContext") { @audio = AudioContext() }
  context = @audio else return
  if context.state != :running {
    due = Clock.monotonic()
    await context.resume() catch _ { return }
    if Clock.monotonic() - due > longest_wait { return }
  }

  now = context.current_time

  // The note slides up to its pitch, like a tape that's coming up to speed.
  tone = OscillatorNode(context, frequency: frequency, type: :triangle)
  tone.frequency.set_value_at_time(frequency * 0.94, now)
  tone.frequency.exponential_ramp_to_value_at_time(frequency, now + 0.06)

  volume = GainNode(context)
  volume.gain.set_value_at_time(0.001, now)
  volume.gain.exponential_ramp_to_value_at_time(0.16, now + 0.015)
  volume.gain.exponential_ramp_to_value_at_time(0.001, now + 0.8)

  tone.connect(volume)
  volume.connect(context.destination)
  tone.start(now)
  tone.stop(now + 0.8)
}
