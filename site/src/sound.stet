// Each activity has a note, so a tape is also a tune.
import browser
import storage
import ./activity { Activity }

live muted = storage.slot("cassette-pet-muted", false)

pub live is_muted = @muted.value

// A browser allows sound only after a click or a key press, so this is made for the first note.
var audio: AudioContext? = none

// In hertz. The scale is pentatonic, so that any splice is in tune, and only a fright is outside
// it.
table pitch(activity: Activity) -> F64? {
  :nap      => 261.63
  :cuddle   => 293.66
  :meal     => 329.63
  :bath     => 392.0
  :game     => 440.0
  :song     => 523.25
  :dance    => 587.33
  :fright   => 185.0
  :daydream => none
}

pub fn toggle() { @muted.set(not @is_muted) }

pub fn play_note(activity: Activity) {
  frequency = pitch(activity) else return
  if @is_muted { return }
  if @audio is none and window.supports("AudioContext") { @audio = AudioContext() }
  context = @audio else return
  now = context.current_time

  // The note slides up to its pitch, like a tape that's coming up to speed.
  tone = OscillatorNode(context, frequency: frequency, type: :triangle)
  tone.frequency.set_value_at_time(frequency * 0.94, now)
  tone.frequency.exponential_ramp_to_value_at_time(frequency, now + 0.06)

  volume = GainNode(context)
  volume.gain.set_value_at_time(0.001, now)
  volume.gain.exponential_ramp_to_value_at_time(0.16, now + 0.015)
  volume.gain.exponential_ramp_to_value_at_time(0.001, now + 0.8)

  tone.connect(volume)
  volume.connect(context.destination)
  tone.start(now)
  tone.stop(now + 0.8)
}
