// Acts out a turn, or plays the tape. A turn has been saved before it gets here, so nothing is lost
// if the acting is cut short.
import ./life { Beat }
import ./news
import ./pet
import ./sound
import ./tape { Position }
import ./temperament { temperament_of }
import ./turn { moments_per_turn }

const thinking_time = 1s
const acting_time = 1.8s
const note_time = 350ms

pub type Scene = resting | thinking(Beat) | acting(Beat) | replaying(Position)

pub var scene = Scene.resting

// The life as far as it has been acted out, which is what the page draws.
pub live shown = match @scene {
  :resting | :replaying(_) => pet.life
  :thinking(beat) => beat.before
  :acting(beat) => beat.after
}

pub live temperament = temperament_of(@shown.tape)

pub action act_out(beats: List<Beat>) {
  restart if running

  for i, beat in beats {
    if beat.entry.cause == :itself {
      @scene = :thinking(beat)
      await sleep(thinking_time)
    }

    @scene = :acting(beat)
    sound.play_note(beat.entry.activity)
    await sleep(acting_time)
    if i == moments_per_turn - 1 { news.present_prize() }
  }

  news.tell_all()
  @scene = :resting
}

// Plays the whole loop once, starting at the head, and records nothing.
pub action replay() {
  restart if running

  act_out.stop()
  news.tell_all()
  for step in 0..tape.length {
    position = tape.along(pet.life.tape.head, step)
    @scene = :replaying(position)
    sound.play_note(pet.life.tape.moments[position].activity)
    await sleep(note_time)
  }

  @scene = :resting
}

// Cuts short a turn that still stands, so its news is told at once.
pub fn skip() {
  stop()
  news.tell_all()
}

// Cuts short a turn that no longer stands, so its news is never told.
pub fn call_off() {
  stop()
  news.discard()
}

fn stop() {
  replay.stop()
  act_out.stop()
  @scene = :resting
}
