// The pet that this browser keeps.
import storage
import ./activity { Activity }
import ./life { Life }

live saved = storage.slot("cassette-pet", Life())

pub live life = @saved.value

pub fn play(offer: Activity?) { _ = @saved.change(it => it.play(offer)) }

pub fn wake() { @saved.change(it => it.wake()) }
