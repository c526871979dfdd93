// The button that takes back the last press of an offer, and a line that says what it did.
import icons { Icon }
import ./chance
import ./life { Press }
import ./pet
import ./words

// This goes above the offers, since on a phone the news of a forgotten trick covers what's below.
pub view TakeBack() {
  <div class="take-back">
    // With `disabled`, it would lose the focus as it's pressed.
    <button aria-disabled={chance.last_press is none} on.click={pet.take_back()}>
      <Icon name={icons.rotate_ccw}/>"Take back"
    </button>
    <p role="status">
      if chance.taken_back is some(press) { {report(press)} }
    </p>
  </div>
}

fn report(press: Press) -> Text {
  has_ribbon = pet.life.card.ribbons != press.before.card.ribbons
  has_sticker = pet.life.stickers != press.before.stickers
  "Took back “{words.offer(press.offer)}”.{what_stays(has_ribbon, has_sticker)}"
}

table what_stays(has_ribbon: Bool, has_sticker: Bool) -> Str {
  false | false => ""
  true  | false => " New ribbons stay."
  false | true  => " New stickers stay."
  true  | true  => " New ribbons and stickers stay."
}
