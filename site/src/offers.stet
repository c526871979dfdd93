// The buttons that start a turn.
import ./activity { Activity }
import ./pet
import ./words

pub view Offers() {
  <div class="offers" role="group" aria-label="Things to do">
    for activity in Activity.all if activity != :daydream {
      <Offer offer={activity}/>
    }
    <Offer offer={none}/>
  </div>
}

view Offer(offer: Activity?) {
  live look = offer else :daydream

  <button
    class="offer plain is-{@look.name}"
    disabled={pet.life.is_night()}
    on.click={pet.play(offer)}
  >
    <span class="verb"><words.Symbol activity={@look}/>{words.offer(@look)}</span>
  </button>
}
