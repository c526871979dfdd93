// The ribbons that the pet has won.
import ./activity { all_deeds }
import ./card { Metal }
import ./news
import ./pet
import ./words

// A new ribbon isn't shown until the pet has performed.
live shown = news.prize?.earlier else pet.life.card.ribbons

pub view Ribbons() {
  live best_first = @shown.sorted_by(ribbon => -ribbon.metal.count)

  <div class="ribbons">
    <h3>"Ribbons"</h3>
    if @best_first.is_empty() {
      <p class="muted">
        "None yet. Keep a trick for {Metal.bronze.count} turns without offering its cue, and then offer it."
      </p>
    } else {
      <ul aria-label="Ribbons">
        for ribbon in @best_first key words.title(ribbon.trick) {
          <li>
            <Rosette metal={ribbon.metal}/>
            <span><strong>{ribbon.metal.title}</strong>" for {words.title(ribbon.trick)}"</span>
          </li>
        }
      </ul>
    }
  </div>
}

// This is pinned to the cassette's label.
pub view BestRibbon() {
  if @shown.max_by(ribbon => ribbon.metal.count)?.metal is some(metal) {
    <div class="pinned" key={metal} role="img" aria-label="Best ribbon: {metal.name}">
      <Rosette metal={metal}/>
    </div>
  }
}

// This is drawn over the cassette. A toast says the same to a screen reader.
pub view Ceremony() {
  if news.presented is some(ribbon) {
    <div class="ceremony" aria-hidden="true">
      for i in 0..32 {
        <span
          class="confetti is-{all_deeds[i % all_deeds.size].name}"
          style.left="{i * 37 % 96 + 2}%"
          style.top="{i * 23 % 70 + 4}%"
          style.rotate="{i * 50}deg"
          style.animation-delay="{i * 7 % 10 * 60}ms"
        ></span>
      }
      <div class="award"><Rosette metal={ribbon.metal}/></div>
      <p class="banner"><strong>"{ribbon.metal.title}!"</strong>" {words.title(ribbon.trick)}"</p>
    </div>
  }
}

// The count that wins it is printed in the middle, so the metals differ by more than their color.
view Rosette(metal: Metal) {
  <svg class="rosette {metal.name}" viewBox="-50 -50 100 150" aria-hidden="true">
    <path class="tail" d="M -26 20 l -14 68 l 20 -9 l 13 17 l 11 -70 Z"/>
    <path class="tail" d="M 26 20 l 14 68 l -20 -9 l -13 17 l -11 -70 Z"/>
    for pleat in 0..12 {
      <circle class="pleat" cy="-35" r="12" transform="rotate({pleat * 30})"/>
    }
    <circle class="disc" r="32"/>
    <text y="12">"{metal.count}"</text>
  </svg>
}
