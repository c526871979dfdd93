// The ribbons that the pet has won.
import ./card { Metal }
import ./pet
import ./words

pub view Ribbons() {
  live best_first = pet.life.card.ribbons.sorted_by(ribbon => -ribbon.metal.count)

  <div class="ribbons">
    <h3>"Ribbons"</h3>
    if @best_first.is_empty() {
      <p class="muted">
        "None yet. Keep a trick for {Metal.bronze.count} turns without offering its cue, and then offer it."
      </p>
    } else {
      <ul aria-label="Ribbons">
        for ribbon in @best_first key words.title(ribbon.trick) {
          <li>
            <Rosette metal={ribbon.metal}/>
            <span><strong>{ribbon.metal.title}</strong>" for {words.title(ribbon.trick)}"</span>
          </li>
        }
      </ul>
    }
  </div>
}

// This is pinned to the cassette's label.
pub view BestRibbon() {
  if pet.life.card.ribbons.max_by(ribbon => ribbon.metal.count)?.metal is some(metal) {
    <div class="pinned" key={metal} role="img" aria-label="Best ribbon: {metal.name}">
      <Rosette metal={metal}/>
    </div>
  }
}

// The count that wins it is printed in the middle, so the metals differ by more than their color.
view Rosette(metal: Metal) {
  <svg class="rosette {metal.name}" viewBox="-50 -50 100 150" aria-hidden="true">
    <path class="tail" d="M -26 20 l -14 68 l 20 -9 l 13 17 l 11 -70 Z"/>
    <path class="tail" d="M 26 20 l 14 68 l -20 -9 l -13 17 l -11 -70 Z"/>
    for pleat in 0..12 {
      <circle class="pleat" cy="-35" r="12" transform="rotate({pleat * 30})"/>
    }
    <circle class="disc" r="32"/>
    <text y="12">"{metal.count}"</text>
  </svg>
}
