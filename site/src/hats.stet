// What the pet wears for each temperament. The origin is at the top of its head.
import ./activity { Activity }

pub view Hat(activity: Activity) {
  <g
    data-hat={activity.name}
    transform="translate(0 -146)"
    stroke="#2b2029"
    stroke-width="4"
    stroke-linejoin="round"
    stroke-linecap="round"
  >
    match activity {
      :meal => <ChefsHat/>
      :game => <Cap/>
      :dance => <PartyHat/>
      :song => <Headphones/>
      :bath => <Duck/>
      :nap => <Nightcap/>
      :cuddle => <Bow/>
      :fright => <Saucepan/>
      :daydream => {}
    }
  </g>
}

view ChefsHat() {
  <path
    fill="white"
    d="M -28 -10 v -14 a 20 20 0 1 1 8 -36 a 22 22 0 0 1 40 0 a 20 20 0 1 1 8 36 v 14 Z"
  />
  <rect fill="#f7a046" x="-30" y="-12" width="60" height="16" rx="4"/>
}

view Cap() {
  <path fill="#79cd6e" d="M -42 12 q 0 -44 42 -44 t 42 44 Z"/>
  <path fill="#4da648" d="M 6 12 q 40 -18 74 4 q -36 10 -74 -4 Z"/>
}

view PartyHat() {
  <path fill="#c98df5" d="M -28 2 l 28 -66 l 28 66 q -28 12 -56 0 Z"/>
  <path fill="none" stroke="white" d="M -17 -14 l 27 -12 M -4 0 l 21 -9"/>
  <circle fill="#f7dc55" cy="-66" r="9"/>
}

view Headphones() {
  <path fill="none" stroke-width="10" d="M -80 50 q 4 -62 80 -62 t 80 62"/>
  <rect fill="#f7dc55" x="-96" y="36" width="26" height="46" rx="12"/>
  <rect fill="#f7dc55" x="70" y="36" width="26" height="46" rx="12"/>
}

view Duck() {
  <path fill="#f08a3c" d="M 26 -42 l 16 6 l -16 7 Z"/>
  <path
    fill="#f7dc55"
    d="M -32 -30 q 14 10 32 4 a 16 16 0 1 1 22 3 q 12 24 -20 24 q -32 0 -34 -31 Z"
  />
  <path d="M 17 -41 h 1"/>
}

view Nightcap() {
  <path fill="#8798f5" d="M -40 4 q 8 -62 60 -54 q 40 8 56 50 q -22 -22 -42 -20 l 6 24 Z"/>
  <rect fill="white" x="-46" y="-2" width="92" height="16" rx="8"/>
  <circle fill="white" cx="78" cy="4" r="11"/>
}

view Bow() {
  <path fill="#fb86b2" d="M 0 -6 q -40 -40 -40 0 t 40 0 q 40 -40 40 0 t -40 0 Z"/>
  <circle fill="#fb86b2" cy="-6" r="10"/>
}

view Saucepan() {
  <g transform="rotate(-8)">
    <rect fill="#f2645a" x="46" y="-2" width="64" height="13" rx="6"/>
    <path fill="#b9c7c6" d="M -50 16 v -36 q 0 -12 12 -12 h 76 q 12 0 12 12 v 36 Z"/>
    <rect fill="#dfe8e7" x="-57" y="12" width="114" height="9" rx="4"/>
  </g>
}
