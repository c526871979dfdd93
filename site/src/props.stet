// The things that appear round the pet for each activity. The origin is at its feet.
import ./activity { Activity }

const note = "M 0 0 a 9 7 0 1 1 -1 -4 v -30 q 12 3 16 16 q -6 -7 -15 -7 Z"
const heart = "M 0 14 c -30 -18 -14 -38 0 -22 c 14 -16 30 4 0 22 Z"
const sparkle = "M 0 -16 q 2 14 16 16 q -14 2 -16 16 q -2 -14 -16 -16 q 14 -2 16 -16 Z"
const snore = "M -9 -10 h 18 l -18 20 h 18"
const bubble = "M -12 0 a 12 12 0 1 0 24 0 a 12 12 0 1 0 -24 0"
const cloud = "M -18 10 a 10 10 0 0 1 0 -20 a 14 14 0 0 1 27 -2 a 11 11 0 0 1 8 22 Z"

pub view Behind(activity: Activity) {
  match activity {
    :dance => <MirrorBall/>
    :nap => <rect class="solid" fill="#fff3b8" x="-112" y="-104" width="224" height="100" rx="34"/>
    :fright => <g class="flash">
      <path
        class="solid"
        fill="#f7dc55"
        d="M -128 -262 l -38 72 h 26 l -16 58 l 56 -78 h -28 l 30 -52 Z"
      />
      <path
        class="solid"
        fill="#f7dc55"
        d="M 128 -262 l 38 72 h -26 l 16 58 l -56 -78 h 28 l -30 -52 Z"
      />
    </g>
    else => {}
  }
}

pub view InFront(activity: Activity) {
  <g class="is-{activity.name}">
    match activity {
      :meal => <Bowl/>
      :game => <Ball/>
      :dance => <Drifting shape={sparkle}/>
      :song => <Microphone/>
      :bath => <Tub/>
      :nap => <Blanket/>
      :cuddle => <Teddy/>
      :fright => <path class="solid" fill="#5fd0ec" d="M 70 -136 q 22 30 0 32 q -22 -2 0 -32 Z"/>
      :daydream => <Drifting shape={cloud}/>
    }
  </g>
}

// Copies of a small shape that float up on both sides of the pet.
view Drifting(shape: Str, is_hollow: Bool = false) {
  for i, spot in [(112, -150), (-118, -170), (140, -205), (-92, -225)] key i {
    <g transform="translate({spot.0} {spot.1})">
      <path
        class="solid drifting"
        class.hollow={is_hollow}
        d={shape}
        style.animation-delay="{i * -400}ms"
      />
    </g>
  }
}

view Bowl() {
  for i, x in [-30, 28, 0] key i {
    <g transform="translate({x} {-30 - i * 3})">
      <circle class="solid" fill="#e0aa6b" r="20"/>
      <path class="crumbs" d="M -7 -8 h 1 M 6 -11 h 1 M 3 -1 h 1"/>
    </g>
  }
  <path class="solid tinted" d="M -62 -28 h 124 q 0 40 -34 40 h -56 q -34 0 -34 -40 Z"/>
}

view Ball() {
  <g transform="translate(0 -190)">
    <g class="bouncing">
      <circle class="solid tinted" r="26"/>
      <path class="solid" fill="none" d="M -19 -17 q 16 17 0 34 M 19 -17 q -16 17 0 34"/>
    </g>
  </g>
}

view MirrorBall() {
  <g class="beams">
    <path fill="#c98df5" d="M 0 -250 l -230 280 h 110 Z"/>
    <path fill="#5fd0ec" d="M 0 -250 l 230 280 h -110 Z"/>
    <path fill="#fba6c6" d="M 0 -250 l -50 280 h 100 Z"/>
  </g>
  <circle class="solid" fill="#dfe8f5" cy="-254" r="25"/>
  <path class="facets" d="M -23 -262 h 46 M -23 -246 h 46 M -8 -278 v 48 M 8 -278 v 48"/>
}

view Microphone() {
  <path class="solid" fill="none" d="M 52 -44 l 26 18 v 34 m -20 0 h 40"/>
  <circle class="solid" fill="#b9c7c6" cx="42" cy="-52" r="15"/>
  <Drifting shape={note}/>
}

view Tub() {
  for i, x in [-100, 98, -70, 70, -38, 36, 0] key i {
    <circle class="solid" fill="white" cx={x} cy={-50 + i * 2} r={22 - i}/>
  }
  <path class="solid" fill="none" d="M -74 0 l -8 16 M 74 0 l 8 16"/>
  <path class="solid tinted" d="M -122 -40 h 244 q -6 48 -56 48 h -132 q -50 0 -56 -48 Z"/>
  <rect class="solid" fill="#e9fbff" x="-132" y="-46" width="264" height="14" rx="7"/>
  <Drifting shape={bubble}/>
}

view Blanket() {
  <path class="solid tinted" d="M -116 12 q -8 -62 34 -66 q 82 14 164 0 q 42 4 34 66 Z"/>
  <path class="stitches" d="M -96 -28 q 96 16 192 0"/>
  <Drifting shape={snore} is_hollow={true}/>
}

view Teddy() {
  <g fill="#c98a5b">
    <ellipse class="solid" cy="-8" rx="26" ry="20"/>
    <circle class="solid" cx="-19" cy="-52" r="9"/>
    <circle class="solid" cx="19" cy="-52" r="9"/>
    <ellipse class="solid" cy="-36" rx="24" ry="20"/>
  </g>
  <path class="crumbs" d="M -10 -40 h 1 M 9 -40 h 1 M -2 -31 h 4"/>
  <path
    class="solid"
    fill="white"
    d="M -66 -38 q 48 2 48 22 q -10 16 -48 -2 M 66 -38 q -48 2 -48 22 q 10 16 48 -2"
  />
  <Drifting shape={heart}/>
}
