// The pet itself. It's drawn with its feet at the origin, and creature.css makes it move.
import ./activity { Activity }
import ./hats { Hat }
import ./props

type Eyes = open | happy | shut | wide | upward
type Mouth = smile | grin | round | wobbly

pub type Pose = idle | pondering | doing(Activity)

table face(pose: Pose) -> (Eyes, Mouth) {
  :idle             => (:open, :smile)
  :pondering        => (:upward, :smile)
  :doing(:meal)     => (:happy, :round)
  :doing(:game)     => (:upward, :grin)
  :doing(:dance)    => (:happy, :grin)
  :doing(:song)     => (:shut, :round)
  :doing(:bath)     => (:happy, :smile)
  :doing(:nap)      => (:shut, :smile)
  :doing(:cuddle)   => (:happy, :smile)
  :doing(:fright)   => (:wide, :wobbly)
  :doing(:daydream) => (:upward, :round)
}

pub view Creature(pose: Pose, hat: Activity?) {
  live activity: Activity? = if pose is :doing(it) { it } else { none }

  <g class="creature" data-doing={@activity?.name} transform="translate(500 480)">
    if @activity is some(doing) { <props.Behind activity={doing}/> }
    <g class="figure">
      <Body/>
      <Face eyes={face(pose).0} mouth={face(pose).1}/>
      if hat is some(favorite) { <Hat activity={favorite}/> }
    </g>
    if @activity is some(doing) { <props.InFront activity={doing}/> }
  </g>
}

view Body() {
  // Its tail is a loose end of tape.
  <path
    class="tail"
    d="M -70 -24 c -34 10 -62 -4 -54 -26 c 6 -16 28 -8 18 8 c -8 12 -30 4 -36 -30"
  />
  <path class="fur ear left" d="M -66 -112 q -24 -52 -2 -72 q 34 8 46 42 Z"/>
  <path class="fur ear right" d="M 66 -112 q 24 -52 2 -72 q -34 8 -46 42 Z"/>
  <path class="pink ear left" d="M -58 -130 q -12 -26 -5 -40 q 18 8 26 28 Z"/>
  <path class="pink ear right" d="M 58 -130 q 12 -26 5 -40 q -18 8 -26 28 Z"/>
  <path class="fur arm left" d="M -72 -72 q -34 6 -32 26 q 6 14 34 0"/>
  <path class="fur arm right" d="M 72 -72 q 34 6 32 26 q -6 14 -34 0"/>
  <path
    class="fur"
    d="M 0 -152 c 56 0 84 42 84 92 c 0 42 -34 56 -84 56 s -84 -14 -84 -56 c 0 -50 28 -92 84 -92 Z"
  />
  <ellipse class="belly" cy="-28" rx="42" ry="20"/>
  <ellipse class="fur" cx="-38" cy="-5" rx="22" ry="11"/>
  <ellipse class="fur" cx="38" cy="-5" rx="22" ry="11"/>
}

view Face(eyes: Eyes, mouth: Mouth) {
  for side in [-1, 1] {
    <ellipse class="pink" cx={side * 54} cy="-68" rx="13" ry="8"/>
    <g transform="translate({side * 32} -90)"><Eye shape={eyes}/></g>
  }
  match mouth {
    :smile => <path class="line" d="M -14 -74 q 7 10 14 0 q 7 10 14 0"/>
    :grin => <path class="maw" d="M -15 -75 h 30 q -2 22 -15 22 t -15 -22 Z"/>
    :round => <ellipse class="maw munch" cy="-67" rx="8" ry="10"/>
    :wobbly => <path class="line" d="M -20 -60 l 8 -7 l 8 7 l 8 -7 l 8 7 l 8 -7"/>
  }
}

view Eye(shape: Eyes) {
  match shape {
    :open | :upward => <g class="blink" class.upward={shape == :upward}>
      <ellipse class="pupil" rx="10" ry="13"/>
      <circle fill="white" cx="3" cy="-5" r="4"/>
    </g>
    :happy => <path class="line" d="M -11 5 q 11 -18 22 0"/>
    :shut => <path class="line" d="M -11 0 q 11 13 22 0"/>
    :wide => <g>
      <circle class="fur" r="18"/>
      <circle class="pupil" r="4.5"/>
    </g>
  }
}
