// The picture of the cassette, with the loop of tape running round the pet's room.
import ./album { Sticker }
import ./belt
import ./pencil { Pencil, degrees_per_moment }
import ./pet
import ./ribbons { BestRibbon, Ceremony }
import ./room { Room }
import ./stage
import ./tape { Memory }
import ./words

live head = if stage.scene is :replaying(position) {
  tape.along(position, 1)
} else {
  stage.shown.tape.head
}

// Where the head is drawn. It glides after the real one, so that the tape is seen to move.
var travel = F64(@head)

task follow_head {
  restart on @head

  target = F64(@head)
  var last_frame = await Window.next_frame()
  while belt.shortest_way(@travel, target).abs() > 0.01
      and not Window.matches_media("(prefers-reduced-motion: reduce)") {
    now = await Window.next_frame()
    @travel += belt.shortest_way(@travel, target) * min((now - last_frame) / 110.0, 1.0)
    last_frame = now
  }

  @travel = target
}

pub view Cassette() {
  <div class="cassette">
    <svg viewBox="0 0 1000 660" role="img" aria-label="The cassette">
      <Shell/>
      <Room/>
      <Reel x={belt.left_axle}/>
      <Reel x={belt.right_axle}/>
      <path class="track" d={belt.outline}/>
      for i, memory in stage.shown.tape.moments key i {
        <Frame memory={memory} place={F64(i) - @travel}/>
      }
      <Head/>
    </svg>
    <div class="stickers">
      for habit in stage.shown.stickers { <Sticker habit={habit} class="stuck"/> }
    </div>
    <BestRibbon/>
    <Pencil degrees={@travel * degrees_per_moment}/>
    <input
      class="name"
      aria-label="Name"
      placeholder="Name your pet"
      maxlength="14"
      autocomplete="off"
      spellcheck="false"
      value={pet.life.name}
      on.input={pet.rename(value)}
    />
    <Ceremony/>
  </div>
}

view Shell() {
  <rect class="shell-edge" y="8" width="1000" height="652" rx="38"/>
  <rect class="plastic" width="1000" height="650" rx="38"/>
  <path class="ridge" d="M 190 650 l 34 -68 h 552 l 34 68 Z"/>
  for x in [300, 380, 620, 700] {
    <circle class="hole" cx={x} cy="620" r={if 350 < x < 650 { 9 } else { 14 }}/>
  }
  for i, corner in [(30, 30), (970, 30), (30, 620), (970, 620)] key i {
    <g class="screw" transform="translate({corner.0} {corner.1}) rotate({corner.0 + corner.1})">
      <circle r="12"/>
      <path d="M -7 0 h 14 M 0 -7 v 14"/>
    </g>
  }
  <rect class="paper" x="62" y="22" width="876" height="106" rx="12"/>
  <path class="stripe" stroke="#f6c445" d="M 62 106 h 876"/>
  <path class="stripe" stroke="#f08a3c" d="M 62 112 h 876"/>
  <path class="stripe" stroke="#dc4b4b" d="M 62 118 h 876"/>
  <rect class="side-box" x="80" y="37" width="52" height="52" rx="8"/>
  <text class="side-letter" x="106" y="77">"A"</text>
  <text class="print" x="56" y="584">"C-36"</text>
  <text class="print" x="944" y="584" text-anchor="end">"↺ WIND"</text>
}

view Reel(x: F64) {
  <g transform="translate({x} {belt.axle_y}) rotate({@travel * degrees_per_moment})">
    <circle class="spool" r="72"/>
    <circle class="hub" r="50"/>
    <circle class="hole" r="32"/>
    for tooth in 0..6 {
      <rect
        class="tooth"
        x="-5"
        y="-34"
        width="10"
        height="15"
        rx="2"
        transform="rotate({tooth * 60})"
      />
    }
  </g>
}

// One moment of tape, which is drawn as a single dash of a line that goes round the whole loop.
view Frame(memory: Memory, place: F64) {
  live center = belt.point_at(place + 0.5)

  <g class="frame is-{memory.activity.name}" class.protected={memory.is_protected}>
    if memory.is_protected {
      <path
        class="guard"
        d={belt.outline}
        pathLength={belt.moments}
        stroke-dashoffset={-belt.wrapped(place)}
      />
    }
    <path
      class="color"
      d={belt.outline}
      pathLength={belt.moments}
      stroke-dashoffset={-belt.wrapped(place + 0.03)}
    />
    <g transform="translate({@center.0 - 15.0} {@center.1 - 15.0}) scale(1.25)">
      <words.Symbol activity={memory.activity}/>
    </g>
  </g>
}

view Head() {
  <path class="metal" d="M 452 646 v -52 q 0 -22 22 -24 l 26 -16 l 26 16 q 22 2 22 24 v 52 Z"/>
  <circle
    class="lamp"
    class.lit={stage.scene is :acting(beat) and beat.place is not none}
    cx="500"
    cy="594"
    r="10"
  />
  <text class="head-label" x="500" y="633">"REC"</text>
}
