// The pet's room, inside the loop of tape.
import ./activity { Activity }
import ./belt
import ./creature { Creature, Pose }
import ./pet
import ./stage
import ./words

pub live is_dark = stage.scene is :resting | :replaying(_) and pet.life.is_night()

live pose: Pose = match stage.scene {
  :resting => if @is_dark { :doing(:nap) } else { :idle }
  :replaying(position) => :doing(pet.life.tape.moments[position].activity)
  :thinking(_) => :pondering
  :acting(beat) => :doing(beat.entry.activity)
}

pub view Room() {
  live is_stormy = stage.scene is :acting(beat) and beat.entry.cause == :thunder

  <defs>
    <clipPath id="room"><path d={belt.outline}/></clipPath>
    <pattern id="wallpaper" width="44" height="44" patternUnits="userSpaceOnUse">
      <circle class="dot" cx="11" cy="11" r="3"/>
      <circle class="dot" cx="33" cy="33" r="3"/>
    </pattern>
  </defs>
  <g clip-path="url(#room)" class.unlit={@is_dark or @is_stormy}>
    <path class="wall" d={belt.outline}/>
    <path fill="url(#wallpaper)" d={belt.outline}/>
    <rect class="floor" y="450" width="1000" height="100"/>
    <ellipse class="rug" cx="500" cy="480" rx="170" ry="22"/>
    <Creature pose={@pose} hat={stage.temperament?.activity}/>
    if stage.scene is :thinking(beat) { <Thought activity={beat.entry.activity}/> }
  </g>
}

view Thought(activity: Activity) {
  <g class="thought is-{activity.name}" transform="translate(360 254)">
    <circle cx="52" cy="58" r="6"/>
    <circle cx="37" cy="42" r="9"/>
    <circle r="40"/>
    <g transform="translate(-24 -24) scale(2)"><words.Symbol activity={activity}/></g>
  </g>
}
