// The pencil in the right-hand reel. Turning it like a crank winds the tape.
import math { pi }
import ./pet

pub const degrees_per_moment = 30.0

// How many pixels a finger may miss the pencil by. Any further off, it's there to scroll.
const reach = 20.0

// These are in the picture's units, from the axle. The circle is what the pencil sweeps.
const circle_width = 320.0
const point_end = -4.0
const eraser_end = 154.0
const rod_radius = 14.0

// Close to the axle, a tiny movement would be a large turn.
const dead_zone = 0.06 * circle_width

// `angle` is where the pointer last was, and `slack` is a turn that's too small to wind a moment.
data Grip { pointer: Int, angle: F64?, slack: F64 = 0.0 }

var grip: Grip? = none

// The picture's units in a pixel.
fn scale_of(event: PointerEvent) -> F64 { circle_width / (event.width - 2.0 * reach) }

// The axle is in the middle of the element.
fn offset_of(event: PointerEvent) -> (F64, F64) {
  scale = scale_of(event)
  ((event.x - event.width / 2.0) * scale, (event.y - event.height / 2.0) * scale)
}

// Degrees clockwise round the axle.
fn angle_of(event: PointerEvent) -> F64? {
  (x, y) = offset_of(event)
  if x.hypot(y) < dead_zone { return none }
  y.atan2(x) * 180.0 / pi
}

// This takes the pencil for a rod with round ends.
fn is_within_reach(event: PointerEvent, heading: F64) -> Bool {
  (x, y) = offset_of(event)
  (cos, sin) = ((heading * pi / 180.0).cos(), (heading * pi / 180.0).sin())
  nearest = (x * cos + y * sin).clamp(point_end + rod_radius, eraser_end - rod_radius)
  (x - nearest * cos).hypot(y - nearest * sin) <= rod_radius + reach * scale_of(event)
}

// A stylus scrolls as a finger does. A mouse doesn't, so it has the whole circle.
fn take_hold(event: PointerEvent, heading: F64) {
  is_on_it = if event.touch or event.pen {
    is_within_reach(event, heading)
  } else {
    not event.target_is_self
  }

  if event.button == 0 and is_on_it { @grip = Grip { pointer: event.id, angle: angle_of(event) } }
}

fn let_go(event: PointerEvent) {
  if @grip?.pointer == event.id { @grip = none }
}

fn crank(event: PointerEvent) {
  held = @grip else return
  if event.id != held.pointer { return }
  angle = angle_of(event)
  var turned = held.slack
  if held.angle is some(from) and angle is some(to) {
    turned += (to - from + 540.0) % 360.0 - 180.0
  }

  steps = (turned / degrees_per_moment).round()
  @grip = Grip { pointer: event.id, angle, slack: turned - steps * degrees_per_moment }
  if steps != 0.0 { pet.edit_tape(:wind(steps.to_int_clamped(-12, 12))) }
}

// Keyboards and screen readers have the workbench's buttons instead.
pub view Pencil(degrees: F64) {
  live heading = degrees - 40.0

  <div
    class="reach"
    class.held={@grip is not none}
    style.padding="{reach}px"
    aria-hidden="true"
    on.pointerdown={take_hold(event, @heading)}
    on.pointermove={crank(event)}
    on.pointerup={let_go(event)}
    on.pointercancel={let_go(event)}
    on.touchmove={if @grip is not none { event.prevent_default() }}
  >
    <div class="pencil">
      <svg viewBox="-160 -160 320 320">
        <g transform="rotate({@heading})">
          <path fill="#f3d3a1" d="M -4 0 l 36 -14 v 28 Z"/>
          <path fill="#2b2029" d="M -4 0 l 13 -5 v 10 Z"/>
          <rect fill="#f9c22e" x="32" y="-14" width="88" height="28"/>
          <path class="facet" d="M 35 -5 h 82 M 35 5 h 82"/>
          <rect fill="#f58fa6" x="128" y="-14" width="26" height="28" rx="8"/>
          <rect fill="#cfd8d8" x="120" y="-14" width="15" height="28"/>
        </g>
      </svg>
    </div>
  </div>
}
