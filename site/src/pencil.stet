// The pencil in the right-hand reel. Turning it like a crank winds the tape.
import math { pi }
import ./pet

pub const degrees_per_moment = 30.0

// Close to the axle, a tiny movement would be a large turn.
const dead_zone = 0.06

// `angle` is where the pointer last was, and `slack` is a turn that's too small to wind a moment.
data Grip { pointer: Int, angle: F64?, slack: F64 = 0.0 }

var grip: Grip? = none

// Degrees clockwise round the axle, which is in the middle of the element.
fn angle_of(event: PointerEvent) -> F64? {
  (x, y) = (event.x / event.width - 0.5, event.y / event.height - 0.5)
  if x.hypot(y) < dead_zone { return none }
  y.atan2(x) * 180.0 / pi
}

fn take_hold(event: PointerEvent) {
  if event.button == 0 { @grip = Grip { pointer: event.id, angle: angle_of(event) } }
}

fn crank(event: PointerEvent) {
  held = @grip else return
  if event.id != held.pointer { return }
  angle = angle_of(event)
  var turned = held.slack
  if held.angle is some(from) and angle is some(to) {
    turned += (to - from + 540.0) % 360.0 - 180.0
  }

  steps = (turned / degrees_per_moment).round()
  @grip = Grip { pointer: event.id, angle, slack: turned - steps * degrees_per_moment }
  if steps != 0.0 { pet.edit_tape(:wind(steps.to_int_clamped(-12, 12))) }
}

// Keyboards and screen readers have the workbench's buttons instead.
pub view Pencil(degrees: F64) {
  <div
    class="pencil"
    class.held={@grip is not none}
    aria-hidden="true"
    on.pointerdown={take_hold(event)}
    on.pointermove={crank(event)}
    on.pointerup={@grip = none}
    on.pointercancel={@grip = none}
  >
    <svg viewBox="-160 -160 320 320">
      <g transform="rotate({degrees - 40.0})">
        <path fill="#f3d3a1" d="M -4 0 l 36 -14 v 28 Z"/>
        <path fill="#2b2029" d="M -4 0 l 13 -5 v 10 Z"/>
        <rect fill="#f9c22e" x="32" y="-14" width="88" height="28"/>
        <path class="facet" d="M 35 -5 h 82 M 35 5 h 82"/>
        <rect fill="#f58fa6" x="128" y="-14" width="26" height="28" rx="8"/>
        <rect fill="#cfd8d8" x="120" y="-14" width="15" height="28"/>
      </g>
    </svg>
  </div>
}
