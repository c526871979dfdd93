// The shape of the loop in the cassette's picture. It runs round two reels, and past the head at
// the bottom. Places on it are counted in moments from the head, with the future to its right.
import math { pi }
import ./tape

pub const middle = 500.0
pub const axle_y = 352.0
pub const left_axle = 252.0
pub const right_axle = 748.0
const radius = 182.0

const straight = right_axle - left_axle
const bend = pi * radius
const whole_way = 2.0 * (straight + bend)

pub const moments = F64(tape.length)

pub const outline =
  "M {middle} {axle_y + radius} H {right_axle} a {radius} {radius} 0 0 0 0 {-2.0 * radius}"
    + " H {left_axle} a {radius} {radius} 0 0 0 0 {2.0 * radius} Z"

// The same place, as a number from 0 up to the length of the tape.
pub fn wrapped(place: F64) -> F64 { place - (place / moments).floor() * moments }

// How far it is from one place to another by the shorter way round, which may be backward.
pub fn shortest_way(from: F64, to: F64) -> F64 {
  wrapped(to - from + moments / 2.0) - moments / 2.0
}

pub fn point_at(place: F64) -> (F64, F64) {
  // This is measured from the left end of the bottom straight.
  var way = (wrapped(place) / moments * whole_way + straight / 2.0) % whole_way
  if way < straight { return (left_axle + way, axle_y + radius) }
  way -= straight
  if way < bend { return round_reel(right_axle, way / radius) }
  way -= bend
  if way < straight { return (right_axle - way, axle_y - radius) }
  round_reel(left_axle, pi + (way - straight) / radius)
}

// The angle starts at the bottom of the reel, and goes counterclockwise.
fn round_reel(axle: F64, angle: F64) -> (F64, F64) {
  (axle + radius * angle.sin(), axle_y + radius * angle.cos())
}
