import test_tabs { BrowserTab, css, open_blank_tab, wait }
import ./life { Life }
import ./reading { cells, open_page, open_phone, open_with, saved_life, strip }
import ./teaching
import ./belt

with test_tabs

// A point of the cassette that's so many pixels from the axle, at an angle clockwise from the
// right.
fn from_axle(tab: BrowserTab, degrees: F64, along: F64, across: F64 = 0.0) -> (F64, F64) {
  scale = tab.bounding_box(css(".cassette")).width / 1000.0
  (x, y) = (belt.right_axle * scale, belt.axle_y * scale)
  (sin, cos) = ((degrees * pi / 180.0).sin(), (degrees * pi / 180.0).cos())
  (x + along * cos - across * sin, y + along * sin + across * cos)
}

fn aim(tab: BrowserTab, point: (F64, F64)) { tab.point_at(css(".cassette"), point.0, point.1) }

// Points at an hour on a clock face that's centered on the reel.
fn point_at_hour(tab: BrowserTab, hour: Int) {
  radius = tab.bounding_box(css(".pencil")).width / 2.0
  aim(tab, from_axle(tab, F64(hour - 3) * 30.0, 0.7 * radius))
}

fn turn_through(tab: BrowserTab, hours: [Int]) {
  point_at_hour(tab, hours[0])
  tab.pointer_down()
  for hour in hours[1..] { point_at_hour(tab, hour) }
  tab.pointer_up()
}

test "the pencil winds back counterclockwise, and on clockwise, until it's let go" {
  tab = open_with("mgfsnbcm")
  turn_through(tab, [12, 10, 8, 7])
  point_at_hour(tab, 3)
  expect cells(tab, ":has(.head)") == [3] and strip(tab) == "mgfsnbcm"
  turn_through(tab, [8, 9, 10])
  expect cells(tab, ":has(.head)") == [5]
}

test "one Undo takes back all of a spell of winding" {
  tab = open_page()
  turn_through(tab, [12, 10, 8, 7])
  tab.click("Undo")
  expect cells(tab, ":has(.head)") == [24] and tab.is_disabled("Undo")
  tab.click("Wind back")
  expect tab.is_enabled("Undo")
}

test "the loop in the cassette follows the head, which has the next moment on its right" {
  tab = open_with("mgfsn")
  turn_through(tab, [12, 11, 9])
  wait(2s)
  lamp = tab.bounding_box(css(".lamp"))
  fright = tab.bounding_box(css(".frame.is-fright svg"))
  game = tab.bounding_box(css(".frame.is-game svg"))
  expect 0.0 < fright.x - lamp.x < 30.0 and -40.0 < game.x - lamp.x < 0.0
  expect 0.0 < lamp.y - fright.y < 60.0
}

test "a finger can wind, and a touch that's interrupted lets go of the pencil" {
  tab = open_blank_tab()
  tab.add_touch_screen()
  tab.visit("/")
  land(tab, from_axle(tab, -40.0, 70.0))
  slide(tab, from_axle(tab, -130.0, 70.0))
  expect cells(tab, ":has(.head)") == [21] and tab.count(css(".held")) == 1
  tab.cancel_touch()
  expect tab.count(css(".held")) == 0
}

fn land(tab: BrowserTab, point: (F64, F64)) { tab.finger_down(css(".cassette"), point.0, point.1) }

fn slide(tab: BrowserTab, point: (F64, F64)) { tab.finger_move(css(".cassette"), point.0, point.1) }

fn top_of_page(tab: BrowserTab) -> F64 { tab.bounding_box(css("h1")).y }

test "a swipe beside the pencil scrolls and keeps Take back, and a finger on the pencil winds" {
  set_time_limit(120s)
  var life = teaching.taught()
  teaching.offer(edit life, "mm")
  tab = open_phone(life)
  teaching.press(tab, ["Sing"])
  wait(2s)
  top = top_of_page(tab)
  land(tab, from_axle(tab, 0.0, -25.0, across: 30.0))
  slide(tab, from_axle(tab, 0.0, -25.0, across: -120.0))
  tab.finger_up()
  expect cells(tab, ":has(.head)") == [33] and top_of_page(tab) < top - 100.0
  tab.tap("Take back")
  expect saved_life(tab) == life and tab.is_visible("Took back “Sing”.")

  // The head is back at 30, where the pencil points down and to the left.
  wait(2s)
  land(tab, from_axle(tab, 140.0, 29.0))
  for degrees in [110.0, 80.0, 50.0] { slide(tab, from_axle(tab, degrees, 29.0)) }
  tab.finger_up()
  expect cells(tab, ":has(.head)") == [27]
}

// The drawn pencil's angle, length and half its width, going by where its eraser is on the screen.
fn measure_pencil(tab: BrowserTab) -> (F64, F64, F64) {
  (circle, eraser) = (tab.bounding_box(css(".pencil")), tab.bounding_box(css(".pencil rect[rx]")))
  x = eraser.x + eraser.width / 2.0 - circle.x - circle.width / 2.0
  y = eraser.y + eraser.height / 2.0 - circle.y - circle.height / 2.0
  (y.atan2(x) * 180.0 / pi, x.hypot(y) * 154.0 / 141.0, x.hypot(y) * 14.0 / 141.0)
}

test "however the pencil lies, a finger within reach of it winds, and any other only scrolls" {
  set_time_limit(240s)
  (width, head) = each((320, 3), (390, 16), (768, 23), (1280, 30))
  var life = Life()
  life.edit_tape(:wind(head - 24))
  tab = open_phone(life)
  tab.resize(width, 700)
  tab.tap("Mute")  // The test would wait for each note that the browser holds back.
  top = top_of_page(tab)
  (degrees, length, half_width) = measure_pencil(tab)

  // These are so many pixels beyond its point, its eraser and each of its sides.
  for gap in [16.0, 26.0] {
    for (along, across) in [
      (-gap, 0.0),
      (length + gap, 0.0),
      (length * 0.3, half_width + gap),
      (length * 0.8, -half_width - gap),
    ] {
      (x, y) = from_axle(tab, degrees, along, across: across)
      land(tab, (x, y))
      slide(tab, (x, y - 60.0))
      is_near = gap < 20.0
      expect (top_of_page(tab) == top) == is_near
      if is_near {
        for turn in [90.0, 180.0, 270.0] { slide(tab, from_axle(tab, degrees + turn, length)) }
      }

      tab.finger_up()
      expect (saved_life(tab) != life) == is_near
      if is_near { tab.press("ctrl+z") } else { tab.scroll_by(css(".cassette"), 0.0, -1000.0) }
      wait(2s)
      expect saved_life(tab) == life and top_of_page(tab) == top
    }
  }
}

test "the mouse winds from anywhere in the circle, and not from outside it" {
  tab = open_page()
  (degrees, length, _) = measure_pencil(tab)
  (along, head) = each((-length, 27), (length + 15.0, 24))
  for turn in [0.0, 45.0, 90.0] {
    aim(tab, from_axle(tab, degrees + turn, along))
    if turn == 0.0 { tab.pointer_down() }
  }

  tab.pointer_up()
  expect cells(tab, ":has(.head)") == [head]
}
