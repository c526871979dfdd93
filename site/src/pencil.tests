import test_tabs { BrowserTab, css, open_blank_tab, wait }
import ./reading { cells, open_page, open_with, strip }

with test_tabs

// Points at an hour on a clock face that's centered on the reel.
fn point_at_hour(tab: BrowserTab, hour: Int) {
  radius = tab.bounding_box(css(".pencil")).width / 2.0
  angle = F64(hour) * pi / 6.0
  tab.point_at(
    css(".pencil"),
    radius * (1.0 + 0.7 * angle.sin()),
    radius * (1.0 - 0.7 * angle.cos()),
  )
}

fn turn_through(tab: BrowserTab, hours: [Int]) {
  point_at_hour(tab, hours[0])
  tab.pointer_down()
  for hour in hours[1..] { point_at_hour(tab, hour) }
  tab.pointer_up()
}

test "the pencil winds back counterclockwise, and on clockwise, until it's let go" {
  tab = open_with("mgfsnbcm")
  turn_through(tab, [12, 10, 8, 7])
  point_at_hour(tab, 3)
  expect cells(tab, ":has(.head)") == [3] and strip(tab) == "mgfsnbcm"
  turn_through(tab, [8, 9, 10])
  expect cells(tab, ":has(.head)") == [5]
}

test "one Undo takes back all of a spell of winding" {
  tab = open_page()
  turn_through(tab, [12, 10, 8, 7])
  tab.click("Undo")
  expect cells(tab, ":has(.head)") == [24] and tab.is_disabled("Undo")
  tab.click("Wind back")
  expect tab.is_enabled("Undo")
}

test "the loop in the cassette follows the head, which has the next moment on its right" {
  tab = open_with("mgfsn")
  turn_through(tab, [12, 11, 9])
  wait(2s)
  lamp = tab.bounding_box(css(".lamp"))
  fright = tab.bounding_box(css(".frame.is-fright svg"))
  game = tab.bounding_box(css(".frame.is-game svg"))
  expect 0.0 < fright.x - lamp.x < 30.0 and -40.0 < game.x - lamp.x < 0.0
  expect 0.0 < lamp.y - fright.y < 60.0
}

test "a finger can wind, and a touch that's interrupted lets go of the pencil" {
  tab = open_blank_tab()
  tab.add_touch_screen()
  tab.visit("/")
  radius = tab.bounding_box(css(".pencil")).width / 2.0
  tab.finger_down(css(".pencil"), radius, radius * 0.3)
  tab.finger_move(css(".pencil"), radius * 0.3, radius)
  expect cells(tab, ":has(.head)") == [21] and tab.count(css(".held")) == 1
  tab.cancel_touch()
  expect tab.count(css(".held")) == 0
}
