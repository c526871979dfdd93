import test_tabs { BrowserTab, css, wait }
import ./reading { cells, chips, moment, open_phone_with, open_with, strip }

with test_tabs

test "splicing a bath after a dance makes a habit of it" {
  tab = open_with("dsmgbnc")
  expect chips(tab, "#habit-dance") == "song meal" and tab.count(css("#habit-dance .odd")) == 0
  tab.click(moment(4))
  tab.click("Splice")
  tab.click(moment(0))
  expect strip(tab) == "dbsmgnc" and cells(tab, ":has(.join)") == [0, 1, 4, 6]
  expect chips(tab, "#habit-dance") == "bath song" and tab.count(css("#habit-dance .odd")) == 2
  tab.click("Dance")
  wait(3s)
  expect tab.is_visible("Miso takes a bath. It's an odd habit, from a join in the tape.")
}

test "a spliced stretch stays selected, so it can be protected, and both can be undone" {
  tab = open_with("dsmgbnc")
  tab.click(moment(0))
  tab.click(moment(1))
  tab.click("Splice")
  tab.click(moment(4))
  tab.click("Protect")
  expect strip(tab) == "mgbDSnc"
  tab.click("Undo")
  tab.click("Undo")
  expect strip(tab) == "dsmgbnc"
}

test "a cut that's put back, or left unfinished, loses nothing" {
  tab = open_with("dsmgbnc")
  tab.click(moment(2))
  tab.click("Splice")
  tab.click(moment(1))
  expect tab.is_disabled("Undo") and cells(tab, ".cut").is_empty()
  tab.click("Splice")
  expect cells(tab, ".cut") == [2]
  tab.click("Dance")
  tab.click(moment(5))
  expect strip(tab) == "dsmgbncdsm" and cells(tab, ".cut").is_empty()
}

fn carry(tab: BrowserTab, from: Int, to: Int, x: F64) {
  tab.point_at(moment(from), 12.0, 20.0)
  tab.pointer_down()
  tab.point_at(moment(from), 22.0, 30.0)
  tab.point_at(moment(to), x, 20.0)
}

test "a moment is dropped on the nearer side of the one under the pointer" {
  tab = open_with("dsmgbnc")
  carry(tab, 4, 1, 3.0)
  expect cells(tab, ".aimed-after") == [0]
  tab.pointer_up()
  expect strip(tab) == "dbsmgnc" and cells(tab, ":has([aria-pressed=true])") == [1]
  carry(tab, 0, 4, 26.0)
  tab.pointer_up()
  expect strip(tab) == "bsmgdnc"
}

test "dragging any part of a selected stretch takes all of it" {
  tab = open_with("dsmgbnc")
  tab.click(moment(3))
  tab.click(moment(5))
  carry(tab, 4, 0, 3.0)
  expect chips(tab, ".carried") == "game bath nap"
  tab.pointer_up()
  expect strip(tab) == "gbndsmc"
}

test "a drag that ends off the tape, or with Escape, changes nothing" {
  tab = open_with("dsmgbnc")
  carry(tab, 4, 1, 3.0)
  tab.point_at(css("h1"), 5.0, 5.0)
  tab.pointer_up()
  carry(tab, 4, 1, 3.0)
  tab.press("escape")
  tab.pointer_up()
  expect strip(tab) == "dsmgbnc" and cells(tab, ".cut").is_empty() and tab.is_disabled("Undo")
}

test "dragging a moment that the turn has already taken splices no other" {
  tab = open_with("mgfsnbcm")
  for target in [moment(0), "Wind to here", "Bathe"] { tab.click(target) }
  carry(tab, 2, 6, 3.0)
  tab.pointer_up()
  expect strip(tab) == "bcmsnbcm" and tab.is_disabled("Undo")
  expect tab.is_visible("Too late: this turn has recorded over fright #3.")
}

// A finger lifts a moment by resting on it.
fn carry_by_finger(tab: BrowserTab, from: Int, to: Int, x: F64) {
  tab.finger_down(moment(from), 12.0, 20.0)
  wait(1s)
  tab.finger_move(moment(to), x, 20.0)
}

test "a finger drags a moment along the tape" {
  tab = open_phone_with("dsmgbnc")
  carry_by_finger(tab, 4, 1, 3.0)
  expect chips(tab, ".carried") == "bath" and cells(tab, ".aimed-after") == [0]
  tab.finger_up()
  expect strip(tab) == "dbsmgnc" and cells(tab, ":has([aria-pressed=true])") == [1]
  expect tab.count(css(".carried")) == 0
}

test "a finger drags a protected stretch to another row, without scrolling the page" {
  tab = open_phone_with("dsmgbncdsmgb" + "ffn")
  tab.tap(moment(1))
  tab.tap(moment(2))
  tab.tap("Protect")
  tab.finger_down(moment(2), 12.0, 20.0)
  wait(1s)
  top = tab.bounding_box(moment(0)).y
  expect tab.bounding_box(moment(13)).y > top + 50.0
  tab.finger_move(moment(13), 20.0, 20.0)
  expect tab.bounding_box(moment(0)).y == top
  tab.finger_up()
  expect strip(tab) == "dgbncdsmgbff" + "SMn"
}

test "a finger that moves at once scrolls the page, and splices nothing" {
  tab = open_phone_with("dsmgbnc")
  tab.finger_down(moment(4), 12.0, 20.0)
  top = tab.bounding_box(moment(0)).y
  tab.finger_move(moment(4), 12.0, -80.0)
  wait(1s)
  expect tab.bounding_box(moment(0)).y < top - 30.0 and tab.count(css(".carried")) == 0
  tab.finger_up()
  expect strip(tab) == "dsmgbnc" and tab.is_disabled("Undo")
}

test "a finger's drag that's interrupted, or ends off the tape, changes nothing" {
  tab = open_phone_with("dsmgbnc")
  carry_by_finger(tab, 4, 1, 3.0)
  expect cells(tab, ".cut") == [4]
  if each(true, false) {
    tab.cancel_touch()
  } else {
    tab.finger_move(css("#workbench h2"), 5.0, 5.0)
    tab.finger_up()
  }

  expect strip(tab) == "dsmgbnc" and tab.is_disabled("Undo")
  expect tab.count(css(".cut, .carried, .aimed-after")) == 0
}

test "a finger that rests on a moment and lets go leaves it where it was" {
  tab = open_phone_with("dsmgbncdsmgb" + "fcn")
  tab.finger_down(moment(1), 12.0, each(3.0, 47.0))
  wait(1s)
  expect chips(tab, ".carried") == "song"
  tab.finger_up()
  expect strip(tab) == "dsmgbncdsmgb" + "fcn" and tab.is_disabled("Undo")
}

test "the tape doesn't move under a finger that lifts a moment, at any width" {
  tab = open_phone_with("dsmgbnc")
  tab.resize(each(320, 390, 600, 1010), 1400)
  tab.finger_down(moment(1), 12.0, 20.0)
  top = tab.bounding_box(moment(0)).y
  wait(1s)
  expect chips(tab, ".carried") == "song" and tab.bounding_box(moment(0)).y == top
}

test "the head's flag doesn't cover a padlock" {
  tab = open_with("mgf")
  tab.click(moment(3))
  tab.click("Protect")
  expect not tab.bounding_box(css(".cell .padlock")).overlaps(tab.bounding_box(css(".cell .head")))
}
