import test_tabs { BrowserTab, css, wait }
import ./reading { cells, chips, moment, open_with, strip }

with test_tabs

test "splicing a bath after a dance makes a habit of it" {
  tab = open_with("dsmgbnc")
  expect chips(tab, "#habit-dance") == "song meal" and tab.count(css("#habit-dance .odd")) == 0
  tab.click(moment(4))
  tab.click("Splice")
  tab.click(moment(0))
  expect strip(tab) == "dbsmgnc" and cells(tab, ":has(.join)") == [0, 1, 4, 6]
  expect chips(tab, "#habit-dance") == "bath song" and tab.count(css("#habit-dance .odd")) == 2
  tab.click("Dance")
  wait(3s)
  expect tab.is_visible("Miso takes a bath. It's an odd habit, from a join in the tape.")
}

test "a spliced stretch stays selected, so it can be protected, and both can be undone" {
  tab = open_with("dsmgbnc")
  tab.click(moment(0))
  tab.click(moment(1))
  tab.click("Splice")
  tab.click(moment(4))
  tab.click("Protect")
  expect strip(tab) == "mgbDSnc"
  tab.click("Undo")
  tab.click("Undo")
  expect strip(tab) == "dsmgbnc"
}

test "a cut that's put back, or left unfinished, loses nothing" {
  tab = open_with("dsmgbnc")
  tab.click(moment(2))
  tab.click("Splice")
  tab.click(moment(1))
  expect tab.is_disabled("Undo") and cells(tab, ".cut").is_empty()
  tab.click("Splice")
  expect cells(tab, ".cut") == [2]
  tab.click("Dance")
  tab.click(moment(5))
  expect strip(tab) == "dsmgbncdsm" and cells(tab, ".cut").is_empty()
}

fn carry(tab: BrowserTab, from: Int, to: Int, x: F64) {
  tab.point_at(moment(from), 12.0, 20.0)
  tab.pointer_down()
  tab.point_at(moment(from), 22.0, 30.0)
  tab.point_at(moment(to), x, 20.0)
}

test "a moment is dropped on the nearer side of the one under the pointer" {
  tab = open_with("dsmgbnc")
  carry(tab, 4, 1, 3.0)
  expect cells(tab, ".aimed-after") == [0]
  tab.pointer_up()
  expect strip(tab) == "dbsmgnc" and cells(tab, ":has([aria-pressed=true])") == [1]
  carry(tab, 0, 4, 26.0)
  tab.pointer_up()
  expect strip(tab) == "bsmgdnc"
}

test "dragging any part of a selected stretch takes all of it" {
  tab = open_with("dsmgbnc")
  tab.click(moment(3))
  tab.click(moment(5))
  carry(tab, 4, 0, 3.0)
  expect chips(tab, ".carried") == "game bath nap"
  tab.pointer_up()
  expect strip(tab) == "gbndsmc"
}

test "a drag that ends off the tape, or with Escape, changes nothing" {
  tab = open_with("dsmgbnc")
  carry(tab, 4, 1, 3.0)
  tab.point_at(css("h1"), 5.0, 5.0)
  tab.pointer_up()
  carry(tab, 4, 1, 3.0)
  tab.press("escape")
  tab.pointer_up()
  expect strip(tab) == "dsmgbnc" and cells(tab, ".cut").is_empty() and tab.is_disabled("Undo")
}
