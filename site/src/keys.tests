import test_tabs
import ./reading { cells, moment, open_with, strip }

with test_tabs

test "the tape can be spliced, protected and wound from the keyboard" {
  tab = open_with("dsmgb")
  tab.press_in(moment(4), "enter")
  for key in ["x", "home", "enter", "p", "[", "[", "]"] { tab.press(key) }
  expect strip(tab) == "dBsmg" and cells(tab, ":has(.head)") == [4]
  for _ in 0..3 { tab.press("ctrl+z") }
  expect strip(tab) == "dsmgb" and cells(tab, ":has(.head)") == [5]
}

test "typing a name doesn't set off a shortcut" {
  tab = open_with("dsmgb")
  tab.click(moment(4))
  tab.press_in("Name", "p")
  expect strip(tab) == "dsmgb"
}

test "after a splice, an arrow key goes to the next moment" {
  tab = open_with("dsmgbncdsmgbnc")
  tab.press_in(moment(2), "enter")
  tab.press_in(moment(6), "enter")
  tab.press("x")
  tab.press_in(moment(12), "enter")
  expect tab.is_focused(moment(7))
  tab.press("right")
  expect tab.is_focused(moment(8))
}

test "however the moments move, the arrows and Tab go by the one that has the focus" {
  set_time_limit(120s)
  tab = open_with("dsmgbncdsmgbnc")
  tab.press_in(moment(4), "enter")
  tab.press_in(moment(6), "enter")
  tab.press("x")
  tab.press_in(moment(each(0, 12, 35)), "enter")
  if each(false, true) {
    tab.focus(moment(each(2, 11)))
    tab.press("ctrl+z")
  }

  [focused] = cells(tab, ":focus-within") else panic("one moment has the focus")
  expect cells(tab, ":has([tabindex='0'])") == [focused]
  tab.press("left")
  expect tab.is_focused(moment((focused + 35) % 36))
}
