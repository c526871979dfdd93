import test_tabs { BrowserTab, css }
import ./reading { cells, moment, open_with, strip }

with test_tabs

test "the tape can be spliced, protected and wound from the keyboard" {
  tab = open_with("dsmgb")
  tab.press_in(moment(4), "enter")
  for key in ["x", "home", "enter", "p", "[", "[", "]"] { tab.press(key) }
  expect strip(tab) == "dBsmg" and cells(tab, ":has(.head)") == [4]
  for _ in 0..3 { tab.press("ctrl+z") }
  expect strip(tab) == "dsmgb" and cells(tab, ":has(.head)") == [5]
}

test "typing a name doesn't set off a shortcut" {
  tab = open_with("dsmgb")
  tab.click(moment(4))
  tab.press_in("Name", "p")
  expect strip(tab) == "dsmgb"
}

test "after a splice, an arrow key goes to the next moment" {
  tab = open_with("dsmgbncdsmgbnc")
  tab.press_in(moment(2), "enter")
  tab.press_in(moment(6), "enter")
  tab.press("x")
  tab.press_in(moment(12), "enter")
  expect tab.is_focused(moment(7))
  tab.press("right")
  expect tab.is_focused(moment(8))
}

test "however the moments move, the arrows and Tab go by the one that has the focus" {
  set_time_limit(120s)
  tab = open_with("dsmgbncdsmgbnc")
  tab.press_in(moment(4), "enter")
  tab.press_in(moment(6), "enter")
  tab.press("x")
  tab.press_in(moment(each(0, 12, 35)), "enter")
  if each(false, true) {
    tab.focus(moment(each(2, 11)))
    tab.press("ctrl+z")
  }

  [focused] = cells(tab, ":focus-within") else panic("one moment has the focus")
  expect cells(tab, ":has([tabindex='0'])") == [focused]
  tab.press("left")
  expect tab.is_focused(moment((focused + 35) % 36))
}

test "a double click on Protect, or a held P, protects" {
  tab = open_with("mgf")
  tab.click(moment(1))
  tab.press("p")
  tab.click(moment(0))
  tab.click(moment(2))
  if each(true, false) { tab.double_click("Protect") } else { hold(tab, "p", 1) }

  expect strip(tab) == "MGF"
}

fn hold(tab: BrowserTab, key: Str, repeats: Int) {
  tab.key_down(key)
  for _ in 0..repeats { tab.key_repeat(key) }
  tab.key_up(key)
}

test "a tool that toggles does so once for a gesture, whichever way it's going" {
  set_time_limit(120s)
  tab = open_with("mgf")
  tab.click(moment(1))
  (key, off, on, mark) =
    each(("p", "Protect", "Unprotect", ".protected"), ("x", "Splice", "Splice", ".cut"))
  was_on = each(false, true)
  if was_on { tab.press(key) }
  match each(0..=2) {
    0 => tab.double_click(if was_on { on } else { off })
    repeats => hold(tab, key, repeats)
  }

  expect tab.count(css(".cell{mark}")) == if was_on { 0 } else { 1 }
}

test "a held key goes on winding" {
  tab = open_with("mgfsn")
  hold(tab, "[", 2)
  expect cells(tab, ":has(.head)") == [2]
}
