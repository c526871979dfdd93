import test_tabs { css, role, wait }
import ./reading { chips, open_page }

with test_tabs

test "a storm is forecast the night before, and takes the last turn" {
  set_time_limit(120s)
  tab = open_page()
  for _ in 0..4 { tab.click("Leave be") }
  tab.click("Skip")
  expect tab.is_visible("Night 1") and tab.has_text(css(".narration"), "Tomorrow will be stormy.")
  expect tab.has_text(css(".advice"), "Tomorrow will record over 12 moments.")
  tab.click("Wake up")
  expect chips(tab, ".diary li:last-child") == "thunder to come"
  expect tab.is_visible(role(:img, "thunder to come"))
  for _ in 0..3 { tab.click("Feed") }
  wait(8s)
  expect tab.is_visible("Thunder! Miso gets a fright.")
  wait(8s)
  expect tab.is_visible("Night 2") and tab.has_text(css(".narration"), "Tomorrow will be calm.")
}

test "a double click on Skip doesn't skip the night too" {
  tab = open_page()
  for _ in 0..4 { tab.click("Feed") }
  tab.double_click("Skip")
  expect tab.is_visible("Night 1")
}
