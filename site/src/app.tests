import test_tabs { css, open_tab }

with test_tabs

test "what the pet does is recorded on the loop, and is still there after a reload" {
  tab = open_tab("/")
  expect tab.count(css(".frame")) == 36 and tab.count(css(".frame.is-daydream")) == 12
  tab.click("Dance")
  tab.reload()
  expect tab.count(css(".frame")) == 36 and tab.count(css(".frame.is-daydream")) == 9
  expect tab.count(css(".frame.is-dance")) == 3
}

test "after four turns nothing can be offered until the pet is woken" {
  tab = open_tab("/")
  for _ in 0..4 { tab.click("Feed") }
  expect tab.is_disabled("Feed")
  tab.click("Wake up")
  expect tab.is_enabled("Feed") and tab.is_visible("Day 2")
}
