import test_tabs { BrowserTab, css, open_tab, wait }
import ./reading { moment, open_with }

with test_tabs

test "what the pet does is recorded on the loop, and is still there after a reload" {
  tab = open_tab("/")
  expect tab.count(css(".frame")) == 36 and tab.count(css(".frame.is-daydream")) == 12
  tab.click("Dance")
  tab.reload()
  expect tab.count(css(".frame")) == 36 and tab.count(css(".frame.is-daydream")) == 9
  expect tab.count(css(".frame.is-dance")) == 3
}

test "after four turns nothing can be offered until the pet is woken" {
  tab = open_tab("/")
  for _ in 0..4 { tab.click("Feed") }
  wait(10s)
  expect tab.is_disabled("Feed")
  tab.click("Wake Miso")
  expect tab.is_enabled("Feed") and tab.is_visible("Day 2")
}

fn doing(tab: BrowserTab) -> Text? { tab.attribute(css(".creature"), "data-doing") }

test "a turn is acted out a moment at a time, and the pet thinks before each of its own" {
  tab = open_tab("/")
  tab.click("Dance")
  expect doing(tab) == "dance" and tab.count(css(".frame.is-daydream")) == 11
  wait(2s)
  expect doing(tab) is none and tab.count(css(".thought.is-cuddle")) == 1
  wait(1s)
  expect doing(tab) == "cuddle" and tab.count(css(".frame.is-daydream")) == 10
  wait(3s)
  expect doing(tab) == "game"
  wait(2s)
  expect doing(tab) is none and tab.count(css(".frame.is-daydream")) == 9
}

test "a new offer cuts the acting short, and loses no moment" {
  tab = open_tab("/")
  tab.click("Dance")
  tab.click("Bathe")
  expect doing(tab) == "bath" and tab.count(css(".frame.is-daydream")) == 8
}

test "the name on the label is kept" {
  tab = open_tab("/")
  tab.type("Name", "Dolby")
  tab.reload()
  expect tab.value("Name") == "Dolby"
}

test "a tape full of frights makes it nervous, until one is recorded over" {
  tab = open_with("mgcnffffsfffb")
  expect tab.is_visible("With 7 frights on its tape, Miso is a nervous wreck.")
  expect tab.count(css("[data-hat=fright]")) == 1
  tab.click(moment(4))
  tab.click("Wind to here")
  tab.click("Feed")
  wait(10s)
  expect tab.is_visible("Miso is waiting for you.") and tab.count(css("[data-hat]")) == 0
}
