import test_tabs { BrowserTab, css, wait }
import ./reading { cells, moment, numbers, open_life }

// The first night, which comes before a stormy day. The tape is full, and the head is at its start.
fn first_night() -> Life { at_nightfall(Life(), [none, none, none, none]) }

// Makes these offers, and returns the places that they were seen to record over.
fn recorded_over(tab: BrowserTab, offers: [Str]) -> List<Int> {
  before = numbers(tab)
  for offer in offers { tab.click(offer) }
  tab.click("Skip")
  after = numbers(tab)
  List.filled_by(36, i => i).filter(i => after[i] != before[i])
}

test "the night's stripes are what a stormy day records over" with test_tabs {
  tab = open_life(first_night())
  tab.click(moment(1))
  tab.click(moment(4))
  tab.click("Protect")
  for _ in 0..2 { tab.click("Wind back") }
  expect cells(tab, ".at-risk") == [0, 5, 6, 7, 8, 9, 10, 11, 12, 13, 34, 35]
  tab.press("escape")
  expect tab.has_text(css(".advice"), "Tomorrow will record over 12 moments.")

  tab.click("Wake up")
  expect recorded_over(tab, ["Feed", "Sing"]) == [0, 5, 6, 7, 34, 35]
  expect cells(tab, ".at-risk") == [8, 9, 10, 11, 12, 13]
  expect recorded_over(tab, ["Bathe"]) == [8, 9, 10, 11, 12, 13]
  expect tab.is_visible("Night 2") and cells(tab, ".at-risk") == List.filled_by(12, i => 14 + i)
}

test "with two free moments, those two are striped all day" with test_tabs {
  tab = open_life(first_night())
  tab.click(moment(1))
  tab.click(moment(34))
  tab.click("Protect")
  expect cells(tab, ".at-risk") == [0, 35]
  expect tab.name_of(moment(0)).ends_with(", about to be recorded over")
  tab.click("Wake up")
  expect recorded_over(tab, ["Feed"]) == [0, 35] and cells(tab, ".at-risk") == [0, 35]
  expect tab.has_text(css(".advice"), "The rest of today will record over 2 moments.")
}

test "while a turn is acted out, each stripe goes as its moment does" with test_tabs {
  tab = open_life(Life())
  tab.click("Feed")
  for first in 25..=27 {
    expect cells(tab, ".at-risk") == List.filled_by(36 - first, i => first + i)
    wait(3s)
  }
}
