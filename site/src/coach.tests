import test_tabs { BrowserTab, css, wait }
import ./reading { cells, moment, open_page, open_with }
import ./teaching { add, counts, open_taught, splice, states }

with test_tabs

test "a new owner who does as the hints say gets the first sticker" {
  tab = open_page()
  expect tab.is_visible("Splice bath #16 in after dance #19.")
    and cells(tab, ":has(.hinted)") == [15, 18]
  tab.click(moment(15))
  tab.click("Splice")
  tab.click(moment(18))
  expect tab.is_visible("The tape is ready. Press Dance.")
  tab.click(css(".offer.hinted"))
  wait(10s)
  expect tab.is_visible("1 of 12 stickers.") and tab.count(css(".coach")) == 0
}

test "hints can be asked for, and stopped" {
  tab = open_with("mgc")
  tab.click("Hint for Haunted lunch")
  expect tab.is_visible("The tape needs a fresh fright. Press Say boo.")
  tab.click("Stop the hints")
  expect tab.count(css(".coach")) == 0 and tab.count(css(".hinted")) == 0
}

test "an unknown trick has hints, which stop short of offering its cue" {
  tab = open_with("mgcd")
  add(tab, "mb")
  tab.click("Hint for meal → bath")
  expect tab.texts(css(".coach p"))
    == ["To teach “meal → bath”: The tape needs a fresh bath. Press Bathe."]
  teaching.press(tab, ["Bathe"])
  expect tab.is_visible("Splice bath #5 in after meal #7.")
    and cells(tab, ":has(.hinted)") == [4, 6]
  splice(tab, 4, 6)
  expect states(tab) == ["Known"] and tab.has_text(css(".coach"), "Miso knows it.")
  expect tab.count(css(".hinted")) == 0 and not tab.is_visible("Hint for meal → bath")
  tab.click("Drop meal → bath")
  expect tab.count(css(".coach")) == 0
}

test "where no hint would get to a trick, the page says so" {
  tab = open_with("mgc".repeat(12))
  add(tab, "dbs")
  for target in [moment(0), moment(33), "Protect", "Hint for dance → bath, song"] {
    tab.click(target)
  }

  expect tab.is_visible(
    "No hint would get there with this much tape protected. Unprotect some first."
  )
  expect tab.count(css(".hinted")) == 0
  tab.click("Unprotect")
  expect tab.is_visible("The tape needs a fresh dance. Press Dance.")
}

fn said(tab: BrowserTab) -> Text { tab.texts(css(".instruction"))[0] }

test "a trick's hint names the count that its press would wipe" {
  set_time_limit(120s)
  tab = open_page()
  for letters in ["fc", "nnf"] { add(tab, letters) }
  teaching.press(tab, ["Feed", "Feed", "Feed"])
  tab.click("Hint for nap → nap, fright")
  expect said(tab)
    == "The tape needs a fresh fright. Press Say boo. That lowers the count of “fright → cuddle” from 3 to 0."
  tab.click("Say boo")
  expect counts(tab)[0] == "0 turns"
}

test "a sticker's hint names just the counts that its press would lower" {
  set_time_limit(120s)
  tab = open_taught()
  for letters in ["sd", "fc"] { add(tab, letters) }
  expect said(tab) == "The tape is ready. Press Dance."
  teaching.press(tab, ["Feed", "Feed"])
  expect counts(tab) == ["2 turns", "2 turns", "2 turns"]
  expect said(tab)
    == "The tape is ready. Press Dance. That lowers the count of “dance → bath” from 2 to 0, and of “song → dance” from 2 to 0."
  tab.click("Dance")
  expect counts(tab) == ["0 turns", "0 turns", "3 turns"]
}
