import test_tabs { css, wait }
import ./reading { cells, moment, open_page, open_with }

with test_tabs

test "a new owner who does as the hints say gets the first sticker" {
  tab = open_page()
  expect tab.is_visible("Splice bath #16 in after dance #19.")
    and cells(tab, ":has(.hinted)") == [15, 18]
  tab.click(moment(15))
  tab.click("Splice")
  tab.click(moment(18))
  expect tab.is_visible("The tape is ready. Press Dance.")
  tab.click(css(".offer.hinted"))
  wait(10s)
  expect tab.is_visible("1 of 12 stickers.") and tab.count(css(".coach")) == 0
}

test "hints can be asked for, and stopped" {
  tab = open_with("mgc")
  tab.click("Hint for Haunted lunch")
  expect tab.is_visible("The tape needs a fresh fright. Press Say boo.")
  tab.click("Stop the hints")
  expect tab.count(css(".coach")) == 0 and tab.count(css(".hinted")) == 0
}
