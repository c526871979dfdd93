import test_tabs { css, wait }
import ./reading { chips, open_with }

with test_tabs

test "a sticker is announced as the pet finishes the habit, and is kept" {
  tab = open_with("dbmgc")
  expect chips(tab, "#sticker-disco_bath .steps") == "dance bath"
  tab.click("Dance")
  expect tab.is_visible("0 of 12 stickers.")
  wait(3s)
  expect tab.is_visible("New sticker: Disco bath!") and tab.is_visible("1 of 12 stickers.")
  tab.reload()
  expect tab.texts(css(".earned h3")) == ["Disco bath (earned)"] and tab.count(css(".stuck")) == 1
  expect not tab.is_visible("New sticker: Disco bath!")
}

test "skipping the acting doesn't skip the news" {
  tab = open_with("dbsgc")
  tab.click("Dance")
  tab.click("Skip")
  expect tab.is_visible("New sticker: Disco bath!")
    and tab.is_visible("New sticker: Shower singer!")
}
