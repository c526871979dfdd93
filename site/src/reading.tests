// Helps page tests to set up a tape, and to read back what's drawn.
import json
import test_tabs { BrowserTab, css, open_blank_tab }
import ./life { Life }
import ./spelling { tape_of }

// Opens the page on a new pet that has these letters on its tape.
pub fn open_with(letters: Str) -> BrowserTab {
  var life = Life()
  life.tape = tape_of(letters)
  tab = open_blank_tab()
  tab.store(:local, "cassette-pet", json.encode(life))
  tab.visit("/")
  tab
}

// The names of the colored squares that are directly inside an element, in order.
pub fn chips(tab: BrowserTab, parent: Str) -> Text {
  count = tab.count(css("{parent} > [role=img]"))
  List.filled_by(count, i => tab.name_of(css("{parent} > span:nth-of-type({i + 1})"))).join(" ")
}
