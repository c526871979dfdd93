// Helps page tests to set up a tape, and to read back what's drawn.
import json
import test_tabs { BrowserTab, css, open_blank_tab, open_tab }
import ./life { Life }
import ./spelling { tape_of }

// The pet is always moving, so at the full frame rate a test would spend its time painting.
const frame_rate = 5

pub fn open_page() -> BrowserTab {
  tab = open_tab("/")
  tab.set_frame_rate(frame_rate)
  tab
}

// Opens the page on a new pet that has these letters on its tape.
pub fn open_with(letters: Str) -> BrowserTab { open_life(Life.with_tape(tape_of(letters))) }

pub fn open_life(life: Life) -> BrowserTab { open_in(open_blank_tab(), life) }

// On a phone, the unrolled tape is three rows of twelve.
pub fn open_phone_with(letters: Str) -> BrowserTab { open_phone(Life.with_tape(tape_of(letters))) }

pub fn open_phone(life: Life) -> BrowserTab { open_window(life, 390, has_touch: true) }

pub fn open_window(life: Life, width: Int, has_touch: Bool) -> BrowserTab {
  tab = open_blank_tab()
  if has_touch { tab.add_touch_screen() }
  tab.resize(width, 800)
  open_in(tab, life)
}

fn open_in(tab: BrowserTab, life: Life) -> BrowserTab {
  tab.store(:local, "cassette-pet", json.encode(life))
  tab.visit("/")
  tab.set_frame_rate(frame_rate)
  tab
}

// The names of the colored squares that are directly inside an element, in order.
pub fn chips(tab: BrowserTab, parent: Str) -> Text {
  count = tab.count(css("{parent} > [role=img]"))
  List.filled_by(count, i => tab.name_of(css("{parent} > span:nth-of-type({i + 1})"))).join(" ")
}

pub fn moment(position: Int) -> Text { css("#moment-{position}") }

// The unrolled tape as letters, with a capital for each protected moment.
pub fn strip(tab: BrowserTab) -> Text {
  letters = List.filled_by(36, position => {
    name = tab.name_of(moment(position))
    letter = if name.starts_with("blank") or name.starts_with("daydream") {
      "."
    } else {
      name.first_bytes(1)
    }

    if name.ends_with("protected") { letter.upper_ascii() } else { "{letter}" }
  })

  last = letters.find_last_where(letter => letter != ".") else return ""
  letters[..last + 1].join("")
}

// The positions on the unrolled tape whose cells match a selector.
pub fn cells(tab: BrowserTab, selector: Str) -> List<Int> {
  List.filled_by(36, i => i).filter(i => tab.count(css(".cell{selector} #moment-{i}")) == 1)
}

// The number that's printed on each moment of the unrolled tape. Blank tape has none.
pub fn numbers(tab: BrowserTab) -> List<Text> { tab.texts(css(".cell button")) }

pub fn saved_life(tab: BrowserTab) -> Life {
  text = tab.stored(:local, "cassette-pet") else return Life()
  json.try_decode<Life>(text) else panic("the saved pet can't be read")
}

// Saves a change as another tab would, while this one is frozen and doesn't hear of it.
pub fn change_unheard(tab: BrowserTab, change: fn(edit Life)) {
  var life = saved_life(tab)
  change(edit life)
  tab.store(:local, "cassette-pet", json.encode(life), is_heard: false)
}
