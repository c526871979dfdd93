// The page fits any window from 320px up, and its offers stay still.
import test_tabs { BoundingBox, BrowserTab, css, wait }
import ./life { Life }
import ./reading { moment, open_life, open_page, open_phone, open_phone_with, open_window }
import ./tape { Stretch }
import ./teaching { add, champion, offer, press, taught, warnings, with_tricks }
import ./spelling

with test_tabs

// Where each offer is on the page, however that's scrolled.
fn places_of_offers(tab: BrowserTab) -> List<BoundingBox> {
  top = tab.bounding_box(css("h1")).y
  tab.bounding_boxes(css(".offer")).map(box => BoundingBox { ..box, y: box.y - top })
}

// This allows for rounding.
fn is_inside(inner: BoundingBox, outer: BoundingBox) -> Bool {
  inner.x > outer.x - 0.1
    and inner.y > outer.y - 0.1
    and inner.x + inner.width < outer.x + outer.width + 0.1
    and inner.y + inner.height < outer.y + outer.height + 0.1
}

fn expect_fit(tab: BrowserTab) {
  expect not tab.overflows_horizontally(css("html"))
  expect not tab.overflows_horizontally(css("button, .panel, .panel > :not(.strip), .album li"))
  offers = tab.bounding_boxes(css(".offer"))
  for part in tab.bounding_boxes(css(".verb, .habit, .band, .band > *")) {
    expect offers.any(button => is_inside(part, button))
  }

  if tab.is_visible(css(".take-back p")) {
    expect is_inside(tab.bounding_box(css(".take-back p")), tab.bounding_box(css(".take-back")))
  }
}

test "it fits a phone, even with a long name" {
  tab = open_page()
  tab.resize(360, 740)
  tab.type("Name", "W".repeat(14))
  for _ in 0..4 { tab.click("Leave be") }
  tab.click("Skip")
  expect_fit(tab)
}

test "on a phone, the card fits and comes before the stickers" {
  tab = open_phone_with("mcn")
  tab.resize(360, 740)
  for letters in ["ccc", "fdc", "mcn"] { add(tab, letters) }
  expect tab.bounding_box(css(".tricks")).y < tab.bounding_box(css(".album")).y
  expect_fit(tab)
}

test "a ribbon for every possible trick fits a phone" {
  set_time_limit(120s)
  tab = open_life(champion(taught()))
  tab.resize(360, 740)
  press(tab, ["Feed"])
  expect_fit(tab)
}

test "on a phone, a warning of three tricks makes its button no taller" {
  tab = open_phone_with("snmcg")
  tab.resize(360, 740)
  for letters in ["ss", "mc", "cg"] { add(tab, letters) }
  places = places_of_offers(tab)
  for target in [moment(1), "Wind to here"] { tab.click(target) }
  expect warnings(tab).has("Play ball: song meal cuddle") and places_of_offers(tab) == places
}

test "the tape stays as far below the offers when Protect clears their warnings" {
  var life = taught()
  offer(edit life, "mmmmmmmm")
  tab = open_life(life)
  expect warnings(tab).has("Feed: dance")
  distance = tab.bounding_box(css(".strip")).y - tab.bounding_box(css(".offers")).y
  for target in [moment(17), moment(18), "Protect"] { tab.click(target) }
  expect not warnings(tab).has("Feed: dance")
  expect tab.bounding_box(css(".strip")).y - tab.bounding_box(css(".offers")).y == distance
}

test "it fits, and the offers stay still, even as Take back turns night back to day" {
  set_time_limit(240s)
  var life = taught()
  (width, name) =
    each((360, "Miso"), (384, "Miso"), (412, "WWWWWWWWWWWWWW"), (920, "Miso"), (1120, "Miso"))
  life.name = name
  offer(edit life, "mmmmmm")
  tab = open_phone(life)
  tab.resize(width, 740)
  places = places_of_offers(tab)
  for target in ["Dance", "Skip", "Take back"] {
    tab.tap(target)
    wait(if target == "Dance" { 3s } else { 500ms })
    expect places_of_offers(tab) == places
    expect_fit(tab)
  }

  expect tab.is_visible("Took back “Dance”. New ribbons and stickers stay.")
}

test "on the narrowest phones, everything fits as a warning of three tricks comes and goes" {
  set_time_limit(120s)
  tab = open_window(with_tricks(Life(), ["mc", "gb", "sd"]), each(320, 344), each(true, false))
  expect warnings(tab).has("Bathe: meal game song")
  expect_fit(tab)
  places = places_of_offers(tab)
  for target in ["Bathe", "Skip", "Take back"] {
    tab.click(target)
    wait(500ms)
    expect places_of_offers(tab) == places
    expect_fit(tab)
  }
}

// These are the narrowest of each layout, and 800 and 880, where the header only just wraps.
const widths = [320, 360, 420, 481, 800, 880, 901, 1101]

// Goes through the widths, and returns where the offers were at each.
fn survey(tab: BrowserTab) -> List<List<BoundingBox>> {
  widths.map(width => {
    tab.resize(width, 800)
    expect_fit(tab)
    places_of_offers(tab)
  })
}

test "at every width, the wordiest page fits, and nothing that's done on it moves an offer" {
  set_time_limit(300s)

  // Its next Play ball wins a ribbon and a sticker, and brings on the night.
  var life =
    with_tricks(Life.with_tape(spelling.tape_of("ggbmcnsdmcnsdmcnsdmcnsdc")), ["gb", "mc", "sd"])
  life.name = "W".repeat(14)
  life.edit_tape(:splice(Stretch { first: 0, last: 0 }, 3))
  teaching.protect(edit life, 0, 3)
  offer(edit life, "mmmmmm")
  tab = open_window(life, 320, each(true, false))
  places = survey(tab)
  for target in ["Play ball", "Skip", "Take back", "Play the tape", "Stop"] {
    tab.press_in(target, "enter")
    expect survey(tab) == places
    if target == "Take back" {
      expect tab.has_text(css(".take-back"), "ribbons and stickers")
    }
  }

  for target in ["Say boo", "Cuddle"] {
    tab.focus(target)
    expect survey(tab) == places
  }

  for target in [moment(0), moment(35), "Protect"] { tab.press_in(target, "enter") }
  tab.focus("Cuddle")
  expect tab.has_text(css(".mind"), "can't be recorded") and survey(tab) == places

  tab.resize(320, 800)
  for target in ["How it works", "Start a new pet"] {
    tab.press_in(target, "enter")
    expect not tab.overflows_horizontally(css("dialog"))
    for box in tab.bounding_boxes(css("dialog")) { expect 0.0 <= box.x <= 320.0 - box.width }
  }
}
