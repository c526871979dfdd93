// The page fits any window from 320px up, and its offers stay still.
import test_tabs { BoundingBox, BrowserTab, css, wait }
import ./life { Life }
import ./reading { open_window }
import ./teaching { warnings, with_tricks }

with test_tabs

// Where each offer is on the page, however that's scrolled.
fn places_of_offers(tab: BrowserTab) -> List<BoundingBox> {
  top = tab.bounding_box(css("h1")).y
  tab.bounding_boxes(css(".offer")).map(box => BoundingBox { ..box, y: box.y - top })
}

// This allows for rounding.
fn is_inside(inner: BoundingBox, outer: BoundingBox) -> Bool {
  inner.x > outer.x - 0.1
    and inner.y > outer.y - 0.1
    and inner.x + inner.width < outer.x + outer.width + 0.1
    and inner.y + inner.height < outer.y + outer.height + 0.1
}

fn expect_fit(tab: BrowserTab) {
  expect not tab.overflows_horizontally(css("html"))
  expect not tab.overflows_horizontally(css("button, .panel, .panel > div, .album li, .lines > li"))
  offers = tab.bounding_boxes(css(".offer"))
  for part in tab.bounding_boxes(css(".verb, .habit, .band, .band > *")) {
    expect offers.any(offer => is_inside(part, offer))
  }
}

test "on the narrowest phones, everything fits as a warning of three tricks comes and goes" {
  set_time_limit(120s)
  tab = open_window(with_tricks(Life(), ["mc", "gb", "sd"]), each(320, 344), each(true, false))
  expect warnings(tab).has("Bathe: meal game song")
  expect_fit(tab)
  places = places_of_offers(tab)
  for target in ["Bathe", "Skip", "Take back"] {
    tab.click(target)
    wait(500ms)
    expect places_of_offers(tab) == places
    expect_fit(tab)
  }
}
