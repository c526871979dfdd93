import test_tabs { BrowserTab, css }
import ./reading { open_life, open_page }
import ./teaching { counts, offer, open_taught, press, protect, ribbons_of, splice, states, taught }

with test_tabs

fn outlook(tab: BrowserTab) -> Text { tab.texts(css(".outlook"))[0] }

test "Dance wins bronze after four Feeds, which outlasts the trick but not the pet" {
  set_time_limit(120s)
  tab = open_taught()
  expect outlook(tab) == "Bronze in 4 turns."
  press(tab, ["Feed", "Feed", "Feed", "Feed"])
  expect counts(tab) == ["4 turns"] and outlook(tab) == "Dance wins bronze now. Silver in 8 turns."
  press(tab, ["Dance"])
  expect counts(tab) == ["0 turns"] and ribbons_of(tab) == ["Bronze for dance → bath"]
  tab.click("Drop dance → bath")
  tab.reload()
  expect ribbons_of(tab) == ["Bronze for dance → bath"]
  expect tab.name_of(css(".cassette .pinned")) == "Best ribbon: bronze"
  for target in ["How it works", "Start a new pet", "Say goodbye"] { tab.click(target) }
  expect ribbons_of(tab).is_empty() and tab.count(css(".pinned")) == 0
}

test "Dance wins nothing after three Feeds" {
  tab = open_taught()
  press(tab, ["Feed", "Feed", "Feed"])
  expect outlook(tab) == "Bronze in 1 turn."
  press(tab, ["Dance"])
  expect counts(tab) == ["0 turns"] and ribbons_of(tab).is_empty()
}

test "Dance wins nothing after four Feeds, if the trick has been spliced apart" {
  set_time_limit(120s)
  tab = open_taught()
  press(tab, ["Feed", "Feed", "Feed", "Feed"])
  splice(tab, 18, 14)
  expect states(tab) == ["Unknown"]
  expect outlook(tab) == "Dance wins bronze if it's mended. Silver in 8 turns."
  press(tab, ["Dance"])
  expect counts(tab) == ["0 turns"] and ribbons_of(tab).is_empty()
}

test "seven days of remembering win gold, and another tab follows" {
  var life = taught()
  protect(edit life, 17, 18)
  offer(edit life, "mg".repeat(13))
  tab = open_life(life)
  other = open_page()
  expect tab.is_visible("Night 7") and counts(tab) == ["28 turns"]
  expect outlook(tab) == "Dance wins gold now. There's none higher."
  press(tab, ["Dance"])
  expect ribbons_of(tab) == ["Gold for dance → bath"] and ribbons_of(other) == ribbons_of(tab)
  expect counts(other) == ["0 turns"] and other.name_of(css(".pinned")) == "Best ribbon: gold"
}

test "the cassette has the best ribbon, and not the first" {
  var life = teaching.with_tricks(taught(), ["fc"])
  protect(edit life, 8, 18)
  offer(edit life, "mmmmfmmmmmmd")
  tab = open_life(life)
  expect ribbons_of(tab) == ["Silver for dance → bath", "Bronze for fright → cuddle"]
  expect tab.name_of(css(".pinned")) == "Best ribbon: silver"
}

test "every possible trick can have a ribbon" {
  set_time_limit(120s)
  tab = open_life(teaching.champion(taught()))
  press(tab, ["Feed"])
  expect tab.count(css(".ribbons li")) == 576 and counts(tab) == ["1 turn"]
  tab.click("Take back")
  expect tab.count(css(".ribbons li")) == 576 and counts(tab) == ["0 turns"]
}
