import test_tabs { BrowserTab, css, open_tab, role, wait }
import ./life { Change, Life }
import ./reading {
  cells, change_unheard, chips, moment, open_life, open_page, open_phone, saved_life,
}
import ./spelling { trick_of }
import ./teaching {
  add, counts, offer, open_taught, press, ribbons_of, states, taught, warnings, with_tricks,
}

with test_tabs

const too_late = "Another tab has changed the pet, so that press can't be taken back."

fn diary(tab: BrowserTab) -> List<Text> {
  List.filled_by(4, i => chips(tab, ".diary li:nth-child({i + 1})")).filter(it => not it.is_empty())
}

fn labels(tab: BrowserTab, first: Int, count: Int) -> List<Text> {
  List.filled_by(count, i => "{tab.name_of(moment(first + i)).cut(',').0}")
}

fn said(tab: BrowserTab) -> Text { tab.texts(css(".take-back [role=status]")).join("") }

test "a Feed that's taken back leaves no trace, even after a reload" {
  set_time_limit(120s)
  tab = open_page()
  expect tab.is_disabled("Take back")
  press(tab, ["Feed"])
  expect labels(tab, 24, 3) == ["meal #25", "cuddle #26", "nap #27"]
  tab.click("Take back")
  expect said(tab) == "Took back “Feed”."
  for _ in 0..2 {
    expect cells(tab, ".is-daydream.at-risk") == List.filled_by(12, i => 24 + i)
    expect diary(tab).is_empty() and tab.is_disabled("Take back") and saved_life(tab) == Life()
    tab.reload()
  }

  press(tab, ["Play ball"])
  expect labels(tab, 24, 3) == ["game #25", "bath #26", "meal #27"]
}

test "a double click takes back one press, and the next press can be taken back too" {
  tab = open_page()
  for target in ["Feed", "Play ball"] { tab.click(target) }
  tab.double_click("Take back")
  expect diary(tab) == ["meal cuddle nap"] and labels(tab, 26, 2) == ["nap #27", "blank tape"]
  expect said(tab) == "Took back “Play ball”."

  // Left alone after its nap, the pet eats, which earns a sticker.
  tab.click("Leave be")
  expect said(tab) == ""
  tab.click("Take back")
  expect diary(tab) == ["meal cuddle nap"] and saved_life(tab).stickers == [:midnight_snack]
  expect said(tab) == "Took back “Leave be”. New stickers stay."
}

test "taking back a turn that's being acted out stops it, and nothing is said to be forgotten" {
  set_time_limit(120s)
  tab = open_taught()
  press(tab, ["Feed", "Feed"])
  always(
    () => not tab.has_text(css("body"), "forgotten"),
    () => {
      tab.click("Sing")
      wait(3s)
      tab.click("Take back")
      expect not tab.is_visible("Skip")
      wait(6s)
    },
  )
  expect states(tab) == ["Known"] and counts(tab) == ["2 turns"]
  expect warnings(tab).has("Sing: dance")
  press(tab, ["Feed"])
  expect counts(tab) == ["3 turns"] and not tab.has_text(css("body"), "forgotten")
}

test "news of a forgotten trick goes with its own press, and not with a later one" {
  tab = open_life(taught())
  press(tab, ["Sing"])
  news = "Miso has forgotten “dance → bath”."
  expect tab.is_visible(news)
  is_fed = each(false, true)
  if is_fed { tab.click("Feed") }
  tab.click("Take back")
  wait(1s)
  expect tab.is_visible(news) == is_fed
}

test "the thunder and the night go back with the press that brought them" {
  set_time_limit(120s)
  tab = open_page()
  add(tab, "fc")
  press(tab, ["Feed", "Feed", "Feed", "Feed", "Feed", "Feed", "Sing"])
  expect tab.is_visible("Night 2") and counts(tab) == ["0 turns"]
  sung = saved_life(tab)
  tab.click("Take back")
  expect tab.is_visible("Day 2") and tab.count(css(".diary .swatch:not(.vacant)")) == 6
  expect tab.is_visible(role(:img, "thunder to come"))
  expect labels(tab, 6, 6)
    == ["dance #7", "game #8", "meal #9", "cuddle #10", "fright #11", "cuddle #12"]
  expect cells(tab, ":has(.head)") == [6] and counts(tab) == ["6 turns"]
  expect warnings(tab) == ["Sing: fright", "Cuddle: fright"]
  press(tab, ["Sing"])
  expect saved_life(tab) == sung
}

test "a ribbon and a sticker stay, and the page says so" {
  var life = taught()
  offer(edit life, "mmmmm")
  tab = open_life(life)
  tab.click("Dance")
  if each(false, true) { tab.click("Skip") }
  tab.click("Take back")
  expect said(tab) == "Took back “Dance”. New ribbons and stickers stay."
  expect ribbons_of(tab) == ["Bronze for dance → bath"] and tab.is_visible("1 of 12 stickers.")
  expect counts(tab) == ["5 turns"] and tab.count(css(".ceremony")) == 0
}

test "the news of a sticker and a ribbon stays, while that of a forgotten trick goes" {
  set_time_limit(120s)
  tab = open_taught()
  add(tab, "sd")
  press(tab, ["Feed", "Feed", "Feed", "Feed", "Dance"])
  won = ["New sticker: Disco bath!", "Miso wins a bronze ribbon for “dance → bath”!"]
  lost = "Miso has forgotten “song → dance”."
  expect won.all(it => tab.is_visible(it)) and tab.is_visible(lost)
  tab.click("Take back")
  wait(1s)
  expect won.all(it => tab.is_visible(it)) and not tab.is_visible(lost)
  expect states(tab) == ["Known", "Known"] and counts(tab) == ["4 turns", "4 turns"]
  expect ribbons_of(tab) == ["Bronze for dance → bath"]
}

test "a ribbon that came with no sticker stays, and the page says just that" {
  set_time_limit(120s)
  tab = open_page()
  add(tab, "fc")
  press(tab, ["Feed", "Feed", "Feed", "Feed", "Say boo"])
  tab.click("Take back")
  expect said(tab) == "Took back “Say boo”. New ribbons stay."
  expect counts(tab) == ["4 turns"] and ribbons_of(tab) == ["Bronze for fright → cuddle"]
}

test "an edit from before the press stays, and Undo has nothing to undo" {
  tab = open_taught()
  for target in ["Feed", "Take back"] { tab.click(target) }
  tab.press("ctrl+z")
  expect tab.is_disabled("Undo") and saved_life(tab) == taught()
}

test "the chance lasts through all that leaves the pet as it is" {
  set_time_limit(120s)
  tab = open_life(taught())
  tab.click("Feed")

  // The head is already at 27, and the card already has this cue.
  for target in [
    "Skip",
    moment(27),
    "Wind to here",
    "Add trick",
    "Hint for Mud magnet",
    "Mute",
    "Play the tape",
  ] {
    tab.click(target)
    expect tab.is_enabled("Take back")
  }

  tab.click("Take back")
  expect saved_life(tab) == taught()
}

test "an edit ends the chance, even if it's undone" {
  tab = open_page()
  for target in ["Feed", "Skip", moment(0)] { tab.click(target) }
  expect tab.is_enabled("Take back")
  for target in ["Wind on", "Undo"] {
    tab.click(target)
    expect tab.is_disabled("Take back")
  }
}

test "a reload or any other change ends the chance" {
  set_time_limit(120s)
  var life = with_tricks(Life(), ["fc"])
  offer(edit life, "mmm")
  tab = open_life(life)
  press(tab, ["Feed"])
  expect tab.is_enabled("Take back")
  match each("reload", "name", "new pet", "Add trick", "Drop fright → cuddle", "Wake up") {
    "reload" => tab.reload()
    "name" => tab.type("Name", "Dolby")
    "new pet" => for target in ["How it works", "Start a new pet", "Say goodbye"] {
      tab.click(target)
    }
    target => tab.press_in(target, "enter")
  }

  expect tab.is_disabled("Take back")
}

test "another tab follows, and its own press ends the chance" {
  first = open_page()
  second = open_page()
  first.click("Feed")
  expect diary(second) == ["meal cuddle nap"] and second.is_disabled("Take back")
  first.click("Take back")
  expect diary(second).is_empty()
  first.click("Feed")
  press(second, ["Play ball"])
  expect first.is_disabled("Take back") and second.is_enabled("Take back")
  first.press_in("Take back", "enter")
  expect diary(first) == ["meal cuddle nap", "game bath meal"] and diary(second) == diary(first)
}

test "it's refused if another tab has changed the pet unheard" {
  set_time_limit(120s)
  tab = open_page()
  tab.click("Feed")
  made = each(Change.play(:game), Change.rename("Dolby"), Change.add_trick(trick_of("fc")))
  change_unheard(tab, (edit life) => teaching.change(edit life, made))
  theirs = saved_life(tab)
  tab.click("Take back")
  expect saved_life(tab) == theirs and tab.is_visible(too_late)
  expect tab.is_disabled("Take back") and said(tab) == ""
}

test "it's refused even if another tab's unheard work has led to the very same pet" {
  tab = open_page()
  tab.click("Feed")
  fed = saved_life(tab)
  other = open_tab("/", browser: "elsewhere")
  for target in ["Feed", "How it works", "Start a new pet", "Say goodbye", "Feed"] {
    other.click(target)
  }

  for key in other.stored_keys(:local) {
    tab.store(:local, key, other.stored(:local, key), is_heard: false)
  }

  tab.click("Take back")
  expect saved_life(tab) == fed and tab.is_visible(too_late) and tab.is_disabled("Take back")
}

test "what another tab did unheard before the press stays" {
  tab = open_page()
  made = each(Change.rename("Dolby"), Change.add_trick(trick_of("fc")))
  change_unheard(tab, (edit life) => teaching.change(edit life, made))
  theirs = saved_life(tab)
  tab.click("Feed")
  wait(1s)
  tab.click("Take back")
  expect saved_life(tab) == theirs and said(tab) == "Took back “Feed”."
}

test "it works while storage is full" {
  tab = open_page()
  press(tab, ["Feed"])
  tab.set_storage_full(true)
  for target in ["Sing", "Take back"] { tab.click(target) }
  expect diary(tab) == ["meal cuddle nap"] and said(tab) == "Took back “Sing”."
}

test "it works by mouse, keyboard or finger, and the keyboard keeps its place" {
  set_time_limit(120s)
  tab = open_phone(Life())
  tab.tap("Feed")
  match each("mouse", "finger", "enter", "space") {
    "mouse" => tab.click("Take back")
    "finger" => tab.tap("Take back")
    key => {
      tab.press_in("Feed", "shift+tab")
      tab.press(key)
      expect tab.is_focused("Take back")
    }
  }

  expect saved_life(tab) == Life() and said(tab) == "Took back “Feed”."
}

test "How it works explains it" {
  tab = open_page()
  tab.click("How it works")
  expect tab.has_text(css("dialog"), "It goes back one press only.")
}
