import test_tabs { css, wait }
import ./reading {
  cells, change_unheard, moment, open_page, open_phone_with, open_with, saved_life, strip,
}
import ./spelling { trick_of }
import ./teaching { add, change, counts, open_taught, press, splice, states, titles }

with test_tabs

test "a trick is known after the splice, and unknown again after Undo" {
  tab = open_page()
  add(tab, "db")
  expect titles(tab) == ["dance → bath"] and states(tab) == ["Unknown"]
  expect counts(tab) == ["0 turns"]
  splice(tab, 15, 18)
  expect states(tab) == ["Known"]
  tab.click("Undo")
  expect states(tab) == ["Unknown"]
  add(tab, "ds")
  expect tab.is_visible("There's already a trick whose cue is dance. Drop that one first.")
  expect titles(tab) == ["dance → bath"]
}

test "a fourth trick is refused until one is dropped, and Undo leaves the card alone" {
  tab = open_taught()
  for letters in ["mcn", "fc", "sg"] { add(tab, letters) }
  expect titles(tab) == ["dance → bath", "meal → cuddle, nap", "fright → cuddle"]
  expect states(tab) == ["Known", "Known", "Known"]
  expect tab.texts(css(".refusal")) == ["The card holds only 3 tricks. Drop one first."]
  tab.click("Drop meal → cuddle, nap")
  expect not tab.has_text(css(".tricks"), "Drop one first.")
  tab.click("Add trick")
  tab.click("Undo")
  tab.reload()
  expect titles(tab) == ["dance → bath", "fright → cuddle", "song → game"]
  expect strip(tab) == "mgbcnsdgmcfcsngbmsdcgmcn"
}

test "a double click adds or drops one trick" {
  tab = open_page()
  tab.double_click("Add trick")
  expect titles(tab) == ["dance → bath"] and not tab.has_text(css(".tricks"), "already")
  add(tab, "fc")
  tab.double_click("Drop dance → bath")
  expect titles(tab) == ["fright → cuddle"]
}

test "tricks can be added and dropped while a turn is acted out, and at night" {
  tab = open_page()
  for _ in 0..4 { tab.click("Feed") }
  add(tab, "db")
  expect titles(tab) == ["dance → bath"] and tab.is_visible("Skip")
  wait(10s)
  add(tab, "fc")
  tab.click("Drop dance → bath")
  expect titles(tab) == ["fright → cuddle"] and tab.is_visible("Night 1")
}

test "two tabs share a card, and a new pet has an empty one" {
  first = open_page()
  second = open_page()
  add(first, "db")
  add(second, "fc")
  expect titles(first) == ["dance → bath", "fright → cuddle"] and titles(second) == titles(first)
  for target in ["How it works", "Start a new pet", "Say goodbye"] { first.click(target) }
  expect titles(first).is_empty() and second.is_visible("0 of 3 tricks.")
}

test "a cue that another tab has taken unheard is refused" {
  tab = open_page()
  change_unheard(tab, (edit life) => change(edit life, :add_trick(trick_of("ds"))))
  add(tab, "db")
  expect titles(tab) == ["dance → song"] and tab.has_text(css(".refusal"), "cue is dance")
}

test "the card says why a count stays, once fewer than twelve moments are unprotected" {
  (last, count) = each((23, "1 turn"), (24, "0 turns"))
  tab = open_taught()
  for target in [moment(0), moment(last), "Protect"] { tab.click(target) }
  press(tab, ["Feed"])
  expect states(tab) == ["Known"] and counts(tab) == [count]
  expect tab.has_text(css(".tricks"), "fewer than 12 moments are unprotected") == (last == 24)
}

test "an edit leaves the count alone, so a trick can be mended before the next turn" {
  set_time_limit(120s)
  tab = open_taught()
  press(tab, ["Feed", "Feed"])
  splice(tab, 18, 14)
  expect states(tab) == ["Unknown"] and counts(tab) == ["2 turns"]
  is_mended = each(true, false)
  if is_mended { tab.click("Undo") }
  press(tab, ["Feed"])
  tab.reload()
  expect counts(tab) == [if is_mended { "3 turns" } else { "0 turns" }]
}

test "a trick's run is named, and is marked on the tape by mouse, keyboard or finger" {
  tab = open_phone_with("gmnsmbg")
  add(tab, "mb")
  expect tab.texts(css(".followed")) == ["The cue would match game #1, meal #2. Next comes nap #3."]
  target = "Show on tape: meal → bath"
  match each("mouse", "keyboard", "finger") {
    "mouse" => tab.click(target)
    "keyboard" => tab.press_in(target, "enter")
    else => tab.tap(target)
  }

  wait(1s)
  expect cells(tab, ".matched-run") == [0, 1] and cells(tab, ".sequel") == [2]
  expect 0.0 <= tab.bounding_box(css(".strip")).y <= 600.0
}

test "the mark follows edits, gives way to an offer, and goes with its trick" {
  tab = open_page()
  add(tab, "db")
  tab.click("Show on tape: dance → bath")
  expect cells(tab, ".matched-run") == [18]
  splice(tab, 15, 18)
  expect cells(tab, ".matched-run") == [17] and cells(tab, ".sequel") == [18]
  tab.hover("Leave be")
  expect cells(tab, ".matched-run") == [3, 4]
  tab.hover(css("h1"))
  expect cells(tab, ".matched-run") == [17]
  tab.click(each("Drop dance → bath", "Show on tape: dance → bath"))
  add(tab, "db")
  expect cells(tab, ".matched-run") == [3, 4]
}

test "the card says if a cue would match nothing, or would lead to itself" {
  tab = open_with("mgn")
  for letters in ["db", "nn"] { add(tab, letters) }
  expect tab.texts(css(".followed")) == [
    "The cue would match nothing on the tape.",
    "The cue would match nap #3. Next comes the cue itself.",
  ]
}

test "the card says when a cue would record over its own match" {
  tab = open_with("db")
  add(tab, "db")
  for _ in 0..2 { tab.click("Wind back") }
  expect states(tab) == ["Unknown"]
  expect tab.is_visible("The cue would record over dance #1, and match nothing on the tape.")
}

test "How it works explains tricks" {
  tab = open_page()
  tab.click("How it works")
  expect tab.has_text(css("dialog"), "bronze from a count of 4, silver from 12 and gold from 28.")
}

test "typing in the card's lists doesn't set off the tape's shortcuts" {
  tab = open_page()
  tab.click(moment(0))
  tab.press_in("Cue", "p")
  expect saved_life(tab).tape.moments.all(memory => not memory.is_protected)
}

test "with the whole tape protected, the card and the reasoning say that the cue can't be recorded" {
  set_time_limit(120s)
  tab = open_taught()
  for target in [moment(0), moment(35), "Protect", "Show on tape: dance → bath"] {
    tab.click(target)
  }

  expect tab.texts(css(".followed")) == [
    "The dance can't be recorded, so Miso goes by the last moments that were. They match cuddle #4, nap #5. Next comes song #6.",
  ]
  expect tab.texts(css(".mind p")) == [
    "A dance can't be recorded. The pet goes by the last moments that were. The longest match is 2 moments, ending at nap #5.",
  ]
  expect cells(tab, ".matched-run") == [3, 4] and cells(tab, ".sequel") == [5]
  expect tab.count(css(".habit .swatch")) == 19 and tab.count(css(".habit .is-song")) == 19
  tab.click("Undo")
  expect tab.texts(css(".followed")) == ["The cue would match dance #19. Next comes bath #16."]
  expect tab.texts(css(".mind strong")) == ["After a dance, it would think:"]
}
