import json
import random
import test_tabs { BrowserTab, css, wait }
import ./life { Life }
import ./reading { cells, change_unheard, moment, open_page, open_with, saved_life, strip }
import ./tape { Stretch }

with test_tabs

test "the strip shows the tape, the match, and what the day will record over" {
  tab = open_with("gmnsmbgm")
  expect strip(tab) == "gmnsmbgm" and tab.texts(moment(4)) == ["5"]
  expect cells(tab, ".matched-run") == [0, 1] and cells(tab, ".sequel") == [2]
  expect cells(tab, ".at-risk") == List.filled_by(12, i => 8 + i)
  expect cells(tab, ":has(.head)") == [8]
  expect tab.has_text(css(".advice"), "The rest of today will record over 12 moments.")
}

test "winding back to a fright records over it" {
  tab = open_with("mgfsnbcm")
  tab.click(moment(2))
  tab.click("Wind to here")
  tab.click("Bathe")
  tab.click("Skip")
  expect strip(tab) == "mgbcmbcm"
}

test "a protected stretch is passed over, and can be picked from either end" {
  tab = open_with("mgfsnbcm")
  tab.click(moment(3))
  tab.click(moment(1))
  expect tab.is_visible("Selected 3 moments.")
  tab.click("Protect")
  for _ in 0..9 { tab.click("Wind back") }
  tab.click("Wind on")
  expect cells(tab, ".at-risk")[..3] == [0, 4, 5] and tab.count(css(".frame.protected")) == 3
  tab.click("Bathe")
  tab.click("Skip")
  expect strip(tab) == "bGFScmcm"
}

test "a stretch that's partly protected is protected first, and then unprotected" {
  tab = open_with("mgf")
  tab.click(moment(1))
  tab.click("Protect")
  tab.click(moment(0))
  tab.click(moment(2))
  tab.click("Protect")
  expect strip(tab) == "MGF"
  tab.click("Unprotect")
  expect strip(tab) == "mgf"
}

test "with the whole tape protected, the page says that nothing is recorded" {
  tab = open_with("mgf")
  tab.click(moment(0))
  tab.click(moment(35))
  tab.click("Protect")
  tab.click("Sing")
  expect tab.is_visible("Miso sings, thanks to you. There's no room to record it.")
  wait(10s)
  expect strip(tab) == "MGF"
}

test "picking a moment twice, or playing a turn, clears the selection" {
  tab = open_page()
  tab.click(moment(3))
  expect tab.is_enabled("Protect")
  tab.click(moment(3))
  expect tab.is_disabled("Protect")
  tab.click(moment(3))
  tab.click("Feed")
  expect tab.is_disabled("Protect")
}

test "Undo takes back edits, but never a turn" {
  tab = open_with("mgf")
  tab.click(moment(1))
  tab.click("Protect")
  tab.click("Wind to here")
  tab.click("Undo")
  expect strip(tab) == "mGf" and cells(tab, ":has(.head)") == [3]
  expect tab.is_enabled("Undo")
  tab.click("Feed")
  expect tab.is_disabled("Undo")
}

test "two tabs share the pet, and neither can undo the other's work" {
  one = open_with("mgf")
  other = open_page()
  one.click("Wind back")
  other.click("Feed")
  one.click(moment(0))
  one.click("Protect")
  expect strip(one) == "Mgmgm" and strip(other) == "Mgmgm"
  one.click("Undo")
  expect strip(other) == "mgmgm" and one.is_disabled("Undo")
}

test "a splice in another tab doesn't leave a different moment selected" {
  one = open_with("mgfs")
  other = open_page()
  one.click(moment(2))
  for target in [moment(0), "Splice", moment(3)] { other.click(target) }
  one.press("p")
  expect strip(one) == "gFsm"
}

test "a new pet's tape has nothing selected or cut" {
  tab = open_page()
  for target in [moment(1), "Splice", "How it works", "Start a new pet", "Say goodbye"] {
    tab.click(target)
  }

  tab.click(moment(5))
  expect strip(tab) == "mgbcnsdgmcfcsngbmsdcgmcn"
}

test "picking a moment that the turn has already taken selects no other" {
  tab = open_with("mgfsnbcm")
  for target in [moment(0), "Wind to here", "Bathe"] { tab.click(target) }
  expect tab.name_of(moment(2)) == "fright #3, about to be recorded over"
  tab.click(moment(2))
  expect tab.is_visible("Too late: this turn has recorded over fright #3.")
  tab.press("p")
  expect strip(tab) == "bcmsnbcm"
}

fn feed_and_protect(edit life: Life) {
  _ = life.play(:meal)
  life.edit_tape(:set_protected(Stretch { first: 3, last: 4 }, true))
}

test "Undo keeps a turn and a protection that this tab hasn't heard of" {
  tab = open_with("mgf")
  tab.click("Wind back")
  change_unheard(tab, feed_and_protect)
  tab.click("Undo")
  expect strip(tab) == "mgmGM" and tab.is_disabled("Undo")
}

test "Undo keeps a protection that this tab hasn't heard of" {
  tab = open_with("mgf")
  tab.click("Wind back")
  change_unheard(
    tab,
    (edit life) => life.edit_tape(:set_protected(Stretch { first: 1, last: 1 }, true)),
  )
  tab.click("Undo")
  expect strip(tab) == "mGf" and tab.is_disabled("Undo")
}

test "an edit that follows an unheard turn is refused once, and then undone without that turn" {
  tab = open_with("mgf")
  tab.click("Wind back")
  change_unheard(tab, feed_and_protect)
  for expected in ["mgmGM", "MgmGM"] {
    tab.click(moment(0))
    tab.click("Protect")
    expect strip(tab) == expected
  }

  tab.click("Undo")
  expect strip(tab) == "mgmGM" and tab.is_disabled("Undo")
}

test "a turn doesn't record over moments that this tab showed as safe" {
  tab = open_with("mgfs")
  change_unheard(tab, (edit life) => life.edit_tape(:wind(-4)))
  expect cells(tab, ".at-risk")[0] == 4
  tab.click("Sing")
  expect tab.is_visible("Another tab has changed the tape. Take a look, and try again.")
  wait(10s)
  expect strip(tab) == "mgfs" and cells(tab, ".at-risk")[0] == 0
}

test "a name that's typed after an unheard turn keeps that turn" {
  tab = open_with("mgf")
  tab.click("Wind back")
  change_unheard(tab, feed_and_protect)
  tab.press_in("Name", "a")
  expect saved_life(tab).name != "Miso" and saved_life(tab).name == tab.value("Name")
  expect strip(tab) == "mgmGM" and tab.is_disabled("Undo")
}

test "Unprotect spares a moment that an unheard splice has put in the picked one's place" {
  tab = open_with("mgfs")
  for target in [moment(0), moment(1), "Protect", moment(0)] { tab.click(target) }
  change_unheard(tab, (edit life) => life.edit_tape(:splice(Stretch { first: 0, last: 0 }, 4)))
  tab.click("Unprotect")
  expect strip(tab) == "GfsM"
}

test "the arrow keys go round the loop" {
  tab = open_page()
  tab.press_in(moment(0), "left")
  expect tab.is_focused(moment(35))
}

// The numbers of the moments that are protected in the saved pet.
fn protected_numbers(tab: BrowserTab) -> List<Int> {
  saved_life(tab).tape.moments.filter(it => it.is_protected).map(it => it.number).sorted()
}

fn any_stretch(edit dice: random.Rng) -> Stretch {
  first = dice.below(36)
  Stretch { first, last: min(first + dice.below(8), 35) }
}

test "whatever another tab does to the tape, Protect takes the picked moments or none" {
  set_time_limit(120s)
  var dice = random.new(each(0..16))
  (chosen, moved) = (any_stretch(edit dice), any_stretch(edit dice))
  var life = Life()
  wanted = life.tape.moments[chosen.first..chosen.last + 1].map(it => it.number).sorted()
  tab = open_page()
  tab.press_in(moment(chosen.first), "enter")
  if chosen.size() > 1 { tab.press_in(moment(chosen.last), "enter") }

  life.edit_tape(:splice(moved, dice.below(37)))
  if dice.below(4) == 0 { _ = life.play(none) }
  tab.store(:local, "cassette-pet", json.encode(life), is_heard: dice.below(4) > 0)
  tab.press("p")
  expect protected_numbers(tab) == wanted or (life != Life() and protected_numbers(tab).is_empty())
}

test "at any point of a turn, Protect takes the moment that was drawn or none" {
  set_time_limit(120s)
  tab = open_page()
  tab.click("Feed")
  wait(each(0s, 2s, 3s))
  position = each(25, 26, 27)
  drawn = tab.texts(moment(position))[0].to_int() else position - 35
  is_left = saved_life(tab).tape.moments.any(it => it.number == drawn)
  tab.press_in(moment(position), "enter")
  tab.press("p")
  expect protected_numbers(tab) == if is_left { [drawn] } else { [] }
}
