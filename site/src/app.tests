import test_tabs { BrowserTab, css, wait }
import ./life { Life }
import ./reading { cells, moment, open_life, open_page, open_with, saved_life, strip }
import ./tape { Stretch }
import ./teaching

with test_tabs

test "what the pet does is recorded on the loop, and is still there after a reload" {
  tab = open_page()
  expect tab.count(css(".frame")) == 36 and tab.count(css(".frame.is-daydream")) == 12
  tab.click("Dance")
  tab.reload()
  expect tab.count(css(".frame")) == 36 and tab.count(css(".frame.is-daydream")) == 9
  expect tab.count(css(".frame.is-dance")) == 3
}

test "after four turns nothing can be offered until the pet is woken" {
  tab = open_page()
  for _ in 0..4 { tab.click("Feed") }
  wait(10s)
  expect tab.is_disabled("Feed")
  tab.click("Wake up")
  expect tab.is_enabled("Feed") and tab.is_visible("Day 2")
}

fn doing(tab: BrowserTab) -> Text? { tab.attribute(css(".creature"), "data-doing") }

test "a turn is acted out a moment at a time, and the pet thinks before each of its own" {
  tab = open_page()
  tab.click("Dance")
  expect doing(tab) == "dance" and tab.count(css(".frame.is-daydream")) == 11
  wait(2s)
  expect doing(tab) is none and tab.count(css(".thought.is-cuddle")) == 1
  wait(1s)
  expect doing(tab) == "cuddle" and tab.count(css(".frame.is-daydream")) == 10
  wait(3s)
  expect doing(tab) == "game"
  wait(2s)
  expect doing(tab) is none and tab.count(css(".frame.is-daydream")) == 9
}

test "a new offer cuts the acting short, and loses no moment" {
  tab = open_page()
  tab.click("Dance")
  tab.click("Bathe")
  expect doing(tab) == "bath" and tab.count(css(".frame.is-daydream")) == 8
}

test "the name on the label is kept" {
  tab = open_page()
  tab.type("Name", "Dolby")
  tab.reload()
  expect tab.value("Name") == "Dolby"
}

test "a pet whose name is blank is called Your pet" {
  tab = open_page()
  tab.type("Name", "   ")
  teaching.press(tab, ["Feed"])
  expect tab.is_visible("Your pet is waiting for you.")
}

test "a tape full of frights makes it nervous, until one is recorded over" {
  tab = open_with("mgcnffffsfffb")
  expect tab.is_visible("With 7 frights on its tape, Miso is a nervous wreck.")
  expect tab.count(css("[data-hat=fright]")) == 1
  tab.click(moment(4))
  tab.click("Wind to here")
  tab.click("Feed")
  wait(10s)
  expect tab.is_visible("Miso is waiting for you.") and tab.count(css("[data-hat]")) == 0
}

test "playing the tape goes once round from the head, and records nothing" {
  set_time_limit(120s)
  tab = open_with("mgf")
  tab.click("Wind back")
  tab.click("Play the tape")
  expect doing(tab) == "fright" and cells(tab, ".sounding") == [2]
  wait(12s)
  expect doing(tab) == "meal"
  wait(1s)
  expect doing(tab) is none and strip(tab) == "mgf" and cells(tab, ":has(.head)") == [2]
}

test "an offer stops the tape from playing" {
  tab = open_with("mgf")
  tab.click("Play the tape")
  tab.click("Sing")
  wait(1s)
  expect doing(tab) == "song" and tab.is_visible("Play the tape")
}

test "the sound stays muted after a reload, and muting leaves the pet alone" {
  tab = open_with("mgf")
  tab.click("Mute")
  tab.reload()
  expect tab.attribute("Mute", "aria-pressed") == "true" and strip(tab) == "mgf"
}

test "starting a new pet asks first" {
  tab = open_with("mgf")
  tab.click("Wind back")
  tab.click("How it works")
  tab.click("Start a new pet")
  tab.click("Cancel")
  tab.click("Back to Miso")
  expect strip(tab) == "mgf"
  tab.click("How it works")
  tab.click("Start a new pet")
  tab.click("Say goodbye")
  expect strip(tab) == "mgbcnsdgmcfcsngbmsdcgmcn" and tab.is_disabled("Undo")
  expect tab.count(css("dialog")) == 0
}

test "a saved tape that has lost a moment is set aside, and not used" {
  tab = open_with("mgf")
  saved = tab.stored(:local, "cassette-pet") else panic("nothing was saved")
  damaged = saved.replace(`{"activity":"game","number":2,"is_protected":false},`, "")
  expect damaged != saved
  tab.store(:local, "cassette-pet", damaged)
  tab.reload()
  expect strip(tab) == "mgbcnsdgmcfcsngbmsdcgmcn"
  expect tab.is_visible("The saved tape couldn't be read, so this is a new pet.")
  tab.click("Wind back")
  expect tab.stored(:local, "cassette-pet.unread") == damaged
}

test "a saved diary that stops partway through a turn is set aside" {
  tab = open_with("mgf")
  saved = tab.stored(:local, "cassette-pet") else panic("nothing was saved")
  damaged = saved.replace(`"diary":[]`, `"diary":[{"activity":"meal","cause":"owner"}]`)
  expect damaged != saved
  tab.store(:local, "cassette-pet", damaged)
  tab.reload()
  expect tab.is_visible("The saved tape couldn't be read, so this is a new pet.")
  tab.click("Wind back")
  expect tab.stored(:local, "cassette-pet.unread") == damaged
}

test "with storage full, the page says so and plays on, and saves it all once there's room" {
  tab = open_with("mgf")
  tab.set_storage_full(true)
  for target in [moment(1), "Protect", "Feed", "Skip"] { tab.click(target) }
  expect tab.is_visible("Your changes couldn't be saved on this device.")
  expect strip(tab) == "mGfmgf"
  tab.set_storage_full(false)
  tab.click("Wind back")
  tab.reload()
  expect strip(tab) == "mGfmgf"
}

test "clicking about at random breaks nothing" {
  set_time_limit(120s)
  tab = open_page()
  tab.run_random_steps(80)
  expect tab.count(css(".cell")) == 36
}

test "no random step loses a protected moment, and only a turn or taking it back loses any" {
  set_time_limit(120s)

  // Every other moment is protected, so any turn has to pass some by.
  var life = Life()
  for i in 0..36 by 2 {
    life.edit_tape(:set_protected(Stretch { first: i, last: i }, true))
  }

  tab = open_life(life)
  var turns = 0, edits = 0, last_turn = (life.tape, life.tape)
  for _ in 0..80 {
    is_asking = tab.is_visible("Say goodbye")
    before = saved_life(tab).tape
    tab.run_random_steps(1)
    if is_asking and saved_life(tab) == Life() { continue }
    after = saved_life(tab).tape
    lost = before.moments.filter(memory => not after.holds(memory))
    recorded = after.latest_number - before.latest_number
    expect lost.all(memory => not memory.is_protected)
    if recorded < 0 {
      expect (after, before) == last_turn and tab.has_text(css(".take-back"), "Took back")
      continue
    }

    expect lost.size <= recorded
    if recorded > 0 { last_turn = (before, after) }
    if recorded > 0 { turns += 1 } else if after != before { edits += 1 }
  }

  expect turns >= 2 and edits >= 2
}
