import test_tabs { css, wait }
import ./activity { all_offers }
import ./life { Life }
import ./reading { cells, chips, moment, open_life, open_page, open_with, saved_life }
import ./spelling
import ./teaching { play_a_day }

with test_tabs

test "the last moments are lined up with the longest match" {
  tab = open_with("gmnsmbgm")
  expect chips(tab, ".lately") == "meal bath game meal" and chips(tab, ".matched") == "game meal"
  expect tab.count(css(".unmatched")) == 2 and tab.name_of(css(".choice")) == "nap"
  expect tab.texts(css(".verdict")) == ["The longest match is 2 moments, ending at meal #2."]
}

test "pointing at an offer shows what it would bring to mind, and records nothing" {
  tab = open_with("smncmbg")
  tab.hover("Feed")
  expect tab.texts(css(".verdict")) == ["2 runs tie at 1 moment. The latest ends at meal #5."]
  expect tab.name_of(css(".choice")) == "bath" and tab.count(css(".frame.is-meal")) == 2
  tab.hover(css("h1"))
  expect tab.is_visible("Nothing else on the tape is like its last moment, so it daydreams.")
}

test "while the tape plays, an offer that's pointed at isn't passed off as lived" {
  tab = open_with("smncmbg")
  tab.click("Play the tape")
  tab.hover("Feed")
  expect chips(tab, ".lately") == "meal bath game meal"
  expect tab.texts(css(".mind strong")) == ["After a meal, it would think:"]
}

test "in any scene, the heading says so just when a meal is imagined" {
  set_time_limit(120s)
  tab = open_with("smncmbg")
  tab.click(each("Mute", "Play the tape", "Sing"))
  wait(each(0s, 2s))
  lived = chips(tab, ".lately")
  tab.hover("Feed")
  is_imagined = chips(tab, ".lately") != lived
  expect tab.is_visible(
    if is_imagined { "After a meal, it would think:" } else { "What it's thinking:" }
  )
}

test "at night, the keyboard can still find out what an offer would bring to mind" {
  tab = open_page()
  play_a_day(tab)
  wait(8s)
  tab.press("tab")
  expect tab.is_visible("Night 1") and tab.is_visible("After a game, it would think:")
}

test "by day and by night, tabbing to each offer shows just what pointing at it does" {
  set_time_limit(120s)
  tab = open_page()
  if each(false, true) {
    play_a_day(tab)
    tab.click("Skip")
  }

  pointed = all_offers.map(offer => {
    tab.hover(words.offer(offer))
    tab.texts(css(".mind p"))
  })

  tab.hover(css("h1"))
  tab.focus(moment(0))
  for expected in reverse pointed {
    tab.press("shift+tab")
    expect tab.texts(css(".mind p")) == expected
  }
}

test "while the pet acts, the page shows why it chose that, and what's still to be recorded over" {
  tab = open_page()
  tab.click("Bathe")
  wait(3s)
  expect tab.name_of(css(".choice")) == "meal" and chips(tab, ".lately") == "meal cuddle nap bath"
  expect cells(tab, ".sequel") == [16]
  expect cells(tab, ".at-risk") == List.filled_by(10, i => 26 + i)
}

test "however little is free, an offer is explained as recorded just when pressing it records it" {
  set_time_limit(120s)
  (letters, free) = (each("", "mgn", "dsbmcnfg".repeat(4)), each(0, 1, 3))
  var life = teaching.with_tricks(Life.with_tape(spelling.tape_of(letters)), ["db", "nn", "fc"])
  teaching.protect(edit life, free, 35)
  tab = open_life(life)
  cards = tab.texts(css(".followed"))
  for i, line in life.card.lines {
    cue = line.trick.cue
    tab.focus(words.offer(cue))
    (reasoning, lately) = (tab.texts(css(".mind p"))[0], chips(tab, ".lately"))
    tab.press("enter")
    is_recorded = saved_life(tab).tape != life.tape
    for told in [cards[i], reasoning] {
      expect told.contains("{cue.name} can't be recorded") == not is_recorded
      expect told.contains("goes by the last moments that were") == not is_recorded
    }

    expect cards[i].starts_with("The cue would") == is_recorded
    expect reasoning.starts_with("After a {cue.name}") == is_recorded
    expect lately.ends_with(cue.name) or not is_recorded
    tab.press_in("Take back", "enter")
  }
}

test "pointing at Leave be sets a trick's cue aside, and pointing away brings it back" {
  tab = teaching.open_taught()
  tab.click("Show on tape: dance → bath")
  expect tab.texts(css(".mind strong")) == ["After a dance, it would think:"]
  expect tab.name_of(css(".choice")) == "bath"
  tab.hover("Leave be")
  expect tab.texts(css(".mind p"))
    == ["What it's thinking: The longest match is 2 moments, ending at nap #5."]
  expect tab.name_of(css(".choice")) == "song"
  tab.hover(css("h1"))
  expect tab.texts(css(".mind strong")) == ["After a dance, it would think:"]
  expect tab.name_of(css(".choice")) == "bath"
}
