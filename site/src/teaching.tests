// Helps tests to teach tricks, on a life or on the page, and to read the card back.
import json
import random
import test_tabs { BrowserTab, css, wait }
import ./activity { Deed, Offer, all_deeds, all_offers }
import ./card { Ribbon }
import ./life { Life, read_saved }
import ./reading { moment, open_page }
import ./spelling { trick_of }
import ./tape { Stretch }
import ./words

pub fn add(tab: BrowserTab, letters: Str) {
  wanted = trick_of(letters)
  tab.type("Cue", wanted.cue.name)
  tab.type("Answer", wanted.answer[0].name)
  tab.type("And then", wanted.answer.get(1)?.name else "anything")
  tab.click("Add trick")
}

pub fn splice(tab: BrowserTab, moved: Int, after: Int) {
  for target in [moment(moved), "Splice", moment(after)] { tab.click(target) }
  tab.press("escape")
}

// A new pet that has been taught dance → bath, by splicing bath #16 in after dance #19. The dance
// is then at 17, and the bath at 18.
pub fn open_taught() -> BrowserTab {
  tab = open_page()
  add(tab, "db")
  splice(tab, 15, 18)
  tab
}

pub fn titles(tab: BrowserTab) -> List<Text> { tab.texts(css(".lines h3")) }

pub fn states(tab: BrowserTab) -> List<Text> { tab.texts(css(".lines .badge")) }

pub fn counts(tab: BrowserTab) -> List<Text> { tab.texts(css(".count strong")) }

pub fn ribbons_of(tab: BrowserTab) -> List<Text> { tab.texts(css(".ribbons li > span")) }

pub fn warning_band(made: Offer) -> Text { "#warning-{words.look(made).name} .band" }

// Each offer that warns, with the cues that it shows.
pub fn warnings(tab: BrowserTab) -> List<Text> {
  all_offers.filter(it => tab.is_visible(css(warning_band(it)))).map(it => {
    band = warning_band(it)
    cues = List.filled_by(tab.count(css("{band} > span")), i => {
      tab.attribute(css("{band} > span:nth-of-type({i + 1})"), "title") else panic("it has one")
    })

    "{words.offer(it)}: {cues.join(" ")}"
  })
}

pub fn wake_up(tab: BrowserTab) {
  wait(1s)  // "Wake up" is where "Skip" was, and would ignore a double press.
  tab.click("Wake up")
}

// Presses each offer, and skips the acting. It wakes the pet first, if it's night.
pub fn press(tab: BrowserTab, offers: [Str]) {
  for offer in offers {
    if tab.is_visible("Wake up") { wake_up(tab) }
    tab.click(offer)
    tab.click("Skip")
  }
}

// Four turns by keyboard, with the last still being acted out.
pub fn play_a_day(tab: BrowserTab) {
  for _ in 0..4 { tab.press_in("Feed", "enter") }
}

pub fn change(edit life: Life, made: life.Change) {
  seen = copy life
  _ = life.apply(made, seen)
}

pub fn with_tricks(take life: Life, tricks: [Str]) -> Life {
  var taught = life
  for letters in tricks { change(edit taught, :add_trick(trick_of(letters))) }
  taught
}

// The same pet as `open_taught` has.
pub fn taught() -> Life {
  var made = with_tricks(Life(), ["db"])
  made.edit_tape(:splice(Stretch { first: 15, last: 15 }, 19))
  made
}

pub fn protect(edit life: Life, first: Int, last: Int) {
  life.edit_tape(:set_protected(Stretch { first, last }, true))
}

pub fn draw_deed(edit dice: random.Rng) -> Deed { all_deeds[dice.below(all_deeds.size)] }

// Makes these offers, waking the pet as needed.
pub fn play(edit life: Life, offers: [Offer]) {
  for made in offers {
    life.wake()
    _ = life.play(made)
  }
}

// Makes the offers that these letters spell, with a dot for Leave be.
pub fn offer(edit life: Life, letters: Str) {
  for letter in letters.chars {
    play(edit life, [if letter == '.' { none } else { spelling.deed_of(letter) }])
  }
}

pub fn counts_of(life: Life) -> List<Int> { life.card.lines.map(line => line.count) }

// A pet that has won a ribbon for each of the 576 possible tricks.
pub fn champion(life: Life) -> Life {
  var won = List<Ribbon>()
  for cue in "mgdsbncf".chars {
    for first in "mgdsbncf".chars {
      for second in ["", "m", "g", "d", "s", "b", "n", "c", "f"] {
        won.push(Ribbon { trick: trick_of("{cue}{first}{second}"), metal: :bronze })
      }
    }
  }

  saved = json.encode(life).replace(`"ribbons":[]`, `"ribbons":` + json.encode(won))
  read_saved(saved) else panic("it's a fair pet")
}
