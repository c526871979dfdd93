import random
import test_tabs { BrowserTab, css }
import ./activity { all_offers }
import ./model { Model }
import ./reading { cells, moment, numbers, open_page, saved_life }
import ./teaching { add, press, states, wake_up, warning_band }
import ./words
import ./spelling

fn expect_same(tab: BrowserTab, model: Model) {
  kept = saved_life(tab)
  expect kept.tape.moments == model.moments and kept.tape.head == model.head
  expect kept.day == model.day and kept.diary.size == model.turns * 3
  expect numbers(tab) == model.moments.map(it => if it.number > 0 { "{it.number}" } else { "" })
  expect cells(tab, ".at-risk") == model.doomed()
  expect kept.card.lines.map(line => line.count) == model.tricks.map(it => it.count)
  expect states(tab).map(it => it == "Known") == model.tricks.map(it => model.knows(it.steps))
}

fn play_in_both(tab: BrowserTab, edit model: Model, offer: Offer) {
  if model.is_night() { wake_up(tab) }
  warned = tab.count(css("{warning_band(offer)} > span"))
  press(tab, [words.offer(offer)])
  model.play(offer)
  expect warned == model.forgotten.size
}

type Tool = protect | splice | wind

fn edit_in_both(tab: BrowserTab, edit model: Model, tool: Tool, first: Int, last: Int, after: Int) {
  tab.click(moment(first))
  if last != first { tab.click(moment(last)) }
  match tool {
    :protect => {
      tab.press("p")
      model.toggle_protection(first, last)
    }
    :splice => {
      tab.click("Splice")
      tab.click(moment(after))
      model.splice(first, last, after)
    }
    :wind => {
      tab.click("Wind to here")
      model.head = first
    }
  }
}

test "the page agrees with a plain model, through two days of edits and a storm" with test_tabs {
  set_time_limit(240s)
  var dice = random.new(each(1, 2))
  var model = Model { moments: Life().tape.moments, head: 24 }
  tab = open_page()
  for letters in ["mcn", "fc", "sd"] {
    add(tab, letters)
    model.add(letters.chars.list().map(spelling.activity_of))
  }

  while model.day < 3 {
    for _ in 0..2 {
      before = copy model
      first = dice.below(36)
      last = min(first + dice.below(14), 35)
      edit_in_both(tab, edit model, Tool.all[dice.below(3)], first, last, dice.below(36))
      expect_same(tab, model)

      // Winds are undone a spell at a time, which pencil.tests covers.
      if model.moments != before.moments and dice.below(4) == 0 {
        tab.click("Undo")
        model = before
        expect_same(tab, model)
      }
    }

    play_in_both(tab, edit model, all_offers[dice.below(all_offers.size)])
    expect tab.is_disabled("Undo")
    expect_same(tab, model)
  }
}
