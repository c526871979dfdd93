import test_tabs { css, wait }
import ./activity { Activity }
import ./life { Life }
import ./reading { change_unheard, chips, moment, open_life, open_page, saved_life }
import ./spelling { trick_of }
import ./teaching {
  change, counts, offer, play_a_day, press, states, taught, warnings, with_tricks,
}

with test_tabs

test "the eight deeds are offered in order, and then Leave be" {
  expect open_page().texts(css(".verb"))
    == ["Feed", "Play ball", "Dance", "Sing", "Bathe", "Tuck in", "Cuddle", "Say boo", "Leave be"]
}

test "each offer shows the tricks that it would lose, and tells a screen reader" {
  tab = open_life(with_tricks(taught(), ["mcn", "fc"]))
  expect warnings(tab) == ["Play ball: meal", "Sing: dance meal", "Leave be: dance meal"]
  expect tab.attribute("Sing", "aria-describedby") == "habit-song warning-song"
  expect tab.texts(css("#warning-song .sr-only"))
    == ["Would make Miso forget “dance → bath” and “meal → cuddle, nap”."]
  press(tab, ["Sing"])
  expect states(tab) == ["Unknown", "Unknown", "Known"]
  expect counts(tab) == ["0 turns", "0 turns", "1 turn"]
}

test "an offer warns of what the thunder after it would lose" {
  var life = with_tricks(Life(), ["fc"])
  offer(edit life, "mmmmmm")
  expect warnings(open_life(life)) == ["Sing: fright", "Cuddle: fright"]
  for pressed in [Activity.song, Activity.cuddle] {
    expect trick.knows(turn.tape_after(life.tape, pressed), life.card.lines[0].trick)
  }
}

test "offers warn before a trick is recorded over, and Protect stops that" {
  var life = taught()
  offer(edit life, "mmmmmmmm")
  tab = open_life(life)
  expect warnings(tab)
    == ["Feed", "Play ball", "Bathe", "Tuck in", "Cuddle", "Say boo", "Leave be"].map(
      it => "{it}: dance"
    )
  for target in [moment(17), moment(18), "Protect"] { tab.click(target) }
  expect not warnings(tab).has("Feed: dance")
  press(tab, ["Feed"])
  expect counts(tab) == ["10 turns"]
}

test "at night, the warnings are for tomorrow's first turn" {
  var life = taught()
  offer(edit life, "mmmm")
  life.edit_tape(:wind(15))
  tab = open_life(life)
  at_night = warnings(tab)
  expect tab.is_disabled("Feed") and at_night.has("Feed: dance")
  tab.click("Wake up")
  expect warnings(tab) == at_night
  press(tab, ["Feed"])
  expect states(tab) == ["Unknown"]
}

test "a press is refused if it would lose a trick that another tab has added unheard" {
  tab = open_life(Life())
  change_unheard(tab, (edit life) => change(edit life, :add_trick(trick_of("mcn"))))
  expect warnings(tab).is_empty()
  tab.click("Play ball")
  expect tab.is_visible("Another tab has changed the warnings. Take a look, and try again.")
  expect saved_life(tab).tape == Life().tape and warnings(tab).has("Play ball: meal")
}

test "a button shows just what the pet goes on to do" {
  tab = open_page()
  expect chips(tab, "#habit-bath") == "meal song"
    and chips(tab, "#habit-daydream") == "song dance game"
  tab.click("Bathe")
  expect tab.is_visible("Miso takes a bath, thanks to you.")
  wait(3s)
  expect tab.is_visible("Miso eats, all by itself.")
  tab.click("Skip")
  expect chips(tab, ".diary li:first-child") == "bath meal song"
}

test "pressing an offer at night does nothing, and keeps what Undo has" {
  tab = open_page()
  play_a_day(tab)
  tab.click("Wind back")
  before = saved_life(tab)
  tab.focus("Feed")
  tab.press("enter")
  expect saved_life(tab) == before and tab.is_enabled("Undo")
}

test "a double click is one turn" {
  tab = open_page()
  tab.double_click("Feed")
  wait(10s)
  expect tab.count(css(".diary [role=img]")) == 3
}
