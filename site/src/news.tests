import test_tabs { BrowserTab, css, wait }
import ./life { Life }
import ./reading { moment, open_life }
import ./teaching { counts, offer, press, ribbons_of, states, taught, with_tricks }

with test_tabs

const two_forgotten = "Miso has forgotten “dance → bath” and “meal → cuddle, nap”."
const bronze_won = "Miso wins a bronze ribbon for “dance → bath”!"

fn news_count(tab: BrowserTab) -> Int { tab.count(css(".toast"), showing: "Miso") }

test "the page says what's forgotten once the turn has been acted out" {
  tab = open_life(with_tricks(taught(), ["mcn", "fc"]))
  tab.click("Sing")
  wait(7s)
  expect news_count(tab) == 0
  wait(1s)
  expect tab.is_visible(two_forgotten) and news_count(tab) == 1
}

test "it says so once, however the acting is cut short" {
  set_time_limit(120s)
  tab = open_life(with_tricks(taught(), ["mcn", "fc"]))
  tab.click("Sing")
  tab.click(each("Skip", "Say boo", "Wind back", "Play the tape", moment(0)))
  expect tab.is_visible(two_forgotten)
  tab.click("Wind on")
  expect tab.count(css(".toast"), showing: two_forgotten) == 1
}

test "it says what the thunder lost, and nothing if a trick was unknown or is kept" {
  var life = with_tricks(Life(), ["fc", "bf"])
  offer(edit life, "mmmmmm")
  tab = open_life(life)
  pressed = each("Sing", "Feed")
  press(tab, [pressed])
  expect tab.is_visible("Miso has forgotten “fright → cuddle”.") == (pressed == "Sing")
  expect news_count(tab) == if pressed == "Sing" { 1 } else { 0 }
}

test "a trick that the turn loses and the thunder brings back is warned of, and told" {
  var life = with_tricks(Life(), ["mc"])
  offer(edit life, "mmmmmm")
  tab = open_life(life)
  expect tab.is_visible(css("#warning-game .band"))
  press(tab, ["Play ball"])
  expect tab.is_visible("Miso forgot “meal → cuddle”, until the thunder jogged its memory.")
  expect states(tab) == ["Known"] and counts(tab) == ["0 turns"]
}

fn ready_for_bronze(feeds: Int) -> BrowserTab {
  var life = taught()
  offer(edit life, "m".repeat(feeds))
  life.wake()
  open_life(life)
}

test "a ribbon is presented once the pet has performed, and before any thunder" {
  set_time_limit(120s)
  tab = ready_for_bronze(each(4, 6))
  tab.click("Dance")
  wait(7s)
  expect not tab.is_visible(bronze_won) and ribbons_of(tab).is_empty()
  expect tab.count(css(".ceremony, .pinned")) == 0
  wait(1s)
  expect tab.is_visible(bronze_won) and ribbons_of(tab) == ["Bronze for dance → bath"]
  expect tab.count(css(".ceremony .bronze, .pinned .bronze")) == 2
  wait(5s)
  expect tab.count(css(".ceremony")) == 0 and tab.count(css(".pinned")) == 1
}

test "Skip doesn't skip the ceremony, and a reload doesn't lose the ribbon" {
  tab = ready_for_bronze(4)
  tab.click("Dance")
  is_skipped = each(true, false)
  if is_skipped { tab.click("Skip") } else { tab.reload() }
  expect tab.is_visible(bronze_won) == is_skipped and ribbons_of(tab) == ["Bronze for dance → bath"]
}

test "a new pet isn't given the last one's ceremony" {
  tab = ready_for_bronze(4)
  for target in ["Dance", "How it works", "Start a new pet", "Say goodbye"] { tab.click(target) }
  expect news_count(tab) == 0 and tab.count(css(".ceremony, .pinned")) == 0
}
