import ./life { Life, read_saved }
import ./spelling { tape_of, trick_of }
import ./teaching { counts_of, offer, protect, taught, with_tricks }

fn card_of(tricks: [Str]) -> Card {
  var made = Card()
  for letters in tricks { made.add(trick_of(letters)) }
  made
}

test "a second trick with a cue is refused, and so is a fourth trick" {
  expect card_of(["db"]).refusal(trick_of("ds")) == :cue_taken
  expect card_of(["db", "mcn"]).refusal(trick_of("fc")) is none
  expect card_of(["db", "mcn", "fc"]).refusal(trick_of("sg")) == :full
  expect card_of(["db", "ds", "mcn", "fc", "sg"]) == card_of(["db", "mcn", "fc"])
}

test "dropping a trick spares another that has its cue" {
  var held = card_of(["db", "mcn", "fc"])
  held.drop(trick_of("ds"))
  held.drop(trick_of("mcn"))
  expect held == card_of(["db", "fc"])
}

test "a pet that was saved before there were tricks keeps everything, and has an empty card" {
  moments =
    List.filled_by(36, i => `{"activity":"nap","number":` + "{i + 1}" + `,"is_protected":true}`)
  saved = `{"name":"Dolby","tape":{"moments":[`
    + moments.join(",")
    + `],"head":7,"latest_number":36},`
    + `"day":5,"diary":[{"activity":"nap","cause":"owner"},{"activity":"nap","cause":"itself"},`
    + `{"activity":"nap","cause":"itself"}],"stickers":["disco_bath"]}`
  kept = read_saved(saved) else panic("it should open")
  expect kept.name == "Dolby" and kept.day == 5 and kept.diary.size == 3
  expect kept.tape.head == 7
    and kept.tape.moments.all(it => it.is_protected and it.activity == :nap)
  expect kept.stickers == [:disco_bath] and kept.card == Card()
}

test "a card is saved with the pet, and one that breaks the rules isn't read" {
  var saved = Life()
  for letters in ["db", "mcn"] { _ = saved.apply(:add_trick(trick_of(letters)), Life()) }
  text = json.encode(saved)
  expect read_saved(text) == saved and saved.card == card_of(["db", "mcn"])
  (sound, damaged) = each(
    (`"cue":"meal"`, `"cue":"dance"`),
    (`"cue":"meal"`, `"cue":"daydream"`),
    (`["bath"]`, `[]`),
    (`["bath"]`, `["bath","bath","bath"]`),
    (`"count":0`, `"count":-1`),
  )
  expect text.contains(sound) and read_saved(text.replace(sound, damaged)) is none
}

test "a count goes up with each turn, until the cue is offered" {
  var life = taught()
  offer(edit life, "mmmm")
  expect counts_of(life) == [4]
  offer(edit life, "d")
  expect counts_of(life) == [0] and knows(life.tape, trick_of("db"))
}

test "thunder is a turn of its own, and its fright isn't an offer" {
  var life = with_tricks(Life(), ["fc"])
  offer(edit life, "mmmmmm")
  expect counts_of(life) == [6]
  (last, count) = each(("m", 8), ("s", 0))
  offer(edit life, last)
  expect counts_of(life) == [count]
}

test "Leave be isn't an offer, even if the pet begins with the cue" {
  var life = with_tricks(Life(), ["sd"])
  offer(edit life, ".")
  expect life.diary[0].activity == :song and counts_of(life) == [1]
}

test "a trick that's learned in a turn isn't counted until the next" {
  var life = with_tricks(Life.with_tape(tape_of("mgcd")), ["db"])
  offer(edit life, "b")
  expect knows(life.tape, trick_of("db")) and counts_of(life) == [0]
  offer(edit life, "m")
  expect counts_of(life) == [1]
}

test "recording over a trick ends its count, unless it's protected" {
  var life = taught()
  offer(edit life, "mmmmmmmm")
  expect counts_of(life) == [9]
  is_protected = each(false, true)
  if is_protected { protect(edit life, 17, 18) }
  offer(edit life, "m")
  expect counts_of(life) == [if is_protected { 10 } else { 0 }]
  expect life.tape.moments.any(it => it.number == 19) == is_protected
}

test "with eleven moments free a count stays, but the cue still ends it" {
  var life = taught()
  protect(edit life, 0, 23)
  offer(edit life, "m")
  expect counts_of(life) == [1]
  protect(edit life, 24, 24)
  offer(edit life, "m")
  expect counts_of(life) == [1]
  offer(edit life, "d")
  expect counts_of(life) == [0]
}

// A card on which dance → bath has this count, and perhaps a ribbon.
fn practiced(count: Size, held: Metal?) -> Card {
  trick = trick_of("db")
  Card {
    lines: [Line { trick, count }],
    ribbons: if held is some(metal) { [Ribbon { trick, metal }] } else { [] },
  }
}

test "bronze is won from 4, silver from 12 and gold from 28" {
  won = [0, 3, 4, 11, 12, 27, 28, 1000].map(
    count => practiced(count, none).prize(taught().tape, :dance)?.metal.name else "-"
  )
  expect won.join(" ") == "- - bronze bronze silver silver gold gold"
}

test "only the cue of a known trick wins" {
  held = practiced(28, none)
  expect held.prize(Life().tape, :dance) is none
  expect held.prize(taught().tape, :bath) is none and held.prize(taught().tape, none) is none
}

test "a trick keeps its best ribbon, even if the turn that wins it loses the trick" {
  (count, best) = each((4, Metal.silver), (12, Metal.silver), (28, Metal.gold))
  var held = practiced(count, :silver)
  held.score(taught().tape, :dance, Life().tape)
  expect held == practiced(0, best)
}

test "another answer to the same cue has a ribbon of its own" {
  var held = practiced(0, :gold)
  held.drop(trick_of("db"))
  held.add(trick_of("dc"))
  for _ in 0..4 { held.score(Life().tape, :meal, Life().tape) }
  held.score(Life().tape, :dance, Life().tape)
  expect held.ribbons == [
    Ribbon { trick: trick_of("db"), metal: :gold },
    Ribbon { trick: trick_of("dc"), metal: :bronze },
  ]
}

test "thunder's fright wins no ribbon" {
  var life = with_tricks(Life(), ["fc"])
  offer(edit life, "mmmmmmm")
  expect counts_of(life) == [8] and life.card.ribbons.is_empty()
}
