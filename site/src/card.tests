import random
import ./activity { Offer, all_deeds }
import ./life { Change, Life, Press, read_saved }
import ./model { Model }
import ./spelling { tape_of, trick_of }
import ./tape { Stretch }
import ./teaching { change, counts_of, draw_deed, offer, protect, taught, with_tricks }

fn card_of(tricks: [Str]) -> Card {
  var made = Card()
  for letters in tricks { made.add(trick_of(letters)) }
  made
}

test "a second trick with a cue is refused, and so is a fourth trick" {
  expect card_of(["db"]).refusal(trick_of("ds")) == :cue_taken
  expect card_of(["db", "mcn"]).refusal(trick_of("fc")) is none
  expect card_of(["db", "mcn", "fc"]).refusal(trick_of("sg")) == :full
  expect card_of(["db", "ds", "mcn", "fc", "sg"]) == card_of(["db", "mcn", "fc"])
}

test "dropping a trick spares another that has its cue" {
  var held = card_of(["db", "mcn", "fc"])
  held.drop(trick_of("ds"))
  held.drop(trick_of("mcn"))
  expect held == card_of(["db", "fc"])
}

test "a pet that was saved before there were tricks keeps everything, and has an empty card" {
  moments =
    List.filled_by(36, i => `{"activity":"nap","number":` + "{i + 1}" + `,"is_protected":true}`)
  saved = `{"name":"Dolby","tape":{"moments":[`
    + moments.join(",")
    + `],"head":7,"latest_number":36},`
    + `"day":5,"diary":[{"activity":"nap","cause":"owner"},{"activity":"nap","cause":"itself"},`
    + `{"activity":"nap","cause":"itself"}],"stickers":["disco_bath"]}`
  kept = read_saved(saved) else panic("it should open")
  expect kept.name == "Dolby" and kept.day == 5 and kept.diary.size == 3
  expect kept.tape.head == 7
    and kept.tape.moments.all(it => it.is_protected and it.activity == :nap)
  expect kept.stickers == [:disco_bath] and kept.card == Card()
}

test "a card is saved with the pet, and one that breaks the rules isn't read" {
  var saved = Life()
  for letters in ["db", "mcn"] { _ = saved.apply(:add_trick(trick_of(letters)), Life()) }
  text = json.encode(saved)
  expect read_saved(text) == saved and saved.card == card_of(["db", "mcn"])
  (sound, damaged) = each(
    (`"cue":"meal"`, `"cue":"dance"`),
    (`"cue":"meal"`, `"cue":"daydream"`),
    (`["bath"]`, `[]`),
    (`["bath"]`, `["bath","bath","bath"]`),
    (`"count":0`, `"count":-1`),
  )
  expect text.contains(sound) and read_saved(text.replace(sound, damaged)) is none
}

test "a count goes up with each turn, until the cue is offered" {
  var life = taught()
  offer(edit life, "mmmm")
  expect counts_of(life) == [4]
  offer(edit life, "d")
  expect counts_of(life) == [0] and knows(life.tape, trick_of("db"))
}

test "thunder is a turn of its own, and its fright isn't an offer" {
  var life = with_tricks(Life(), ["fc"])
  offer(edit life, "mmmmmm")
  expect counts_of(life) == [6]
  (last, count) = each(("m", 8), ("s", 0))
  offer(edit life, last)
  expect counts_of(life) == [count]
}

test "Leave be isn't an offer, even if the pet begins with the cue" {
  var life = with_tricks(Life(), ["sd"])
  offer(edit life, ".")
  expect life.diary[0].activity == :song and counts_of(life) == [1]
}

test "a trick that's learned in a turn isn't counted until the next" {
  var life = with_tricks(Life.with_tape(tape_of("mgcd")), ["db"])
  offer(edit life, "b")
  expect knows(life.tape, trick_of("db")) and counts_of(life) == [0]
  offer(edit life, "m")
  expect counts_of(life) == [1]
}

test "recording over a trick ends its count, unless it's protected" {
  var life = taught()
  offer(edit life, "mmmmmmmm")
  expect counts_of(life) == [9]
  is_protected = each(false, true)
  if is_protected { protect(edit life, 17, 18) }
  offer(edit life, "m")
  expect counts_of(life) == [if is_protected { 10 } else { 0 }]
  expect life.tape.moments.any(it => it.number == 19) == is_protected
}

test "with eleven moments free a count stays, but the cue still ends it" {
  var life = taught()
  protect(edit life, 0, 23)
  offer(edit life, "m")
  expect counts_of(life) == [1]
  protect(edit life, 24, 24)
  offer(edit life, "m")
  expect counts_of(life) == [1]
  offer(edit life, "d")
  expect counts_of(life) == [0]
}

// A card on which dance → bath has this count, and perhaps a ribbon.
fn practiced(count: Size, held: Metal?) -> Card {
  trick = trick_of("db")
  Card {
    lines: [Line { trick, count }],
    ribbons: if held is some(metal) { [Ribbon { trick, metal }] } else { [] },
  }
}

test "bronze is won from 4, silver from 12 and gold from 28" {
  won = [0, 3, 4, 11, 12, 27, 28, 1000].map(
    count => practiced(count, none).prize(taught().tape, :dance)?.metal.name else "-"
  )
  expect won.join(" ") == "- - bronze bronze silver silver gold gold"
}

test "only the cue of a known trick wins" {
  held = practiced(28, none)
  expect held.prize(Life().tape, :dance) is none
  expect held.prize(taught().tape, :bath) is none and held.prize(taught().tape, none) is none
}

test "a trick keeps its best ribbon, even if the turn that wins it loses the trick" {
  (count, best) = each((4, Metal.silver), (12, Metal.silver), (28, Metal.gold))
  var held = practiced(count, :silver)
  held.score(taught().tape, :dance, Life().tape)
  expect held == practiced(0, best)
}

test "another answer to the same cue has a ribbon of its own" {
  var held = practiced(0, :gold)
  held.drop(trick_of("db"))
  held.add(trick_of("dc"))
  for _ in 0..4 { held.score(Life().tape, :meal, Life().tape) }
  held.score(Life().tape, :dance, Life().tape)
  expect held.ribbons == [
    Ribbon { trick: trick_of("db"), metal: :gold },
    Ribbon { trick: trick_of("dc"), metal: :bronze },
  ]
}

test "thunder's fright wins no ribbon" {
  var life = with_tricks(Life(), ["fc"])
  offer(edit life, "mmmmmmm")
  expect counts_of(life) == [8] and life.card.ribbons.is_empty()
}

fn steps_of(trick: Trick) -> List<Activity> {
  var steps: List<Activity> = [trick.cue]
  for activity in trick.answer { steps.push(activity) }
  steps
}

fn expect_same(life: Life, model: Model) {
  expect life.tape.moments == model.moments and life.tape.head == model.head
  expect life.card.lines.map(
    line => (steps_of(line.trick), line.count, knows(life.tape, line.trick))
  ) == model.tricks.map(kept => (kept.steps, kept.count, model.knows(kept.steps)))
  expect model.wins.all(win => life.card.ribbons.count(it => steps_of(it.trick) == win.0) == 1)
  for ribbon in life.card.ribbons {
    ranks = model.wins.filter(win => win.0 == steps_of(ribbon.trick)).map(win => win.1)
    expect ranks.max() == Int(ribbon.metal) + 1
  }
}

// Most of the tricks that this adds are known already, so that their counts get somewhere.
fn meddle(edit life: Life, edit model: Model, edit dice: random.Rng) {
  first = dice.below(36)
  last = min(first + dice.below(9), 35)
  stretch = Stretch { first, last }
  match dice.below(16) {
    0..=3 => {
      steps = model.forecast(draw_deed(edit dice))[..2 + dice.below(2)]
      if steps.has(:daydream) { return }
      change(edit life, :add_trick(trick_of(spelling.spell(steps))))
      model.add(steps)
    }
    4 | 5 => if life.card.lines.find_where(line => not knows(life.tape, line.trick))
        is some(place) {
      change(edit life, :drop_trick(copy life.card.lines[place].trick))
      _ = model.tricks.remove(place)
    }
    6 => {
      is_protected = life.tape.is_protected(stretch)
      change(edit life, :edit_tape(:set_protected(stretch, not is_protected)))
      model.toggle_protection(first, last)
    }
    7 => {
      after = dice.below(36)
      change(edit life, :edit_tape(:splice(stretch, after + 1)))
      model.splice(first, last, after)
    }
    8 => {
      change(edit life, :edit_tape(:wind(first)))
      model.head = (model.head + first) % 36
    }
    else => {}
  }
}

// An owner who's after a count heeds the warnings, and holds back each cue until it's reached.
fn choose_offer(life: Life, edit dice: random.Rng, aim: Int) -> Offer {
  var offers: List<Offer> = [none]
  for deed in all_deeds { offers.push(deed) }
  dice.shuffle(edit offers)
  careful = offers.find_where(it => {
    life.warnings(it).is_empty()
      and life.card.lines.all(line => it != line.trick.cue or line.count >= aim)
  })

  offers[if aim == 0 { 0 } else { careful else 0 }]
}

test "counts, ribbons and warnings agree with a plain model, and tricks don't sway the pet" {
  set_time_limit(240s)
  var metals = Set<Text>(), losses = 0, pauses = 0
  for seed in 0..8 {
    var dice = random.new(seed), life = Life()
    var model = Model { moments: Life().tape.moments, head: 24 }
    for _ in 0..100 {
      meddle(edit life, edit model, edit dice)
      expect_same(life, model)

      offered = choose_offer(life, edit dice, [0, 4, 12, 28][seed % 4])
      warned = life.warnings(offered).map(steps_of)
      var untrained = copy life
      for line in life.card.lines { change(edit untrained, :drop_trick(line.trick)) }
      for made in [Change.wake, Change.play(offered)] {
        change(edit life, made)
        change(edit untrained, made)
      }

      model.play(offered)
      expect warned == model.forgotten
      expect_same(life, model)
      expect (life.tape, life.diary, life.stickers)
        == (untrained.tape, untrained.diary, untrained.stickers)
      losses += warned.size
      if is_paused(life.tape) { pauses += 1 }
    }

    expect read_saved(json.encode(life)) == life
    for ribbon in life.card.ribbons { metals.add(ribbon.metal.name) }
  }

  expect metals.size == 3 and losses >= 20 and pauses >= 20
}

test "taking back one press in three agrees with a plain model" {
  set_time_limit(240s)
  var kept_ribbons = 0, storms = 0
  for seed in 0..4 {
    var dice = random.new(seed), life = Life()
    var model = Model { moments: Life().tape.moments, head: 24 }
    for _ in 0..100 {
      meddle(edit life, edit model, edit dice)
      change(edit life, :wake)
      press = Press { offer: choose_offer(life, edit dice, 4), before: life }
      earlier = copy model
      change(edit life, :play(press.offer))
      model.play(press.offer)
      if dice.below(3) == 0 {
        played = copy life
        change(edit life, :take_back(press))
        model.take_back(earlier)
        expect life.diary == press.before.diary and life.stickers == played.stickers
        expect Press { offer: press.offer, before: life }.outcome() == played
        if life.card.ribbons != press.before.card.ribbons { kept_ribbons += 1 }
        if played.diary.size == life.diary.size + 6 { storms += 1 }
      }

      expect_same(life, model)
    }
  }

  expect kept_ribbons >= 3 and storms >= 3
}
