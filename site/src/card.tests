import ./life { Life, read_saved }
import ./spelling { trick_of }

fn card_of(tricks: [Str]) -> Card {
  var made = Card()
  for letters in tricks { made.add(trick_of(letters)) }
  made
}

test "a second trick with a cue is refused, and so is a fourth trick" {
  expect card_of(["db"]).refusal(trick_of("ds")) == :cue_taken
  expect card_of(["db", "mcn"]).refusal(trick_of("fc")) is none
  expect card_of(["db", "mcn", "fc"]).refusal(trick_of("sg")) == :full
  expect card_of(["db", "ds", "mcn", "fc", "sg"]) == card_of(["db", "mcn", "fc"])
}

test "dropping a trick spares another that has its cue" {
  var held = card_of(["db", "mcn", "fc"])
  held.drop(trick_of("ds"))
  held.drop(trick_of("mcn"))
  expect held == card_of(["db", "fc"])
}

test "a pet that was saved before there were tricks keeps everything, and has an empty card" {
  moments =
    List.filled_by(36, i => `{"activity":"nap","number":` + "{i + 1}" + `,"is_protected":true}`)
  saved = `{"name":"Dolby","tape":{"moments":[`
    + moments.join(",")
    + `],"head":7,"latest_number":36},`
    + `"day":5,"diary":[{"activity":"nap","cause":"owner"},{"activity":"nap","cause":"itself"},`
    + `{"activity":"nap","cause":"itself"}],"stickers":["disco_bath"]}`
  kept = read_saved(saved) else panic("it should open")
  expect kept.name == "Dolby" and kept.day == 5 and kept.diary.size == 3
  expect kept.tape.head == 7
    and kept.tape.moments.all(it => it.is_protected and it.activity == :nap)
  expect kept.stickers == [:disco_bath] and kept.card == Card()
}

test "a card is saved with the pet, and one that breaks the rules isn't read" {
  var saved = Life()
  for letters in ["db", "mcn"] { _ = saved.apply(:add_trick(trick_of(letters)), Life().tape) }
  text = json.encode(saved)
  expect read_saved(text) == saved and saved.card == card_of(["db", "mcn"])
  (sound, damaged) = each(
    (`"cue":"meal"`, `"cue":"dance"`),
    (`"cue":"meal"`, `"cue":"daydream"`),
    (`["bath"]`, `[]`),
    (`["bath"]`, `["bath","bath","bath"]`),
    (`"count":0`, `"count":-1`),
  )
  expect text.contains(sound) and read_saved(text.replace(sound, damaged)) is none
}
