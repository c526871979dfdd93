import ./spelling { letters_of, tape_of }

test "moments are recorded one after another" {
  tape = tape_of("mgf")
  expect letters_of(tape) == "mgf" and tape.head == 3
  expect tape.moments[..3].map(memory => memory.number) == [1, 2, 3]
}

test "once the loop is full, new moments replace the oldest" {
  expect letters_of(tape_of("m".repeat(36) + "gf")) == "gf" + "m".repeat(34)
}

test "winding back chooses what is recorded over" {
  var tape = tape_of("mfg")
  tape.wind(-2)
  tape.record(:cuddle)
  expect letters_of(tape) == "mcg"
}

test "winding goes round the loop in both directions" {
  var tape = Tape.blank()
  tape.wind(-1)
  expect tape.head == 35
  tape.wind(74)
  expect tape.head == 1
}

test "recording passes over a protected stretch, until it's unprotected" {
  var tape = tape_of("mgdb")
  tape.set_protected(Stretch { first: 1, last: 2 }, true)
  tape.wind(-4)
  expect tape.at_risk(3) == [0, 3, 4]
  tape.record(:fright)
  tape.record(:fright)
  expect letters_of(tape) == "fgdf"

  tape.set_protected(Stretch { first: 1, last: 1 }, false)
  tape.wind(-3)
  tape.record(:nap)
  expect letters_of(tape) == "fndf"
}

test "a tape that is all protected records nothing" {
  var tape = tape_of("mg")
  tape.set_protected(Stretch { first: 0, last: 35 }, true)
  expect tape.record(:fright) is none
  expect letters_of(tape) == "mg" and tape.at_risk(12).is_empty()
}

test "the only free place is used again and again" {
  var tape = tape_of("mg")
  tape.set_protected(Stretch { first: 1, last: 35 }, true)
  tape.record(:fright)
  tape.record(:nap)
  expect letters_of(tape) == "ng" and tape.at_risk(12) == [0]
}

test "a stretch can be spliced in earlier or later" {
  var tape = tape_of("mgdsbn")
  tape.splice(Stretch { first: 3, last: 4 }, 1)
  expect letters_of(tape) == "msbgdn"
  tape.splice(Stretch { first: 0, last: 1 }, 5)
  expect letters_of(tape) == "bgdmsn"
}

test "splicing a stretch onto itself changes nothing" (gap: Gap) {
  var tape = tape_of("mgdsbn")
  tape.splice(Stretch { first: 1, last: 3 }, gap)
  expect (tape == tape_of("mgdsbn")) == (1 <= gap <= 4)
}

test "protection goes with a stretch that's spliced" {
  var tape = tape_of("mgd")
  tape.set_protected(Stretch { first: 2, last: 2 }, true)
  tape.splice(Stretch { first: 2, last: 2 }, 0)
  tape.wind(-3)
  tape.record(:fright)
  expect letters_of(tape) == "dfg"
}

test "when the moment at the head is cut out, the head waits at the one after it" {
  var tape = tape_of("mgdsb")
  tape.wind(-3)
  tape.splice(Stretch { first: 2, last: 2 }, 0)
  tape.record(:fright)
  expect letters_of(tape) == "dmgfb"
}

test "a splice leaves a join at each cut" {
  var tape = tape_of("mgdsbn")
  tape.splice(Stretch { first: 3, last: 4 }, 1)
  expect [0, 1, 2, 3, 4].filter(position => tape.has_join_after(position)) == [0, 2, 4]
}

test "a stretch can be spliced to either end of the tape" {
  var tape = tape_of("mgd")
  stretch = Stretch { first: 0, last: 1 }
  tape.splice(stretch, 36)
  expect letters_of(tape) == "d" + ".".repeat(33) + "mg"
  expect stretch.moved_to(36) == Stretch { first: 34, last: 35 }
  tape.splice(stretch.moved_to(36), 0)
  expect letters_of(tape) == "mgd"
}

test "a saved moment with the lowest number there is has a join before it" {
  var tape = tape_of("mgd")
  tape.moments[1].number = Int.min_value()
  expect tape.has_join_after(0)
}
