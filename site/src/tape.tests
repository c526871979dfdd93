import ./spelling { letters_of, tape_of }

test "moments are recorded one after another" {
  tape = tape_of("mgf")
  expect letters_of(tape) == "mgf" and tape.head == 3
  expect tape.moments[..3].map(memory => memory.number) == [1, 2, 3]
}

test "once the loop is full, new moments replace the oldest" {
  expect letters_of(tape_of("m".repeat(36) + "gf")) == "gf" + "m".repeat(34)
}

test "winding back chooses what is recorded over" {
  var tape = tape_of("mfg")
  tape.wind(-2)
  tape.record(:cuddle)
  expect letters_of(tape) == "mcg"
}

test "winding goes round the loop in both directions" {
  var tape = Tape.blank()
  tape.wind(-1)
  expect tape.head == 35
  tape.wind(74)
  expect tape.head == 1
}

test "recording passes over a protected stretch, until it's unprotected" {
  var tape = tape_of("mgdb")
  tape.set_protected(Stretch { first: 1, last: 2 }, true)
  tape.wind(-4)
  expect tape.at_risk(3) == [0, 3, 4]
  tape.record(:fright)
  tape.record(:fright)
  expect letters_of(tape) == "fgdf"

  tape.set_protected(Stretch { first: 1, last: 1 }, false)
  tape.wind(-3)
  tape.record(:nap)
  expect letters_of(tape) == "fndf"
}

test "a tape that is all protected records nothing" {
  var tape = tape_of("mg")
  tape.set_protected(Stretch { first: 0, last: 35 }, true)
  expect tape.record(:fright) is none
  expect letters_of(tape) == "mg" and tape.at_risk(12).is_empty()
}

test "the only free place is used again and again" {
  var tape = tape_of("mg")
  tape.set_protected(Stretch { first: 1, last: 35 }, true)
  tape.record(:fright)
  tape.record(:nap)
  expect letters_of(tape) == "ng" and tape.at_risk(12) == [0]
}
