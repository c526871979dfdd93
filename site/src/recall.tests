import ./spelling { spell, tape_of }
import ./tape { Stretch }

test "it repeats what came next" { expect decide(tape_of("mngm")) == :nap }

test "a longer run beats a later one" {
  tape = tape_of("gmnsmbgm")
  expect best_run(tape) == Run { end: 1, size: 2 }
  expect decide(tape) == :nap
}

test "a tie goes to the run that was recorded latest, wherever it is on the tape" {
  var tape = tape_of("smncmbgm")
  expect decide(tape) == :bath
  tape.splice(Stretch { first: 3, last: 5 }, 0)
  expect best_run(tape) == Run { end: 1, size: 1 }
  expect decide(tape) == :bath
}

test "only its last four moments count" {
  // The first run would match five moments, and the second matches four.
  expect decide(tape_of("cmgdsn" + "fmgdsb" + "cmgds")) == :bath
  expect decide(tape_of("cmgdsn" + "ffgdsb" + "cmgds")) == :nap
}

test "a run can cross the place where the loop closes" {
  var tape = tape_of("n".repeat(35) + "g" + "mb" + "smc" + "gm")
  run = best_run(tape) else panic("no run")
  expect run.positions() == [35, 0] and decide(tape) == :bath
}

test "something that it has never felt before leaves it daydreaming" {
  expect best_run(tape_of("mgf")) is none
  expect decide(tape_of("mgf")) == :daydream
}

test "its last moments leave out a protected stretch that the head passed over" {
  var tape = tape_of("ffmgd")
  tape.set_protected(Stretch { first: 0, last: 1 }, true)
  tape.wind(-6)
  tape.record(:bath)
  tape.record(:nap)
  expect last_moments(tape) == [2, 35, 4, 3]
}

test "a splice gives it a habit that it never lived" {
  var tape = tape_of("dsmgbnd")
  expect decide(tape) == :song
  tape.splice(Stretch { first: 4, last: 4 }, 1)
  expect decide(tape) == :bath
}

// Few activities make for long runs and many ties.
type Lived = meal | game | nap

test "on a tape that's never been edited, it agrees with a search of the text" (days: [Lived]) {
  lived = "sdcb" + days[..min(days.size, 30)].map(it => it.name[..1]).join("")
  var expected = "."
  for size in 1..=4 {
    for start in 0..lived.size - size {
      if lived[start..start + size] == lived[lived.size - size..] {
        expected = lived[start + size..start + size + 1]
      }
    }
  }

  expect spell([decide(tape_of(lived))]) == expected
}
