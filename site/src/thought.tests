import ./spelling { letters_of, tape_of }
import ./tape { Stretch }

test "a cue is recorded before it's matched, even over its own match" {
  var tape = tape_of("db")
  expect imagine(tape, :dance).thought.run == Run { end: 0, size: 1 }
  tape.wind(-2)
  cued = imagine(tape, :dance)
  expect cued.place == 0 and cued.replaced == tape.moments[0]
  expect letters_of(cued.thought.tape) == "db" and cued.thought.run is none
}

test "with the whole tape protected, no cue changes what the pet thinks" (cue: Deed) {
  var tape = tape_of("mgmdb")
  tape.set_protected(Stretch { first: 0, last: 35 }, true)
  cued = imagine(tape, cue)
  expect not cued.is_recorded() and cued.replaced is none and cued.thought == think(tape)
}
