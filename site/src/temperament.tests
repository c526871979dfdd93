import ./spelling { tape_of }

test "it takes seven of one thing, and a clear lead" {
  expect temperament_of(tape_of("mmmmmmg")) is none
  expect temperament_of(tape_of("fffgffff")) == Temperament { activity: :fright, count: 7 }
  expect temperament_of(tape_of("mg".repeat(8))) is none
}
