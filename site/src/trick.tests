import ./spelling { tape_of, trick_of }

test "a trick is known if the forecast begins with its whole answer" {
  tape = tape_of("dbsgc")
  expect knows(tape, trick_of("db")) and knows(tape, trick_of("dbs"))
  for letters in ["ds", "dbg", "dsb", "dd", "bd", "mg"] {
    expect not knows(tape, trick_of(letters))
  }
}
