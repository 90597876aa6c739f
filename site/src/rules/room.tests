expect fit(39, 40) == :spare(1) and fit(39, 39) == :spare(0) and fit(39, 33) == :over(6)

expect read_room("") is none and read_room("  ") is none
expect read_room(" 040 ") == 40

test "each whole number from 1 to 160 is a room" {
  for number in 1..=160 { expect read_room("{number}") == number }
}

test "text that isn't a whole number from 1 to 160 is refused as a room" {
  text = each("0", "161", "3.5", "-4", "1e2", "3 5", "40 steps", "x", "99999999999999999999999")
  expect read_room(text) fails NotARoom {}
}
