import ./examples { Example }

test "a link reads back, but not once it's cut short" (example: Example) {
  fragment = write(example.score())
  expect read(fragment) == example.score()
  expect read(fragment.first_bytes(fragment.size - 4)) is none
}
