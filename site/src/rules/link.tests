import ./examples { Example }

test "any chimes come back from their link, which needs no escapes" (written: Score) {
  fragment = write(written)
  expect read(fragment) == written
  expect fragment.bytes.all(c => c is 'a'..='z' | 'A'..='Z' | '0'..='9' | '-' | '_' | '=')
}

test "a link reads back, but not once it's cut short" (example: Example) {
  fragment = write(example.score())
  expect read(fragment) == example.score()
  expect read(fragment.first_bytes(fragment.size - 4)) is none
}
