expect spell([:c, :rest, :high_c]) == "C - C'"
expect read_tune("c’e, g -C'") == [:high_c, :e, :g, :rest, :high_c]
expect read_tune(" ") == []
expect read_tune("C H") fails :not_a_bell('H')
expect read_tune("D'") fails :not_a_bell('\'')
expect read_tune("C''") fails :not_a_bell('\'')
expect read_tune("C".repeat(16)).size == 16
expect read_tune("C".repeat(17)) fails :too_long(17)
expect read_tune("f g a bb c'") == [:f, :g, :a, :b, :b, :high_c]
expect read_tune("F G A BB C'") == [:f, :g, :a, :b, :b, :high_c]
expect read_tune("A b") == [:a, :b]

// What's written, and the bell that its writer means by it. There's none for a sharp or a flat.
fn writings() -> List<(Text, Note?)> {
  var all = List<(Text, Note?)>()
  for note in Note.all {
    all.extend([(note.letter, note), (note.letter.lower_ascii(), note)])
  }

  for letter in "ABCDEFG".chars {
    for sign in ["b", "#", "♭", "♯"] { all.push(("{letter}{sign}", none)) }
  }

  all
}

test "two written notes are read as just those bells, or else refused" {
  ((first, first_bell), (second, second_bell)) = (each(writings()), each(writings()))
  gap = each("", " ", ",")
  read: Tune? = some(read_tune("{first}{gap}{second}")) catch _ { none }
  is_joined_as_flat = first.size == 1 and first[0] is 'A'..='G' and "{gap}{second}" == "b"
  if first_bell is some(one) and second_bell is some(other) and not is_joined_as_flat {
    expect read == [one, other]
  } else {
    expect read is none
  }
}

test "a tune reads back as it was spelled" (notes: Tune) { expect read_tune(spell(notes)) == notes }

expect toggled(tune("C D E"), 1, :g) == tune("C G E")
expect toggled(tune("C D E"), 1, :d) == tune("C - E")
expect toggled(tune("C"), 3, :g) == tune("C - - G")
expect toggled(tune("C - E"), 2, :e) == tune("C")

expect without_end_rests(tune("- - C - D -")) == tune("C - D")
expect without_end_rests(tune("C")) == tune("C")
expect without_end_rests(tune("- -")).is_empty()
