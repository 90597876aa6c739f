expect spell([:c, :rest, :high_c]) == "C - C'"
expect read_tune("c’e, g -C'") == [:high_c, :e, :g, :rest, :high_c]
expect read_tune(" ") == []
expect read_tune("C H") fails :not_a_bell('H')
expect read_tune("D'") fails :not_a_bell('\'')
expect read_tune("C''") fails :not_a_bell('\'')
expect read_tune("C".repeat(16)).size == 16
expect read_tune("C".repeat(17)) fails :too_long(17)

test "a tune reads back as it was spelled" (notes: Tune) { expect read_tune(spell(notes)) == notes }

expect toggled(tune("C D E"), 1, :g) == tune("C G E")
expect toggled(tune("C D E"), 1, :d) == tune("C - E")
expect toggled(tune("C"), 3, :g) == tune("C - - G")
expect toggled(tune("C - E"), 2, :e) == tune("C")

expect sounding(tune("- - C - D -")) == tune("C - D")
expect sounding(tune("C")) == tune("C")
expect sounding(tune("- -")).is_empty()
