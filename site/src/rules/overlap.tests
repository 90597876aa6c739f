import ./notes { tune }

expect find_inside(tune("E F"), tune("C E F E F")) == 1
expect find_inside(tune("F G"), tune("C E F G")) == 2
expect find_inside(tune("G A"), tune("C E F G")) is none
expect find_inside(tune("C D"), tune("C")) is none

expect gap(tune("C D E F"), tune("E F G")) == 2
expect gap(tune("E F G"), tune("C D E F")) == 3
expect gap(tune("C C C"), tune("C C D")) == 1
expect gap(tune("C D C D C"), tune("C D C D C")) == 2

test "a tune that's empty, repeated or inside another is no host" {
  tunes = [tune("D E"), tune(""), tune("G A"), tune("C D E F"), tune("G A")]
  expect hosts_among(tunes) == [tune("C D E F"), tune("G A")]
}
