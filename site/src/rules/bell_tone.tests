import ./notes

expect playback_rate(:c) == 1.0 and playback_rate(:high_c) == 2.0

// In equal temperament, these are the pitches from C5 to C6.
expect notes.bells.map(bell => (lowest_pitch * playback_rate(bell)).to_fixed(0)).join(" ")
  == "523 587 659 698 784 880 988 1047"

// How strongly one frequency is present in the first half second.
fn strength(sound: [F32], frequency: F64) -> F64 {
  var sine = 0.0, cosine = 0.0
  for i, sample in sound[..sample_rate / 2] {
    angle = tau * frequency * F64(i) / F64(sample_rate)
    sine += F64(sample) * angle.sin()
    cosine += F64(sample) * angle.cos()
  }

  sine.hypot(cosine)
}

test "the bell sounds a C, never clips, and starts and ends in silence" {
  sound = samples()
  expect strength(sound, 523.25) > 10.0 * max(strength(sound, 493.88), strength(sound, 554.37))
  expect sound.all(sample => sample.abs() < 1.0) and sound.any(sample => sample > 0.4)
  expect sound[0] == 0.0 and sound[sound.size - 1].abs() < 0.0001
}
