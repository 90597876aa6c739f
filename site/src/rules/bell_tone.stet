// The sound of a struck bell, made by adding up its partials.
import math { tau }
import ./notes { Note }

pub const sample_rate = 44_100

// The lowest bell is the C above middle C. The others are the same sound played faster.
const lowest_pitch = 523.25
const seconds = 3
const attack_seconds = 0.002

// These are the partials that a bell founder tunes, and some higher ones that give the clang. The
// higher one is, the sooner it fades. The second prime beats slowly against the first.
table Partial  | ratio: F64 | level: F64 | half_life: F64 {
  hum          | 0.5        | 0.14       | 0.8
  prime        | 1.0        | 0.26       | 0.5
  second_prime | 1.003      | 0.08       | 0.55
  tierce       | 1.19       | 0.06       | 0.22
  quint        | 1.5        | 0.03       | 0.2
  nominal      | 2.0        | 0.2        | 0.28
  twelfth      | 2.99       | 0.1        | 0.12
  upper_octave | 4.09       | 0.07       | 0.07
  clang        | 5.43       | 0.05       | 0.025
}

pub fn samples() -> List<F32> {
  List.filled_by(seconds * sample_rate, i => F32(level_at(F64(i) / F64(sample_rate))))
}

// It fades in and out, since a sudden edge is heard as a click.
fn level_at(time: F64) -> F64 {
  var level = 0.0
  for partial in Partial.all {
    wave = (tau * lowest_pitch * partial.ratio * time).sin()
    level += wave * partial.level * (-time / partial.half_life).exp2()
  }

  level * min(time / attack_seconds, 1.0) * min(F64(seconds) - time, 1.0)
}

// How much faster than the lowest bell this one's sound is played.
pub fn playback_rate(bell: Note) -> F64 { (F64(bell.semitones else 0) / 12.0).exp2() }
