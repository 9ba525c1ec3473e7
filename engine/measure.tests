// What the tests listen with.
import math { tau }

pub const rate = 48_000

// The amplitude of one sine in a sound. It's exact if the sound holds a whole number of its cycles.
pub fn amplitude_at(samples: [F32], hertz: F64) -> F64 {
  var real = 0.0, imaginary = 0.0
  for at, sample in samples {
    angle = tau * hertz * F64(at) / F64(rate)
    real += F64(sample) * angle.cos()
    imaginary += F64(sample) * angle.sin()
  }

  2.0 * real.hypot(imaginary) / F64(samples.size)
}
