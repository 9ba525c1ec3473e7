// The slight differences between sixteen boards that were built from the same schematic.
import random
import ./units { voice_count }

// How far a part may be from its nominal value, as a fraction. The loosest grade sold is 20%.
pub type Tolerance = F64 where 0.0 <= it <= 0.2

// The parts in one voice. Apart from the cents, each is a multiple of its nominal value.
pub data Parts {
  saw_cents: F64,
  pulse_cents: F64,
  capacitors: [F64; 4],  // One for each stage of the filter. A larger one lowers its cutoff.
  feedback: F64,
  gain: F64,
}

// Each value in `Parts`, and its range for fitting. The capacitors are numbered as in that array.
pub table Part | low: F64 | high: F64 {
  saw_cents    | -100.0   | 100.0
  pulse_cents  | -100.0   | 100.0
  capacitor_0  | 0.5      | 2.0
  capacitor_1  | 0.5      | 2.0
  capacitor_2  | 0.5      | 2.0
  capacitor_3  | 0.5      | 2.0
  feedback     | 0.0      | 1.5
  gain         | 0.0      | 1.5
}

pub fn Parts.value(self, part: Part) -> F64 {
  match part {
    :saw_cents => @saw_cents
    :pulse_cents => @pulse_cents
    :capacitor_0 => @capacitors[0]
    :capacitor_1 => @capacitors[1]
    :capacitor_2 => @capacitors[2]
    :capacitor_3 => @capacitors[3]
    :feedback => @feedback
    :gain => @gain
  }
}

// The first part that's out of its range. A NaN always is.
pub fn Parts.bad_part(self) -> Part? {
  Part.all.first_where(part => not part.low <= @value(part) <= part.high)
}

// Oscillators get tuned after they're built, so each 1% of tolerance leaves only a cent of error.
const cents_per_tolerance = 100.0

// The same seed gives the same parts, and a tolerance only scales their errors.
pub fn pick_parts(seed: u64, tolerance: Tolerance) -> [Parts; voice_count] {
  var rng = random.new(seed)
  var voices = [pick_voice(edit rng, tolerance); voice_count]
  for edit parts in voices[1..] { parts = pick_voice(edit rng, tolerance) }
  voices
}

fn pick_voice(edit rng: random.Rng, tolerance: Tolerance) -> Parts {
  saw_cents = cents_per_tolerance * error(edit rng, tolerance)
  pulse_cents = cents_per_tolerance * error(edit rng, tolerance)
  var capacitors = [1.0; 4]
  for edit capacitor in capacitors { capacitor += error(edit rng, tolerance) }
  feedback = 1.0 + error(edit rng, tolerance)
  Parts { saw_cents, pulse_cents, capacitors, feedback, gain: 1.0 + error(edit rng, tolerance) }
}

fn error(edit rng: random.Rng, tolerance: Tolerance) -> F64 {
  tolerance * (2.0 * rng.float() - 1.0)
}
