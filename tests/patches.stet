// Random knob settings, parts, choices of voices and moves of the pedal for the tests and for
// bench/long_notes.stet. It isn't a .tests file, since a program can't import one.
import overdrive { Knob, Lane, Part, Parts }
import random
import ../plain/ensemble { Move }

// A third of the values are at an end of the knob's range. The rest are spread as a player would
// hear them, apart from envelope times, which are mostly short enough to end within a test.
pub fn random_value(knob: Knob, edit rng: random.Rng) -> F64 {
  position = rng.float()
  match rng.below(6) {
    0 => knob.low
    1 => knob.high
    else => if knob is :cutoff | :drive {
      knob.low * (knob.high / knob.low).pow(position)
    } else {
      knob.low + (knob.high - knob.low) * position.powi(if is_time(knob) { 20 } else { 1 })
    }
  }
}

// Where the filter oscillates by itself it can be chaotic, and there any rounding grows without
// limit. So this stays below that, and other tests cover the rest.
pub fn stable_value(knob: Knob, edit rng: random.Rng) -> F64 {
  random_value(knob, edit rng) * if knob == :resonance { 0.9 / knob.high } else { 1.0 }
}

// The same, but an envelope's time is from 1 to 200 ms, which is slow enough to be interpolated.
pub fn gentle_value(knob: Knob, edit rng: random.Rng) -> F64 {
  if is_time(knob) { 0.001 * (200.0).pow(rng.float()) } else { stable_value(knob, edit rng) }
}

pub fn is_time(knob: Knob) -> Bool {
  knob is :attack | :decay | :release | :filter_attack | :filter_decay | :filter_release
}

pub fn random_knob(edit rng: random.Rng) -> Knob { Knob.all[rng.below(Knob.all.size)] }

pub fn random_rate(edit rng: random.Rng) -> Int {
  [32_000, 44_100, 48_000, 96_000, 384_000][rng.below(5)]
}

// Half the values are at an end of their range.
fn random_part(part: Part, edit rng: random.Rng) -> F64 {
  position = (2.0 * rng.float() - 0.5).clamp(0.0, 1.0)
  part.low + (part.high - part.low) * position
}

// Half the time the capacitors are alike, which is when the filter rings most.
pub fn random_parts(edit rng: random.Rng) -> Parts {
  [saw_cents, pulse_cents, a, b, c, d, feedback, gain] =
    Part.all.map(part => random_part(part, edit rng)) else panic("there are eight parts")
  capacitors = if rng.chance(0.5) { [a, b, c, d] } else { [a; 4] }
  Parts { saw_cents, pulse_cents, capacitors, feedback, gain }
}

// The same, but they feed back no more than the highest 2% parts, to go with `stable_value`.
pub fn stable_parts(edit rng: random.Rng) -> Parts {
  parts = random_parts(edit rng)
  Parts { ..parts, feedback: min(parts.feedback, 1.02) }
}

// Mostly a few of the lowest voices, so that choices overlap. They come in any order, with repeats.
pub fn random_voices(edit rng: random.Rng) -> List<Lane> {
  among = [3, 6, 16][rng.below(3)]
  List.filled_by(rng.between(1, among), _ => rng.below(among))
}

// They come in any order, before the sample `end`. Most are on multiples of `grid`, and some fall
// on the same sample as the one before.
pub fn random_moves(edit rng: random.Rng, grid: Int, end: Int) -> List<Move> {
  var at = 0
  List.filled_by(rng.between(1, 16), _ => {
    if rng.chance(0.7) { at = grid * rng.below(end / grid) + Int(rng.chance(0.2)) }
    Move { to: if rng.chance(0.6) { :down } else { :up }, at }
  })
}
