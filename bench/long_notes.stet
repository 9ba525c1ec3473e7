// Compares long notes with the plain version, which would take too long in an unoptimized test.
//
// It takes the number of notes, and then a range for each one's resonance times its voice's
// feedback, such as `100 0.8 0.92`. It prints the worst error, and exits with 1 if that's too much.
// With `dark` after those, the filters are nearly shut, and the notes last until they've settled.
// With `fitted`, the voice gets parts from the whole of their ranges, and they change as it plays.
import overdrive { Knob, Part, Parts, Steal, Synth, Tolerance }
import random
import ../plain/voice { Fitting, Solo, Turn }

const tolerance = 0.001

// A search finds errors about three times those of a few random dark notes, so they get less room.
const dark_tolerance = 0.0003

fn spread_between(low: F64, high: F64, edit rng: random.Rng) -> F64 {
  low * (high / low).pow(rng.float())
}

// Half the patches are the kind that strays furthest: a high note, with a slow sweep near the stop.
fn random_value(knob: Knob, is_bright: Bool, edit rng: random.Rng) -> F64 {
  match knob {
    :volume => 1.0
    :attack => spread_between(0.001, 0.1, edit rng)
    :filter_attack if is_bright => spread_between(0.1, 3.0, edit rng)
    :decay | :release | :filter_attack | :filter_decay | :filter_release =>
      spread_between(0.001, 3.0, edit rng)
    :drive => spread_between(knob.low, knob.high, edit rng)
    :cutoff => spread_between(if is_bright { 2000.0 } else { knob.low }, knob.high, edit rng)
    :sweep if is_bright => 4.0 * rng.float() - 2.0
    else => knob.low + (knob.high - knob.low) * rng.float()
  }
}

// A lopsided pulse that's driven hard has a steady offset, and little else passes such a filter.
// The charges creep up on that by tiny steps, where rounding does the most harm.
fn dark_value(knob: Knob, edit rng: random.Rng) -> F64 {
  match knob {
    :pulse_mix | :sustain | :filter_sustain | :spread => 1.0
    :drive => spread_between(5.0, knob.high, edit rng)
    :cutoff => spread_between(knob.low, 40.0, edit rng)
    :sweep => -2.0 * rng.float()
    :tracking => 0.0
    else => random_value(knob, is_bright: false, edit rng)
  }
}

// Half the values are at an end of their range, and half the time the capacitors are alike.
fn random_parts(feedback: F64, edit rng: random.Rng) -> Parts {
  values = Part.all.map(part => {
    part.low + (part.high - part.low) * (2.0 * rng.float() - 0.5).clamp(0.0, 1.0)
  })

  [saw_cents, pulse_cents, a, b, c, d, _, _] = values else panic("there are eight parts")
  capacitors = if rng.chance(0.5) { [a, b, c, d] } else { [a; 4] }
  Parts { saw_cents, pulse_cents, capacitors, feedback, gain: Part.gain.high }
}

// The parts change a few times, or never. Some notes have them fitted again on every sample.
fn random_fittings(voice: Int, feedback: F64, length: Size, edit rng: random.Rng) -> List<Fitting> {
  (changes, is_restless) = (rng.below(2) * rng.below(20), rng.chance(0.3))
  var fittings = List<Fitting>(), parts = random_parts(feedback, edit rng)
  for at in 0..length {
    is_new = at == 0 or rng.below(length) < changes
    if is_new { parts = random_parts(feedback, edit rng) }
    if is_new or is_restless { fittings.push(Fitting { voice, parts, at }) }
  }

  fittings
}

fn worst_error(seed: u64, low: F64, high: F64, is_dark: Bool, is_fitted: Bool) -> F64 {
  var rng = random.new(seed)
  sample_rate = if is_dark {
    384_000
  } else {
    [32_000, 44_100, 48_000, 96_000, 384_000][rng.below(5)]
  }

  length = if is_dark { 270_000 } else { 60_000 }
  grade: Tolerance = if rng.chance(0.75) { 0.2 } else { 0.02 }
  var synth = Synth(sample_rate, seed, grade)
  (voice, is_bright) = (rng.below(16), rng.chance(0.5))
  parts = synth.parts()[voice]

  var turns = Knob.all.map(knob => {
    to = if is_dark { dark_value(knob, edit rng) } else { random_value(knob, is_bright, edit rng) }
    Turn { knob, to, at: 0 }
  })

  feedback = if is_fitted {
    spread_between(0.8, Part.feedback.high, edit rng)
  } else {
    parts.feedback
  }

  resonance = (low + (high - low) * rng.float()) / feedback
  turns[Int(Knob.resonance)].to = min(resonance, Knob.resonance.high)
  key = rng.between(if is_bright { 70 } else { 0 }, 127)
  solo = Solo { sample_rate, voice, key, velocity: 127, start: 5, end: length - 9995, turns }
  for turn in turns { synth.turn(turn.knob, turn.to, turn.at) }
  fittings = if is_fitted { random_fittings(voice, feedback, length, edit rng) } else { [] }
  for fitting in fittings { synth.fit(voice, fitting.parts, fitting.at) }

  // Notes with no length make no sound, and use up the voices before the one that's wanted.
  for _ in 0..voice { synth.play(60, 100, 0, 0) }
  synth.play(key, solo.velocity, solo.start, solo.end - solo.start)
  var left = List.filled(length, F32(0)), right = copy left, steals = List<Steal>(), worst = 0.0
  synth.render(edit left, edit right, edit steals)
  for at, plain in solo.render(parts, length, fittings) {
    worst = max(worst, max((F64(left[at]) - plain.0).abs(), (F64(right[at]) - plain.1).abs()))
  }

  worst
}

fn usage() -> u8 {
  Log.line("usage: long_notes COUNT LOW HIGH [dark] [fitted]")
  2
}

fn main() -> u8 {
  args = Env.args()
  (is_dark, is_fitted) = (args.any(arg => arg == "dark"), args.any(arg => arg == "fitted"))
  [count_arg, low_arg, high_arg] =
    args[..args.size - Int(is_dark) - Int(is_fitted)] else return usage()
  count = count_arg.to_u64() else return usage()
  low = low_arg.to_float() else return usage()
  high = high_arg.to_float() else return usage()
  limit = if is_dark { dark_tolerance } else { tolerance }
  var worst = 0.0, strays = 0
  for seed in 0..count {
    error = worst_error(seed, low, high, is_dark, is_fitted)
    worst = max(worst, error)
    if not error <= limit { strays += 1 }
  }

  Console.print("{strays} of {count} notes strayed, and the worst error was {worst.to_fixed(6)}")
  if strays == 0 { 0 } else { 1 }
}
