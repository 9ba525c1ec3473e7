// Compares one note with the plain version.
import overdrive { Knob, Parts, Synth, Tolerance }
import random
import ../plain/comparison { Piece, Sound, allowed_error, worst_difference }
import ../plain/ensemble { Choice, Cue, Played }
import ../plain/voice { Fitting, Solo, Turn }
import ./instruments { loud_parts, perfect_parts }
import ./patches { gentle_value, random_knob, random_rate, stable_parts, stable_value }

// The note as a piece, in which only its own voice is in use.
fn piece_of(
  solo: Solo,
  seed: u64,
  length: Size,
  tolerance: Tolerance = 0.02,
  fittings: [Fitting] = [],
) -> Piece {
  var cues: List<Cue> = [:choose(Choice { voices: [solo.voice], at: 0 })]
  for turn in solo.turns { cues.push(:turn(turn)) }
  for fitting in fittings { cues.push(:fit(fitting)) }
  (key, velocity) = (solo.key, solo.velocity)
  cues.push(:note(Played { key, velocity, at: solo.start, length: solo.end - solo.start }))
  Piece { cues, length, sample_rate: solo.sample_rate, seed, tolerance }
}

// How many times as loud the first sound is as the second.
fn loudness_ratio(a: [(F64, F64)], b: [(F64, F64)]) -> F64 { (energy(a) / energy(b)).sqrt() }

fn energy(sound: [(F64, F64)]) -> F64 { sound.sum(((left, right)) => left * left + right * right) }

fn left_alone(sound: [(F64, F64)]) -> Sound { sound.map(((left, _)) => (left, 0.0)) }

// Scales the resonance so that the voice feeds back as much as the highest 2% parts would.
fn made_stable(take solo: Solo, seed: u64, tolerance: Tolerance) -> Solo {
  feedback = Synth(solo.sample_rate, seed, tolerance).parts()[solo.voice].feedback
  for edit turn in solo.turns {
    if turn.knob == :resonance { turn.to *= 1.02 / feedback }
  }

  solo
}

fn expect_match_with_any_parts(solo: Solo, seed: u64, length: Size) {
  expect piece_of(solo, seed, length).worst_error() <= allowed_error
  expect piece_of(made_stable(solo, seed, 0.2), seed, length, 0.2).worst_error() <= allowed_error

  // These parts change every few samples, or hardly ever.
  var rng = random.new(~seed), fittings = List<Fitting>()
  gap = 1 << rng.below(12)
  for at in 0..length {
    if at == 0 or rng.below(gap) == 0 {
      fittings.push(Fitting { voice: solo.voice, parts: stable_parts(edit rng), at })
    }
  }

  expect piece_of(solo, seed, length, fittings: fittings).worst_error() <= allowed_error
}

fn solo_with(settings: [(Knob, F64)], end: Int) -> Solo {
  var turns = settings.map(((knob, to)) => Turn { knob, to, at: 0 })
  turns.push(Turn { knob: :volume, to: 1.0, at: 0 })
  Solo { sample_rate: 48_000, voice: 0, key: 45, velocity: 127, start: 3, end, turns }
}

test "a whole note matches the plain version, from its attack to the end of its tail" {
  drive = each(1.5, 50.0)
  solo = solo_with([(:drive, drive), (:resonance, 0.8), (:decay, 0.1), (:release, 0.1)], 9000)
  (real, plain) = piece_of(solo, 1, 14_400).both_versions()
  expect plain.any(((left, right)) => max(left.abs(), right.abs()) > 0.3)
  expect worst_difference(real, plain) <= allowed_error
}

test "any voice matches the plain version, with its knobs anywhere and moving" (seed: u64) {
  length = 700
  var rng = random.new(seed)
  var turns = Knob.all.map(knob => Turn { knob, to: stable_value(knob, edit rng), at: 0 })
  turns.push(Turn { knob: :volume, to: 1.0, at: 0 })
  for _ in 0..12 {
    knob = random_knob(edit rng)
    over = rng.below(2) * rng.below(length)
    turns.push(Turn { knob, to: stable_value(knob, edit rng), at: rng.below(length), over })
  }

  solo = Solo {
    sample_rate: random_rate(edit rng),
    voice: rng.below(16),
    key: rng.below(128),
    velocity: rng.between(1, 127),
    start: rng.below(100),
    end: rng.between(100, length),
    turns: turns.sorted_by(turn => turn.at),
  }

  expect_match_with_any_parts(solo, seed, length)
}

test "any voice matches the plain version through slow stages and long glides" (seed: u64) {
  length = 2500
  var rng = random.new(seed)
  var turns = Knob.all.map(knob => Turn { knob, to: gentle_value(knob, edit rng), at: 0 })
  turns.push(Turn { knob: :volume, to: 1.0, at: 0 })
  for _ in 0..8 {
    (knob, over) = (random_knob(edit rng), rng.below(1 << rng.between(8, 16)))
    turns.push(Turn { knob, to: gentle_value(knob, edit rng), at: rng.below(length), over })
  }

  solo = Solo {
    sample_rate: random_rate(edit rng),
    voice: rng.below(16),
    key: rng.below(128),
    velocity: rng.between(1, 127),
    start: rng.below(100),
    end: rng.between(100, length),
    turns: turns.sorted_by(turn => turn.at),
  }

  expect_match_with_any_parts(solo, seed, length)
}

test "a voice matches the plain version with any knob very near 0" {
  knob = each(Knob.all.filter(knob => knob.low <= 0.0))
  var solo = solo_with([(:drive, 50.0), (:resonance, 0.9)], 400)
  solo.turns.push(Turn { knob, to: each(1e-4, 2e-8, 9e-11, 1e-38, 1e-320), at: 0 })
  expect piece_of(solo, 1, 600).worst_error() <= allowed_error
}

// A search found these. With spans three times as long near the stop, they strayed too far.
test "a resonant filter that's swept slowly up to its stop matches the plain version" {
  knobs = [
    Knob.pulse_mix,
    :pulse_width,
    :detune,
    :drive,
    :cutoff,
    :sweep,
    :tracking,
    :filter_attack,
  ]
  (seed, key, values) = each(
    (u64(2), 90, [1.0, 0.95, -98.3336, 3.982, 2831.134, 1.18934, 0.78176, 1.39066]),
    (u64(4), 102, [0.9084, 0.9136, -100.0, 2.7943, 3656.483, 1.7144, 0.4838, 2.3694]),
  )

  var settings: List<(Knob, F64)> = [(:resonance, 0.9), (:sustain, 1.0), (:spread, 1.0)]
  for i, knob in knobs { settings.push((knob, values[i])) }
  solo = Solo { ..solo_with(settings, 9999), sample_rate: 32_000, voice: 15, key, start: 5 }
  expect piece_of(solo, seed, 6000).worst_error() <= allowed_error
}

// Only the pulse's steady offset gets through, and the charges take half a second to settle on it.
test "a nearly shut filter at the highest rate matches the plain version" {
  set_time_limit(120s)
  settings: List<(Knob, F64)> = [
    (:pulse_mix, 1.0),
    (:pulse_width, 0.225),
    (:detune, -97.851),
    (:drive, 17.235),
    (:cutoff, 20.277),
    (:resonance, 0.718),
    (:sweep, -1.0),
    (:tracking, 0.0),
    (:filter_sustain, 1.0),
    (:sustain, 1.0),
    (:spread, 1.0),
  ]

  solo = Solo { ..solo_with(settings, 200_000), sample_rate: 384_000, voice: 15, key: 78 }
  expect piece_of(solo, 110, 200_000, 0.2).worst_error() <= allowed_error
}

test "a voice whose filter oscillates is as loud as the plain version, to within 1%" {
  settings: List<(Knob, F64)> = [
    (:resonance, 1.2),
    (:drive, each(0.1, 10.0)),
    (:cutoff, each(500.0, 20_000.0)),
  ]

  (real, plain) = piece_of(solo_with(settings, 9999), 1, 4800).both_versions()
  expect loudness_ratio(real, plain).is_near(1.0, 0.01)
}

// Over the first two seconds they've been seen to differ by 5%, which hangs on rounding alone.
test "an oscillation that's slow to build up ends as loud as the plain version's" {
  set_time_limit(120s)
  settings: List<(Knob, F64)> = [(:resonance, 1.15), (:drive, 0.5), (:cutoff, 100.0)]
  solo = Solo { ..solo_with(settings, 480_000), key: 55, start: 0 }
  (real, plain) = piece_of(solo, 0, 480_000, 0.0).both_versions()
  (late_real, late_plain) = (left_alone(real[240_000..]), left_alone(plain[240_000..]))
  expect (energy(late_plain) / 240_000.0).sqrt().is_near(0.0474, 0.00005)
  expect loudness_ratio(late_real, late_plain).is_near(1.0, 0.01)
}

// A search found this. With the spans that drawn parts get, it strayed too far.
test "a resonant filter with small capacitors matches the plain version as its cutoff glides" {
  settings: List<(Knob, F64)> = [
    (:pulse_mix, 0.2635),
    (:pulse_width, 0.4273),
    (:detune, 32.6842),
    (:drive, 0.6527),
    (:cutoff, 344.5417),
    (:resonance, 0.3686),
    (:sweep, 6.8197),
    (:tracking, 0.5879),
    (:filter_attack, 10.0),
    (:attack, 0.0),
    (:decay, 0.0),
    (:sustain, 1.0),
    (:spread, 1.0),
  ]

  var solo = Solo {
    ..solo_with(settings, 4000),
    sample_rate: 32_000,
    voice: 15,
    key: 103,
    start: 5,
  }

  solo.turns.push(Turn { knob: :cutoff, to: 2548.0757, at: 200, over: 8696 })
  solo.turns.push(Turn { knob: :resonance, to: 0.9, at: 200, over: 24 })
  parts = Parts { ..loud_parts([0.5; 4], 1.0222), saw_cents: -42.97, pulse_cents: -73.17 }
  fitting = Fitting { voice: 15, parts, at: 0 }
  expect piece_of(solo, 0, 4000, fittings: [fitting]).worst_error() <= allowed_error
}

// With the smallest capacitors and the cutoff at its stop, the loop gain is 5.3.
test "a fitted voice that oscillates is as loud as the plain version, to within 1%" {
  settings: List<(Knob, F64)> = [
    (:resonance, 1.2),
    (:drive, each(0.1, 10.0)),
    (:cutoff, each(500.0, 20_000.0)),
  ]

  fitting = Fitting { voice: 0, parts: loud_parts([each(0.5, 2.0); 4], 1.5), at: 0 }
  (real, plain) = piece_of(solo_with(settings, 9999), 1, 4800, fittings: [fitting]).both_versions()
  expect loudness_ratio(real, plain).is_near(1.0, 0.01)
}

// This voice's feedback is 19% high, so it starts to oscillate at a resonance of 0.84. From there
// its own tone keeps any slip in its phase, and the two versions drift apart.
test "with 20% parts, the match ends where resonance times feedback passes 1" {
  set_time_limit(120s)
  (resonance, oscillates) = each((0.77, false), (0.83, false), (0.87, true), (0.9, true))
  expect (resonance * Synth(32_000, 105, 0.2).parts()[0].feedback > 1.0) == oscillates
  settings: List<(Knob, F64)> = [
    (:resonance, resonance),
    (:drive, 0.1),
    (:cutoff, 2000.0),
    (:sweep, 2.3),
  ]
  solo = Solo { ..solo_with(settings, 50_005), sample_rate: 32_000, key: 85, start: 5 }
  (real, plain) = piece_of(solo, 105, 50_005, 0.2).both_versions()
  expect worst_difference(real, plain) <= if oscillates { 0.01 } else { allowed_error / 10.0 }
  expect loudness_ratio(real, plain).is_near(1.0, 0.01)
}

// Swapping capacitors in a quick rhythm can pump a filter, as a child does a swing, until it makes
// a tone out of any rounding. So this is the limit of the rule. The ladder's tests check single
// steps.
test "where swapped capacitors pump the filter, the plain version doesn't even match itself" {
  settings: List<(Knob, F64)> = [
    (:drive, 10.0),
    (:pulse_width, 0.8),
    (:resonance, 0.9),
    (:cutoff, 12_000.0),
    (:sweep, 8.0),
    (:tracking, 0.0),
    (:filter_attack, 4.0),
  ]

  solo = solo_with(settings, 9999)
  boards = [loud_parts([2.0, 0.5, 0.5, 2.0], 1.0), loud_parts([0.5, 2.0, 0.5, 0.5], 1.0)]
  fittings = List.filled_by(1000, at => Fitting { voice: 0, parts: boards[at % 2], at })
  var rng = random.new(1), nudged = copy fittings
  for edit fitting in nudged { fitting.parts.feedback += 1e-9 * rng.float() }
  (real, plain) = piece_of(solo, 1, 1000, fittings: fittings).both_versions()
  other = piece_of(solo, 1, 1000, fittings: nudged).plain_version()
  expect worst_difference(left_alone(plain), left_alone(other)) > 1.0

  // The engine matches until the pumping sets in, and stays of a sensible size afterward.
  expect worst_difference(real[..120], plain[..120]) <= allowed_error
  expect real.all(((left, right)) => left.abs() < 8.0 and right.abs() < 8.0)
}

// A feedback that's switched about as fast as the filter rings can pump it too.
test "where a switched feedback pumps the filter, the plain version doesn't match itself either" {
  set_time_limit(120s)
  settings: List<(Knob, F64)> = [
    (:resonance, 0.92),
    (:drive, 0.5),
    (:cutoff, 12_500.0),
    (:sweep, 0.0),
    (:tracking, 0.0),
  ]
  solo = Solo { ..solo_with(settings, 96_000), key: 48, start: 0 }
  sounds = [1.0, 1.000001].map(feedback => {
    boards = [feedback, 0.0].map(switched => Parts { ..perfect_parts, feedback: switched })
    fittings = List.filled_by(96_000, at => Fitting { voice: 0, parts: boards[at % 2], at })
    left_alone(piece_of(solo, 0, 96_000, fittings: fittings).plain_version())
  })

  expect worst_difference(sounds[0], sounds[1]) > allowed_error
}
