// Compares one note with the plain version.
import overdrive { Knob, Parts, Synth, Tolerance }
import random
import ../plain/voice { Fitting, Solo, Turn }
import ./patches { gentle_value, random_knob, random_rate, stable_parts, stable_value }
import ./recording { record }

// On any one sample, at full volume. It's 60 dB under full scale.
const tolerance = 0.001

// Each sample of both channels, from the engine and from the plain version.
fn both_versions(
  solo: Solo,
  seed: u64,
  length: Size,
  grade: Tolerance = 0.02,
  fittings: [Fitting] = [],
) -> List<(F64, F64)> {
  var synth = Synth(solo.sample_rate, seed, grade)
  for turn in solo.turns { synth.turn(turn.knob, turn.to, turn.at, turn.over) }
  for fitting in fittings { synth.fit(fitting.voice, fitting.parts, fitting.at) }
  drawn = synth.parts()[solo.voice]

  // Notes with no length make no sound, and use up the voices before the one that's wanted.
  for _ in 0..solo.voice { synth.play(60, 100, 0, 0) }
  synth.play(solo.key, solo.velocity, solo.start, solo.end - solo.start)

  sound = record(edit synth, length)
  var pairs = List<(F64, F64)>()
  for at, (left, right) in solo.render(drawn, length, fittings) {
    pairs.extend([(F64(sound.left[at]), left), (F64(sound.right[at]), right)])
  }

  pairs
}

fn worst_error(pairs: [(F64, F64)]) -> F64 {
  pairs.map(((fast, plain)) => (fast - plain).abs()).max() else panic("there are samples")
}

// The engine's loudness over the plain version's.
fn loudness_ratio(pairs: [(F64, F64)]) -> F64 {
  (pairs.sum(pair => pair.0 * pair.0) / pairs.sum(pair => pair.1 * pair.1)).sqrt()
}

// Scales the resonance so that the voice feeds back as much as the highest 2% parts would.
fn made_stable(take solo: Solo, seed: u64, grade: Tolerance) -> Solo {
  feedback = Synth(solo.sample_rate, seed, grade).parts()[solo.voice].feedback
  for edit turn in solo.turns {
    if turn.knob == :resonance { turn.to *= 1.02 / feedback }
  }

  solo
}

fn expect_match_with_any_parts(solo: Solo, seed: u64, length: Size) {
  expect worst_error(both_versions(solo, seed, length)) <= tolerance
  expect worst_error(both_versions(made_stable(solo, seed, 0.2), seed, length, 0.2)) <= tolerance

  // These parts change every few samples, or hardly ever.
  var rng = random.new(~seed), fittings = List<Fitting>()
  gap = 1 << rng.below(12)
  for at in 0..length {
    if at == 0 or rng.below(gap) == 0 {
      fittings.push(Fitting { voice: solo.voice, parts: stable_parts(edit rng), at })
    }
  }

  expect worst_error(both_versions(solo, seed, length, fittings: fittings)) <= tolerance
}

fn solo_with(settings: [(Knob, F64)], end: Int) -> Solo {
  var turns = settings.map(((knob, to)) => Turn { knob, to, at: 0 })
  turns.push(Turn { knob: :volume, to: 1.0, at: 0 })
  Solo { sample_rate: 48_000, voice: 0, key: 45, velocity: 127, start: 3, end, turns }
}

test "a whole note matches the plain version, from its attack to the end of its tail" {
  drive = each(1.5, 50.0)
  solo = solo_with([(:drive, drive), (:resonance, 0.8), (:decay, 0.1), (:release, 0.1)], 9000)
  pairs = both_versions(solo, 1, 14_400)
  expect pairs.any(((_, plain)) => plain.abs() > 0.3)
  expect worst_error(pairs) <= tolerance
}

test "any voice matches the plain version, with its knobs anywhere and moving" (seed: u64) {
  length = 700
  var rng = random.new(seed)
  var turns = Knob.all.map(knob => Turn { knob, to: stable_value(knob, edit rng), at: 0 })
  turns.push(Turn { knob: :volume, to: 1.0, at: 0 })
  for _ in 0..12 {
    knob = random_knob(edit rng)
    over = rng.below(2) * rng.below(length)
    turns.push(Turn { knob, to: stable_value(knob, edit rng), at: rng.below(length), over })
  }

  solo = Solo {
    sample_rate: random_rate(edit rng),
    voice: rng.below(16),
    key: rng.below(128),
    velocity: rng.between(1, 127),
    start: rng.below(100),
    end: rng.between(100, length),
    turns: turns.sorted_by(turn => turn.at),
  }

  expect_match_with_any_parts(solo, seed, length)
}

test "any voice matches the plain version through slow stages and long glides" (seed: u64) {
  length = 2500
  var rng = random.new(seed)
  var turns = Knob.all.map(knob => Turn { knob, to: gentle_value(knob, edit rng), at: 0 })
  turns.push(Turn { knob: :volume, to: 1.0, at: 0 })
  for _ in 0..8 {
    (knob, over) = (random_knob(edit rng), rng.below(1 << rng.between(8, 16)))
    turns.push(Turn { knob, to: gentle_value(knob, edit rng), at: rng.below(length), over })
  }

  solo = Solo {
    sample_rate: random_rate(edit rng),
    voice: rng.below(16),
    key: rng.below(128),
    velocity: rng.between(1, 127),
    start: rng.below(100),
    end: rng.between(100, length),
    turns: turns.sorted_by(turn => turn.at),
  }

  expect_match_with_any_parts(solo, seed, length)
}

test "a voice matches the plain version with any knob very near 0" {
  knob = each(Knob.all.filter(knob => knob.low <= 0.0))
  var solo = solo_with([(:drive, 50.0), (:resonance, 0.9)], 400)
  solo.turns.push(Turn { knob, to: each(1e-4, 2e-8, 9e-11, 1e-38, 1e-320), at: 0 })
  expect worst_error(both_versions(solo, 1, 600)) <= tolerance
}

// A search found these. With spans three times as long near the stop, they were out of tolerance.
test "a resonant filter that's swept slowly up to its stop matches the plain version" {
  knobs = [
    Knob.pulse_mix,
    :pulse_width,
    :detune,
    :drive,
    :cutoff,
    :sweep,
    :tracking,
    :filter_attack,
  ]
  (seed, key, values) = each(
    (u64(2), 90, [1.0, 0.95, -98.3336, 3.982, 2831.134, 1.18934, 0.78176, 1.39066]),
    (u64(4), 102, [0.9084, 0.9136, -100.0, 2.7943, 3656.483, 1.7144, 0.4838, 2.3694]),
  )

  var settings: List<(Knob, F64)> = [(:resonance, 0.9), (:sustain, 1.0), (:spread, 1.0)]
  for i, knob in knobs { settings.push((knob, values[i])) }
  solo = Solo { ..solo_with(settings, 9999), sample_rate: 32_000, voice: 15, key, start: 5 }
  expect worst_error(both_versions(solo, seed, 6000)) <= tolerance
}

// Only the pulse's steady offset gets through, and the charges take half a second to settle on it.
test "a nearly shut filter at the highest rate matches the plain version" {
  set_time_limit(120s)
  settings: List<(Knob, F64)> = [
    (:pulse_mix, 1.0),
    (:pulse_width, 0.225),
    (:detune, -97.851),
    (:drive, 17.235),
    (:cutoff, 20.277),
    (:resonance, 0.718),
    (:sweep, -1.0),
    (:tracking, 0.0),
    (:filter_sustain, 1.0),
    (:sustain, 1.0),
    (:spread, 1.0),
  ]

  solo = Solo { ..solo_with(settings, 200_000), sample_rate: 384_000, voice: 15, key: 78 }
  expect worst_error(both_versions(solo, 110, 200_000, 0.2)) <= tolerance
}

test "a voice whose filter oscillates is as loud as the plain version, to within 1%" {
  settings: List<(Knob, F64)> = [
    (:resonance, 1.2),
    (:drive, each(0.1, 10.0)),
    (:cutoff, each(500.0, 20_000.0)),
  ]

  expect loudness_ratio(both_versions(solo_with(settings, 9999), 1, 4800)).is_near(1.0, 0.01)
}

// Over the first two seconds they've been seen to differ by 5%, which hangs on rounding alone.
test "an oscillation that's slow to build up ends as loud as the plain version's" {
  set_time_limit(120s)
  settings: List<(Knob, F64)> = [(:resonance, 1.15), (:drive, 0.5), (:cutoff, 100.0)]
  pairs = both_versions(Solo { ..solo_with(settings, 480_000), key: 55, start: 0 }, 0, 480_000, 0.0)
  late_left = List.filled_by(240_000, at => pairs[2 * (240_000 + at)])
  expect (late_left.sum(pair => pair.1 * pair.1) / 240_000.0).sqrt().is_near(0.0474, 0.00005)
  expect loudness_ratio(late_left).is_near(1.0, 0.01)
}

fn board(capacitors: [F64; 4], feedback: F64) -> Parts {
  Parts { saw_cents: 0.0, pulse_cents: 0.0, capacitors, feedback, gain: 1.5 }
}

// A search found this. With the spans that drawn parts get, it was out of tolerance.
test "a resonant filter with small capacitors matches the plain version as its cutoff glides" {
  settings: List<(Knob, F64)> = [
    (:pulse_mix, 0.2635),
    (:pulse_width, 0.4273),
    (:detune, 32.6842),
    (:drive, 0.6527),
    (:cutoff, 344.5417),
    (:resonance, 0.3686),
    (:sweep, 6.8197),
    (:tracking, 0.5879),
    (:filter_attack, 10.0),
    (:attack, 0.0),
    (:decay, 0.0),
    (:sustain, 1.0),
    (:spread, 1.0),
  ]

  var solo = Solo {
    ..solo_with(settings, 4000),
    sample_rate: 32_000,
    voice: 15,
    key: 103,
    start: 5,
  }

  solo.turns.push(Turn { knob: :cutoff, to: 2548.0757, at: 200, over: 8696 })
  solo.turns.push(Turn { knob: :resonance, to: 0.9, at: 200, over: 24 })
  parts = Parts { ..board([0.5; 4], 1.0222), saw_cents: -42.97, pulse_cents: -73.17 }
  fitting = Fitting { voice: 15, parts, at: 0 }
  expect worst_error(both_versions(solo, 0, 4000, fittings: [fitting])) <= tolerance
}

// With the smallest capacitors and the cutoff at its stop, the loop gain is 5.3.
test "a fitted voice that oscillates is as loud as the plain version, to within 1%" {
  settings: List<(Knob, F64)> = [
    (:resonance, 1.2),
    (:drive, each(0.1, 10.0)),
    (:cutoff, each(500.0, 20_000.0)),
  ]

  fitting = Fitting { voice: 0, parts: board([each(0.5, 2.0); 4], 1.5), at: 0 }
  pairs = both_versions(solo_with(settings, 9999), 1, 4800, fittings: [fitting])
  expect loudness_ratio(pairs).is_near(1.0, 0.01)
}

// This voice's feedback is 19% high, so it starts to oscillate at a resonance of 0.84. From there
// its own tone keeps any slip in its phase, and the two versions drift apart.
test "with 20% parts, the match ends where resonance times feedback passes 1" {
  set_time_limit(120s)
  (resonance, oscillates) = each((0.77, false), (0.83, false), (0.87, true), (0.9, true))
  expect (resonance * Synth(32_000, 105, 0.2).parts()[0].feedback > 1.0) == oscillates
  settings: List<(Knob, F64)> = [
    (:resonance, resonance),
    (:drive, 0.1),
    (:cutoff, 2000.0),
    (:sweep, 2.3),
  ]
  solo = Solo { ..solo_with(settings, 50_005), sample_rate: 32_000, key: 85, start: 5 }
  pairs = both_versions(solo, 105, 50_005, 0.2)
  expect worst_error(pairs) <= if oscillates { 0.01 } else { tolerance / 10.0 }
  expect loudness_ratio(pairs).is_near(1.0, 0.01)
}

// Swapping capacitors in a quick rhythm can pump a filter, as a child does a swing, until it makes
// a tone out of any rounding. So this is the limit of the rule. The ladder's tests check single
// steps.
test "where swapped capacitors pump the filter, the plain version doesn't even match itself" {
  settings: List<(Knob, F64)> = [
    (:drive, 10.0),
    (:pulse_width, 0.8),
    (:resonance, 0.9),
    (:cutoff, 12_000.0),
    (:sweep, 8.0),
    (:tracking, 0.0),
    (:filter_attack, 4.0),
  ]

  solo = solo_with(settings, 9999)
  boards = [board([2.0, 0.5, 0.5, 2.0], 1.0), board([0.5, 2.0, 0.5, 0.5], 1.0)]
  fittings = List.filled_by(1000, at => Fitting { voice: 0, parts: boards[at % 2], at })
  var rng = random.new(1), nudged = copy fittings
  for edit fitting in nudged { fitting.parts.feedback += 1e-9 * rng.float() }
  (a, b) = (solo.render(boards[0], 1000, fittings), solo.render(boards[0], 1000, nudged))
  expect worst_error(List.filled_by(1000, at => (a[at].0, b[at].0))) > 1.0

  // The engine matches until the pumping sets in, and stays of a sensible size afterward.
  pairs = both_versions(solo, 1, 1000, fittings: fittings)
  expect worst_error(pairs[..2 * 120]) <= tolerance
  expect pairs.all(((fast, _)) => fast.abs() < 8.0)
}

// A feedback that's switched about as fast as the filter rings can pump it too.
test "where a switched feedback pumps the filter, the plain version doesn't match itself either" {
  set_time_limit(120s)
  settings: List<(Knob, F64)> = [
    (:resonance, 0.92),
    (:drive, 0.5),
    (:cutoff, 12_500.0),
    (:sweep, 0.0),
    (:tracking, 0.0),
  ]
  solo = Solo { ..solo_with(settings, 96_000), key: 48, start: 0 }
  sounds = [1.0, 1.000001].map(feedback => {
    boards = [feedback, 0.0].map(switched => Parts { ..board([1.0; 4], switched), gain: 1.0 })
    fittings = List.filled_by(96_000, at => Fitting { voice: 0, parts: boards[at % 2], at })
    solo.render(boards[0], 96_000, fittings)
  })

  expect worst_error(List.filled_by(96_000, at => (sounds[0][at].0, sounds[1][at].0))) > tolerance
}
