// Fits parts to voices, as their builder would.
import overdrive { Part, Parts, Synth }
import random
import ./instruments { perfect_parts, perfect_synth }
import ./recording { expect_finished_after, expect_same_sound, record }
import ./scores {
  choose_random_voices, fit_random_parts, play_random_notes, score_length, turn_random_knobs,
}

test "an instrument that's fitted with another's parts gives the same samples and the same log" {
  var first = Synth(48_000, 7, 0.2), second = Synth(48_000, 9, 0.2)
  for voice, parts in second.parts() { first.fit(voice, parts, at: 0) }
  start = each(0, 1500)
  sounds = [first, second].map(built => {
    var synth = copy built
    synth.turn(:resonance, 1.1, 0)
    synth.turn(:cutoff, 9000.0, start + 300, over: 1000)
    for index in 0..24 { synth.play(40 + index, 100, start + 50 * index, 900) }
    record(edit synth, start + 2500)
  })

  expect sounds[0] == sounds[1] and sounds[0].steals.size == 8
}

test "a gain of 0 silences a held note from its exact sample, and the note keeps its tail" {
  var synth = perfect_synth()
  synth.play(60, 100, 0, 20_000)
  synth.fit(0, Parts { ..synth.parts()[0], gain: 0.0 }, at: 10_000)
  expect_finished_after(synth, 39_199)
  expect record(edit synth, 10_000).left[9999] != 0.0 and synth.parts()[0].gain == 1.0
  first = record(edit synth, 1)
  expect synth.parts()[0].gain == 0.0
  rest = record(edit synth, 39_199 - 10_001)
  expect [first, rest].all(sound => (sound.left + sound.right).all(sample => sample == 0.0))
}

test "capacitors of 2 sound like a cutoff that jumps down an octave" {
  var fitted = perfect_synth()
  fitted.turn(:sweep, 0.0, 0)
  fitted.turn(:cutoff, 2000.0, 0)
  fitted.turn(:volume, 1.0, 0)
  _ = fitted.note_on(60, 100, 0)
  var turned = copy fitted
  fitted.fit(0, Parts { ..perfect_parts, capacitors: [2.0; 4] }, at: 10_000)
  turned.turn(:cutoff, 1004.3, 10_000)
  expect_same_sound(fitted, turned, 20_000)
}

// In hertz, by counting cycles.
fn pitch_of(samples: [F32]) -> F64 {
  var crossings = List<F64>()
  for at in 1..samples.size {
    (before, after) = (F64(samples[at - 1]), F64(samples[at]))
    if before < 0.0 <= after { crossings.push(F64(at) - after / (after - before)) }
  }

  48_000.0 * F64(crossings.size - 1) / (crossings[crossings.size - 1] - crossings[0])
}

test "a sawtooth that's fitted 100 cents sharp takes a held note up a semitone" {
  var synth = perfect_synth()
  synth.turn(:pulse_mix, 0.0, 0)
  synth.turn(:resonance, 0.0, 0)
  _ = synth.note_on(69, 100, 0)
  synth.fit(0, Parts { ..perfect_parts, saw_cents: 100.0 }, at: 48_000)

  // Until the filter's envelope has decayed, it keeps shifting the phase.
  expect pitch_of(record(edit synth, 48_000).left[30_000..]).is_near(440.0, 0.01)
  expect pitch_of(record(edit synth, 12_000).left).is_near(466.16, 0.01)
}

test "a voice can be fitted while it's out, and its later notes keep the parts" {
  var synth = perfect_synth()
  synth.use_voices([0], at: 0)
  synth.fit(3, Parts { ..perfect_parts, gain: 0.0 }, at: 5)
  synth.use_voices([3], at: 10)
  for index in 1..4 { _ = synth.note_on(60 + index, 100, 10 * index) }
  sound = record(edit synth, 100)
  expect sound.left.all(sample => sample == 0.0)
  expect sound.thefts() == [(61, 3, 62, true), (62, 3, 63, true)]
}

test "of two fittings of one voice on one sample, the one that was scheduled later wins" {
  var synth = perfect_synth()
  for gain in [0.3, 1.4, 0.2, 0.7] {
    synth.fit(2, Parts { ..perfect_parts, gain }, at: 5)
    synth.fit(6, Parts { ..perfect_parts, feedback: gain }, at: if gain == 1.4 { 5 } else { 4 })
  }

  _ = record(edit synth, 6)
  var expected = [perfect_parts; 16]
  (expected[2].gain, expected[6].feedback) = (0.7, 1.4)
  expect synth.parts() == expected
}

test "a refused fitting changes nothing, and one at the ends of the ranges waits for its sample" {
  var synth = perfect_synth()
  _ = record(edit synth, 100)
  small = Parts { ..perfect_parts, capacitors: [1.0, 1.0, 0.49, 1.0] }
  expect synth.fit(0, small, at: 500) fails :bad_part(:capacitor_2, _)
  expect synth.fit(0, Parts { ..perfect_parts, feedback: F64.nan() }, 500) fails :bad_part(
    :feedback, _,
  )
  expect synth.fit(0, perfect_parts, at: 99) fails :already_rendered(99)
  expect synth.fit(0, small, at: 99) fails :bad_part(:capacitor_2, _)
  expect synth.is_finished()

  capacitors = [0.5, 2.0, 0.5, 2.0]
  ends = Parts { saw_cents: -100.0, pulse_cents: 100.0, capacitors, feedback: 0.0, gain: 1.5 }
  synth.fit(0, ends, at: 500)
  expect_finished_after(synth, 401)
  _ = record(edit synth, 400)
  expect synth.parts()[0] == perfect_parts
  _ = record(edit synth, 1)
  expect synth.parts()[0] == ends
}

fn with_value(part: Part, value: F64) -> Parts {
  var values = [0.0, 0.0, 1.0, 1.0, 1.0, 1.0, 1.0, 1.0]
  values[Int(part)] = value
  [saw_cents, pulse_cents, a, b, c, d, feedback, gain] = values
  Parts { saw_cents, pulse_cents, capacitors: [a, b, c, d], feedback, gain }
}

test "each part is accepted at the ends of its range, and refused by name beyond them" {
  part = each(Part.all)
  (low, high) = match part {
    :saw_cents | :pulse_cents => (-100.0, 100.0)
    :capacitor_0 | :capacitor_1 | :capacitor_2 | :capacitor_3 => (0.5, 2.0)
    :feedback | :gain => (0.0, 1.5)
  }

  var synth = perfect_synth()
  for value in [low, high] { expect synth.fit(15, with_value(part, value), 0) succeeds }
  for value in [low - 1e-12, high + 1e-12, F64.nan(), F64.infinity()] {
    var said = ""
    synth.fit(15, with_value(part, value), 0) catch refusal { said = "{refusal}" }
    expect said == "{part.name} goes from {low} to {high}, not {value}"
  }
}

test "tiny parts are accepted, and read back as they were fitted" {
  var synth = perfect_synth()
  tiny = each(1e-11, 1e-38, 1e-320)
  parts = Parts { ..perfect_parts, saw_cents: tiny, pulse_cents: -tiny, feedback: tiny, gain: tiny }
  synth.fit(5, parts, at: 0)
  _ = record(edit synth, 1)
  expect synth.parts()[5] == parts
}

// The fittings are scheduled first, so that it would show if they used up any of the notes' ids.
test "fitting parts never changes the log" (seed: u64) {
  logs = [false, true].map(is_fitted => {
    var rng = random.new(seed), other_rng = random.new(~seed), synth = Synth(48_000, seed)
    if is_fitted { fit_random_parts(edit synth, edit other_rng) }
    _ = choose_random_voices(edit synth, edit rng)
    _ = play_random_notes(edit synth, edit rng)
    turn_random_knobs(edit synth, edit rng)
    record(edit synth, score_length).steals
  })

  expect logs[0] == logs[1]
}
