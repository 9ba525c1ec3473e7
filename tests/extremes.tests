// Tries to blow the instrument up, with all sixteen voices built from the worst parts.
import overdrive { Knob, Parts, Synth }
import random
import ./patches { random_knob, random_parts, random_rate, random_value }
import ./recording { Recording, record }

fn full_synth(sample_rate: Int, seed: u64) -> Synth {
  var synth = Synth(sample_rate, seed, tolerance: 0.2)
  synth.turn(:volume, 1.0, 0)
  synth.turn(:attack, 0.0, 0)
  synth.turn(:filter_attack, 0.0, 0)
  for voice in 0..16 { _ = synth.note_on(voice * 127 / 15, 127, 0) }
  synth
}

// A filter that ran away would pass this limit long before it reached infinity. A NaN fails it too.
// It suits these chords of different keys. Voices in unison can be louder, as pops.tests shows.
fn is_bounded(sound: Recording) -> Bool {
  (sound.left + sound.right).all(sample => sample.abs() < 16.0 * 4.0)
}

test "the output is finite at every combination of the ends of the tone knobs" {
  var synth = full_synth(each(32_000, 384_000), 1)
  knobs = [Knob.pulse_mix, :pulse_width, :detune, :drive, :cutoff, :resonance, :sweep, :tracking]
  for knob in knobs { synth.turn(knob, each(knob.low, knob.high), 0) }
  expect is_bounded(record(edit synth, 100))
}

test "the output is finite while knobs jump and notes are stolen on every sample" (seed: u64) {
  var rng = random.new(seed), synth = full_synth(random_rate(edit rng), seed)
  for at in 0..500 {
    for _ in 0..3 {
      knob = random_knob(edit rng)
      synth.turn(knob, random_value(knob, edit rng), at, rng.below(2) * rng.below(20))
    }

    if rng.chance(0.2) {
      synth.play(rng.below(128), rng.between(1, 127), at, rng.below(100))
    }
  }

  expect is_bounded(record(edit synth, 500))
}

test "the output is finite while any parts are fitted on every sample" (seed: u64) {
  var rng = random.new(seed), synth = full_synth(random_rate(edit rng), seed)
  for at in 0..300 {
    for _ in 0..4 { synth.fit(rng.below(16), random_parts(edit rng), at) }
    knob = random_knob(edit rng)
    synth.turn(knob, random_value(knob, edit rng), at, rng.below(2) * rng.below(20))
  }

  expect is_bounded(record(edit synth, 300))
}

// The top key is then as sharp as it can be, and still has to be under half the sample rate.
test "the output is finite when every voice's capacitors are slammed from end to end" {
  var synth = full_synth(32_000, 2)
  for knob in [Knob.resonance, :cutoff, :detune] { synth.turn(knob, knob.high, 0) }
  synth.turn(:drive, each(1.0, 50.0), 0)
  period = each(2, 3, 5, 16)
  boards = each([[0.5; 4], [2.0; 4]], [[0.5, 2.0, 0.5, 2.0], [2.0, 0.5, 2.0, 0.5]])
  for at in 0..600 {
    capacitors = boards[Int(2 * (at % period) < period)]
    parts = Parts { saw_cents: 100.0, pulse_cents: 100.0, capacitors, feedback: 1.5, gain: 1.5 }
    for voice in 0..16 { synth.fit(voice, parts, at) }
  }

  expect is_bounded(record(edit synth, 600))
}

// Switching a resonant filter in a steady rhythm can pump energy into it, as a child does a swing.
test "the output is finite when the cutoff is slammed from end to end" {
  var synth = full_synth(32_000, 2)
  synth.turn(:resonance, each(0.0, 1.2), 0)
  synth.turn(:drive, each(1.0, 50.0), 0)
  period = each(2, 3, 5, 16)
  open_for = each(1, period - 1)
  for at in 0..1500 {
    synth.turn(:cutoff, if at % period < open_for { 20_000.0 } else { 20.0 }, at)
  }

  expect is_bounded(record(edit synth, 1500))
}

test "a note's first sample isn't silent at any setting that has some volume" (seed: u64) {
  var rng = random.new(seed), synth = Synth(random_rate(edit rng), seed, tolerance: 0.2)
  for knob in Knob.all { synth.turn(knob, random_value(knob, edit rng), 0) }
  synth.turn(:volume, 0.01, 0)
  start = rng.below(130)
  synth.play(rng.below(128), rng.between(1, 127), start, 10)
  expect record(edit synth, 130, rng.between(1, 130)).left.find_where(x => x != 0.0) == start
}
