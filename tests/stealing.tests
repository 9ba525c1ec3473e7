// Single thefts of a voice: who is robbed, how it sounds, and whether it's logged.
import overdrive { Knob, Synth }
import random
import ./recording { record }

// Sixteen notes from sample 0, of which only the fifth ends early.
fn full_chord(early_end: Int) -> Synth {
  var synth = Synth(48_000)
  for index in 0..16 {
    synth.play(48 + index, 100, 0, if index == 4 { early_end } else { 9999 })
  }

  synth
}

test "a note that's released on the very sample of a theft spares the held ones" {
  (early_end, theft) = each((100, (52, 4, 90, false)), (101, (48, 0, 90, true)))
  var synth = full_chord(early_end)
  synth.play(90, 100, 100, 50)
  expect record(edit synth, 200).thefts() == [theft]
}

test "a note that has to steal a voice still starts on its exact sample" {
  var without = full_chord(each(50, 9999)), stealing = copy without
  stealing.play(90, 100, 100, 50)
  a = record(edit without, 120).left
  b = record(edit stealing, 120, each(1, 33, 120)).left
  expect a[..100] == b[..100] and a[100] != b[100]
}

test "stealing a voice doesn't click" {
  var without = Synth(48_000)
  without.turn(:sweep, 0.0, 0)
  without.turn(:cutoff, 300.0, 0)
  for index in 0..16 { without.play(48 + index, 127, 0, 9999) }
  var stealing = copy without
  at = each(700, 800, 900)
  stealing.play(60, 20, at, 50)
  a = record(edit without, at + 1).left[at]
  b = record(edit stealing, at + 1).left[at]
  expect a.is_near(b, 0.002)
}

test "a chord with no release leaves its voices free for the next, which rises from silence" {
  var synth = Synth(48_000)
  synth.turn(:release, 0.0, 0)
  synth.turn(:attack, 1.0, 500)
  for index in 0..16 {
    synth.play(48 + index, 100, 0, 500)
    synth.play(50 + index, 100, 500, 500)
  }

  sound = record(edit synth, 600)
  expect sound.left[500..].all(sample => sample.abs() < 0.01)
  expect sound.steals.is_empty()
}

// This listens to the note, and has no idea of its own about how long a tail is.
test "a released note is logged exactly when some of its sound is lost" {
  var alone = Synth(48_000)
  alone.turn(:release, each(0.0, 0.4, 1.0, 2.0, 7.0, 30.0) / 48_000.0, 0)
  alone.play(60, 100, 0, 20)
  var crowded = copy alone
  for _ in 0..15 { _ = crowded.note_on(48, 100, 0) }
  at = each(20..52)
  _ = crowded.note_on(72, 100, at)
  is_cut_short = record(edit alone, 60).left[at..].any(sample => sample != 0.0)
  expect record(edit crowded, 60).steals.size == Int(is_cut_short)
}

// This listens too. The note is released at any stage, while the sustain glides to 0 or from it.
test "a plucked note is logged exactly when some of its sound is lost" (seed: u64) {
  var rng = random.new(seed), alone = Synth(48_000, seed)
  for knob in [Knob.attack, :decay] { alone.turn(knob, F64(rng.below(5)) / 48_000.0, 0) }
  alone.turn(:release, F64(rng.below(30)) / 48_000.0, 0)
  alone.turn(:sustain, 0.0, 0)
  for _ in 0..rng.below(5) {
    alone.turn(:sustain, 0.5 * F64(rng.below(2)), rng.below(14), rng.below(2) * rng.below(6))
  }

  end = rng.below(14)
  alone.play(60, 100, 0, end)
  var crowded = copy alone
  for _ in 0..15 { _ = crowded.note_on(48, 100, 0) }
  at = end + rng.below(2) * rng.below(20)
  _ = crowded.note_on(72, 100, at)
  is_cut_short = record(edit alone, 60).left[at..].any(sample => sample != 0.0)
  expect record(edit crowded, 60).steals.size == Int(is_cut_short)
}
