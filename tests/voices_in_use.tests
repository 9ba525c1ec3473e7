// Takes voices out of use, and brings them back.
import overdrive { Lane, Synth }
import ./instruments { perfect_synth }
import ./recording { expect_finished_after, expect_same_recording, record }

test "a seventh note steals from six voices, unless a later choice for that sample has seven" {
  var synth = perfect_synth()
  synth.use_voices([0, 1, 2, 3, 4, 5], at: 0)
  for index in 0..7 { _ = synth.note_on(40 + index, 100, 100 * index) }
  var roomier = copy synth
  roomier.use_voices([0, 1, 2, 3, 4, 5, 6], at: 0)
  expect record(edit synth, 700).thefts() == [(40, 0, 46, true)]
  expect record(edit roomier, 700).steals.is_empty()
}

test "order and repeats within a choice don't matter" {
  var synth = perfect_synth()
  synth.use_voices([9, 3, 9], at: 0)
  synth.play(60, 100, 0, 100)
  for (key, at) in [(62, 10), (64, 200), (65, 300)] { _ = synth.note_on(key, 100, at) }
  expect record(edit synth, 400).thefts() == [(60, 3, 64, false), (62, 9, 65, true)]
}

// Voice 0 is taken out while it holds key 60.
fn down_to_one_voice() -> Synth {
  var synth = perfect_synth()
  synth.play(60, 100, 0, 10_000)
  synth.play(62, 100, 1000, 5000)
  synth.play(64, 100, 2000, 5000)
  synth.use_voices([1], at: 1000)
  synth
}

test "a voice that's taken out can't be stolen, and plays its note to the end" {
  var synth = down_to_one_voice()
  expect_finished_after(synth, 29_199)
  sound = record(edit synth, 29_199)
  expect sound.thefts() == [(62, 1, 64, true)] and sound.left[29_198] != 0.0
}

test "a voice that comes back can be stolen from that very sample" {
  (at, steal) = each((2000, (60, 0, 64, true)), (2001, (62, 1, 64, true)))
  var synth = down_to_one_voice()
  synth.use_voices([0, 1], at)
  expect record(edit synth, 3000).thefts() == [steal]
}

test "a voice that's taken out sounds as if it hadn't been, and follows the knobs" {
  var kept = Synth(48_000)
  kept.play(60, 100, 0, 300)
  kept.turn(:cutoff, 5000.0, 200, over: 200)
  kept.turn(:release, 0.005, 250)
  var taken_out = copy kept
  taken_out.use_voices([5], at: each(1, 300, 350))
  expect_same_recording(taken_out, kept, 600)
}

test "a voice keeps its place in the stereo field when it's the only one in use" {
  voice: Lane = each(14, 15)
  var synth = perfect_synth()
  synth.turn(:spread, 1.0, 0)
  synth.use_voices([voice], at: 0)
  synth.play(60, 100, 0, 100)
  sound = record(edit synth, 100)
  expect sound.left.all(sample => sample == 0.0) == (voice == 15)
  expect sound.right.all(sample => sample == 0.0) == (voice == 14)
}

test "a choice that's waiting keeps the synthesizer from being finished" {
  var synth = perfect_synth()
  synth.use_voices([0], at: 50)
  expect_finished_after(synth, 51)
}

test "a choice of no voices, or for a sample that has been rendered, is refused" {
  var synth = perfect_synth()
  _ = record(edit synth, 100)
  expect synth.use_voices([], at: 100) fails :no_voices
  expect synth.use_voices([0], at: 99) fails :already_rendered(99)
  expect synth.is_finished()
  expect synth.use_voices([0], at: 100) succeeds
}

test "a volume within 1e-10 of 0 sounds as 0, and a note that nobody hears is still logged" {
  (volume, is_heard) = each((9e-11, false), (2e-10, true))
  var synth = perfect_synth()
  synth.use_voices([0], at: 0)
  synth.turn(:volume, volume, 0)
  synth.play(60, 100, 0, 1000)
  synth.play(62, 100, 500, 100)
  sound = record(edit synth, 1000)
  expect (sound.left + sound.right).any(sample => sample != 0.0) == is_heard
  expect sound.thefts() == [(60, 0, 62, true)]
}
