// The sustain pedal. With the knobs at their first settings, a tail takes 19,199 samples.
import overdrive { Pedal, Synth }
import random
import ../plain/ensemble { tail_start }
import ./instruments { perfect_synth, plucked }
import ./recording { expect_finished_after, expect_same_recording, expect_same_sound, record }
import ./scores { pedal_at_random, score_length, turn_random_knobs }

// Each note is its key, start and length. The moves are scheduled in the order given.
fn piece(notes: [(Int, Int, Int)], moves: [(Pedal, Int)] = []) -> Synth {
  var synth = perfect_synth()
  for (to, at) in moves { synth.pedal(to, at) }
  for (key, at, length) in notes { synth.play(key, 100, at, length) }
  synth
}

test "a pedalled note sounds as if it had been held until the pedal came up" {
  synth = piece([(60, 100, 1000)], [(:down, 0), (:up, 30_000)])
  expect_same_sound(synth, piece([(60, 100, 29_900)]), 50_000)
  expect_finished_after(synth, 49_199)
}

test "a ringing note gets the release time of the sample where the pedal comes up" {
  var synth = piece([(60, 100, 1000)], [(:down, 0), (:up, 30_000)])
  synth.turn(:release, 0.1, 30_000)
  expect_finished_after(synth, 34_799)
}

test "the pedal catches a release on its own sample, but not a tail that has begun" {
  (down_at, finished_after) = each((1000, 24_199), (1001, 20_199))
  expect_finished_after(piece([(60, 0, 1000)], [(:down, down_at), (:up, 5000)]), finished_after)
}

test "a note whose key is still down plays on when the pedal comes up" {
  synth = piece([(60, 0, 10_000)], [(:down, 1000), (:down, 2000), (:up, 5000)])
  expect_same_sound(synth, piece([(60, 0, 10_000)]), 30_000)
  expect_finished_after(synth, 29_199)
}

test "up and then down lets the ringing notes go, and catches that sample's release" {
  synth = piece(
    [(60, 0, 1000), (64, 4000, 1000)],
    [(:down, 0), (:up, 5000), (:down, 5000), (:up, 40_000)],
  )
  expect_same_sound(synth, piece([(60, 0, 5000), (64, 4000, 36_000)]), 60_000)
  expect_finished_after(synth, 59_199)
}

test "a note that stands at 0 has no tail, when it's released or when the pedal comes up" {
  expect_finished_after(plucked(piece([(60, 0, 10_000)], [(:down, 0)])), 10_001)
  expect_finished_after(plucked(piece([(60, 0, 1000)], [(:down, 0), (:up, 30_000)])), 30_001)
}

test "a ringing note can be stolen, and the pedal's coming up then leaves the thief alone" {
  var synth = piece([(60, 0, 100), (62, 1000, 20_000)], [(:down, 0), (:up, 5000)])
  synth.use_voices([0], at: 0)
  expect_finished_after(synth, 40_199)
  expect record(edit synth, 41_000).thefts() == [(60, 0, 62, false)]
}

test "the log says whether each note was held, ringing or in its tail" {
  notes = [(60, 0, 5000), (62, 1000, 100), (64, 3000, 100), (65, 4000, 100), (67, 4500, 100)]
  var synth = piece(notes, [(:down, 2000), (:up, 4500)])
  synth.use_voices([0], at: 0)
  log = record(edit synth, 6000).steals.map(steal => (steal.note.key, steal.state, steal.was_held))
  expect log
    == [(60, :held, true), (62, :in_tail, false), (64, :ringing, false), (65, :in_tail, false)]
}

test "a late move is refused, and a waiting one keeps the synthesizer from being finished" {
  var synth = piece([])
  _ = record(edit synth, 100)
  expect synth.pedal(:down, 99) fails :already_rendered(99)
  expect synth.is_finished()
  expect synth.pedal(:down, 500) succeeds
  expect_finished_after(synth, 401)
}

test "a move acts on its exact sample, whatever the buffer size" {
  up_at = each(11, 63, 64, 65, 256, 299)
  var synth = piece([(60, 0, 10)], [(:up, up_at), (:down, 10)])
  synth.turn(:release, 0.0, 0)
  expect record(edit synth, 300, each(1, 7, 64, 300)).left.find(0.0) == up_at
}

test "moving the pedal to where it is does nothing, and down and then up catches nothing" {
  moves: List<(Pedal, Int)> = each(
    [(:up, 50), (:up, 100), (:up, 150)],
    [(:down, 100), (:up, 100)],
    [(:down, 0), (:down, 50), (:up, 60)],
  )
  expect_same_recording(piece([(60, 0, 100)], moves), piece([(60, 0, 100)]), 200)
}

test "a note that dies away as it rings keeps its voice, even if it's released again" {
  var synth = plucked(piece([], [(:down, 0)]))
  note = synth.play(60, 100, 0, 1000)
  synth.note_off(note, 6000)
  expect record(edit synth, 7000).left[6000..].all(sample => sample == 0.0)
  expect not synth.is_finished()
  synth.turn(:sustain, 0.5, 7000)
  expect not record(edit synth, 10).left.has(0.0)
}

test "the pedal acts on a voice that's out of use" {
  var synth = piece([(60, 0, 100)], [(:down, 50), (:up, 200)])
  synth.use_voices([5], at: each(1, 150))
  expect_finished_after(synth, 19_399)
}

test "a key that's down keeps its voice while a newer note is only ringing" {
  var synth = piece([(40, 0, 1000), (60, 10, 10), (62, 100, 10)], [(:down, 0)])
  synth.use_voices([0, 1], at: 0)
  expect record(edit synth, 200).thefts() == [(60, 1, 62, false)]
}

test "a note with no length rings only if it finds its voice sounding" {
  var alone = piece([(62, 50, 0)], [(:down, 0)])
  var thief = piece([(60, 0, 10), (62, 50, 0)], [(:down, 0), (:up, 200)])
  thief.use_voices([0], at: 0)
  expect_finished_after(alone, 51)
  expect_finished_after(thief, 19_399)
}

test "a piece that ends with the pedal down isn't finished until the pedal comes up" {
  var synth = piece([(60, 0, 1000)], [(:down, 0)])
  _ = record(edit synth, 480_000)
  expect not synth.is_finished()
  synth.pedal(:up, 480_000)
  expect_finished_after(synth, 19_199)
}

// There are voices enough for every note, so it doesn't matter that a lengthened one counts as
// held.
test "the pedal sounds the same, bit for bit, as lengthening each note by hand" (seed: u64) {
  var rng = random.new(seed), pedalled = Synth(48_000, seed)
  turn_random_knobs(edit pedalled, edit rng)

  // A note that stood at 0 wouldn't be lengthened, so each starts with a decay that outlasts it.
  for at in 0..score_length by 10 { pedalled.turn(:decay, 1.0, at) }
  var by_hand = copy pedalled
  moves = pedal_at_random(edit pedalled, edit rng)
  for _ in 0..16 {
    (key, at, held_for) = (rng.below(128), 10 * rng.below(50), 10 * rng.between(1, 20))
    pedalled.play(key, 100, at, held_for)
    by_hand.play(key, 100, at, min(tail_start(moves, at + held_for), score_length) - at)
  }

  expect_same_recording(pedalled, by_hand, score_length)
}
