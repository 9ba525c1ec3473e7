// Neither the buffers' sizes nor when things are scheduled makes any difference.
import overdrive { Knob, Steal, Synth }
import random
import ./patches { gentle_value, random_moves, random_parts, random_rate, random_voices }
import ./recording { Recording, record }
import ./scores {
  choose_random_voices, fit_random_parts, pedal_at_random, play_random_notes, score_length,
  turn_random_knobs,
}

test "the sound and the log are the same, bit for bit, however the buffers are cut" (seed: u64) {
  var rng = random.new(seed), whole = Synth(48_000, seed)
  _ = play_random_notes(edit whole, edit rng)
  turn_random_knobs(edit whole, edit rng)
  if each(false, true) {
    fit_random_parts(edit whole, edit rng)
    _ = choose_random_voices(edit whole, edit rng)
  }

  if each(false, true) { _ = pedal_at_random(edit whole, edit rng) }

  var cut = copy whole
  expected = record(edit whole, score_length, buffer_size: score_length)

  var joined = Recording { left: [], right: [], steals: [] }
  largest = rng.between(1, 130)
  while cut.now() < score_length {
    piece = record(edit cut, min(rng.between(1, largest), score_length - cut.now()))
    joined.left += piece.left
    joined.right += piece.right
    joined.steals += piece.steals
  }

  expect joined.bits() == expected.bits()
  expect joined.steals == expected.steals
}

// With so few events, spans and strides are long, and the buffers end partway through them.
test "a slow piece is the same, bit for bit, however the buffers are cut" (seed: u64) {
  var rng = random.new(seed), whole = Synth(random_rate(edit rng), seed)
  for knob in Knob.all {
    whole.turn(knob, gentle_value(knob, edit rng), 0)
    if rng.chance(0.3) {
      over = rng.below(1 << rng.between(8, 18))
      whole.turn(knob, gentle_value(knob, edit rng), rng.below(1000), over)
    }
  }

  for _ in 0..3 {
    whole.play(rng.below(128), 100, rng.below(500), rng.below(4000))
  }

  var cut = copy whole
  expect record(edit cut, 2500, rng.between(1, 300)).bits() == record(edit whole, 2500, 2500).bits()
}

test "fittings, choices and moves can be scheduled between buffers, to the same effect" (
  seed: u64,
) {
  var rng = random.new(seed), early = Synth(48_000, seed), heard = List<F32>(), log = List<Steal>()
  _ = play_random_notes(edit early, edit rng)
  var live = copy early
  while live.now() < score_length {
    (voices, parts) = (random_voices(edit rng), random_parts(edit rng))
    at = live.now() + rng.below(2) * rng.below(100)
    early.use_voices(voices, at)
    live.use_voices(voices, at)
    early.fit(voices[0], parts, at)
    live.fit(voices[0], parts, at)
    for move in random_moves(edit rng, 1, 3).first_items(rng.below(3)) {
      early.pedal(move.to, at + move.at)
      live.pedal(move.to, at + move.at)
    }

    piece = record(edit live, min(rng.between(1, 60), score_length - live.now()))
    heard += piece.left
    log += piece.steals
  }

  expected = record(edit early, score_length)
  expect heard == expected.left and log == expected.steals
}
