import random

fn Envelopes.levels(edit self, count: BlockSize, sustain: F32 = 0.5) -> List<F32> {
  levels = List.filled_by(count, time => @level_at(F32(time), sustain)[7])
  @advance(count, sustain)
  levels
}

test "each stage arrives on its last sample" {
  var envelopes = Envelopes()
  expect envelopes.levels(2) == [0.0, 0.0]
  envelopes.start(7, 1.0, 2, 2)
  expect envelopes.levels(6) == [0.875, 1.0, 0.5625, 0.5, 0.5, 0.5]
  envelopes.begin_tail(7, 2)
  expect envelopes.levels(4) == [0.0625, 0.0, 0.0, 0.0]
}

test "a release or a new attack starts from the present level" {
  var envelopes = Envelopes()
  envelopes.start(7, 1.0, 2, 2)
  expect envelopes.levels(1) == [0.875]
  envelopes.begin_tail(7, 2)
  expect envelopes.levels(1) == [0.875 / 8.0]
  envelopes.start(7, 0.5, 2, 2)
  expect envelopes.levels(2) == [0.5 - (0.5 - 0.875 / 8.0) / 8.0, 0.5]
}

test "a held note follows the sustain knob" {
  var envelopes = Envelopes()
  envelopes.start(7, 0.5, 1, 1)
  expect envelopes.levels(2, sustain: 0.0) == [0.5, 0.0]
  expect envelopes.levels(1, sustain: 0.5) == [0.25]
}

type KnobLength = Int where 1 <= it <= 7_680_000

test "even the slowest attack is above 0 on its first sample" (a: KnobLength, d: KnobLength) {
  var envelopes = Envelopes()
  envelopes.start(7, 1.0 / 127.0, 7_680_001 - a, d)
  expect envelopes.levels(1, sustain: 0.0)[0] > 0.0
}

// The proofs that a dropped tail had no level, and that none was heard, rest on this.
test "an envelope's numbers stay ordinary, however it's started and released" (seed: u64) {
  var rng = random.new(seed), envelopes = Envelopes()
  for _ in 0..100 {
    lengths = List.filled_by(2, _ => 1 + rng.below(1 << rng.below(24)))
    match rng.below(3) {
      0 => envelopes.start(7, F32(rng.between(1, 127)) / 127.0, lengths[0], lengths[1])
      1 => envelopes.begin_tail(7, lengths[0])
      else => envelopes.advance(rng.between(1, block_size), F32(rng.below(3)) / 2.0)
    }

    claim envelopes.is_ordinary(7) and envelopes.has_ordinary_curve(7)
  }
}

// No stage here lasts long enough to end, so each note leaves a known share of the way to its goal.
test "rounding doesn't pile up, however often an envelope is started and released" (seed: u64) {
  var rng = random.new(seed), envelopes = Envelopes(), exact = 0.0
  lengths = List.filled_by(3, _ => block_size + rng.below(1 << rng.between(8, 22)))
  (peak, gap) = (F32(rng.between(1, 127)) / 127.0, 1 + rng.below(1 << rng.below(8)))
  release_chance = [0.0, 0.1, 0.5][rng.below(3)]
  for _ in 0..2000 {
    (goal, length) = if rng.chance(release_chance) {
      envelopes.begin_tail(7, lengths[2])
      (0.0, lengths[2])
    } else {
      envelopes.start(7, peak, lengths[0], lengths[1])
      (F64(peak), lengths[0])
    }

    exact = goal + (exact - goal) * (1.0 - F64(gap) / F64(length)).powi(3)
    expect F64(envelopes.level_at(F32(gap - 1), 0.5)[7]).is_near(exact, 1e-6)
    envelopes.advance(gap, 0.5)
  }
}
