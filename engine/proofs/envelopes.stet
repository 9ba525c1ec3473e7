// How the envelopes move on, for the bank's proofs.
part of envelopes

pub spec fn Envelopes.advanced(self, samples: BlockSize, sustain: F32) -> Envelopes {
  var moved = self
  moved.advance(samples, sustain)
  moved
}

// Moving on in two goes is the same as in one.
pub proof fn advances_add_up(
  envelopes: Envelopes,
  a: BlockSize,
  b: BlockSize,
  early: F32,
  late: F32,
) {
  require a + b <= block_size
  claim identical(envelopes.advanced(a, early).advanced(b, late), envelopes.advanced(a + b, late))
}

// How many samples of a voice's tail are still to come, or none if it's held or ringing. The
// sample on which the release arrives at 0 isn't one of them.
pub spec fn Envelopes.tail(self, lane: Lane) -> Int? {
  if @goal[lane] == 0.0 and identical(@decay_length[lane], F32(0)) {
    max(Int(@remaining[lane]) - 1, 0)
  } else {
    none
  }
}

// Whether the numbers that `level` reads are of an ordinary size, so that 0 times any of them is 0.
// That they always are is only tested.
pub spec fn Envelopes.is_ordinary(self, lane: Lane) -> Bool {
  @goal[lane].abs() <= 2.0
    and @origin[lane].abs() <= 2.0
    and 1.0 <= @approach_length[lane] <= 1e7
    and @decay_length[lane] >= 0.0
    and @decay_rate[lane].abs() <= 2.0
}

// The same, for the numbers that `level_at` reads.
pub spec fn Envelopes.has_ordinary_curve(self, lane: Lane) -> Bool {
  @goal[lane].abs() <= 2.0
    and @gap[lane].abs() <= 2.0
    and @approach_rate[lane].abs() <= 2.0
    and @decay_length[lane] >= 0.0
    and @decay_rate[lane].abs() <= 2.0
}

// Whether a voice's level is exactly 0. A release from there has no gap to close.
pub spec fn Envelopes.has_no_level(self, lane: Lane) -> Bool { @level(lane) == 0.0 }

pub proof fn rests_at_zero(envelopes: Envelopes, samples: BlockSize, sustain: F32, lane: Lane) {
  spec moved = envelopes.advanced(samples, sustain)

  require envelopes.is_ordinary(lane)

  claim if moved.is_at_rest(lane) and sustain == 0.0 { moved.has_no_level(lane) }

  prove if moved.is_at_rest(lane) { moved.approach_left(lane, F32(moved.remaining[lane])) == 0.0 }
  prove moved.decayed_goal(lane, 0.0, 0.0) == 0.0
  prove 0.0 / F64(moved.approach_length[lane]) == 0.0
}
