// How the envelopes move on, for the bank's proofs.
part of envelopes

pub spec fn Envelopes.advanced(self, samples: BlockSize, sustain: F32) -> Envelopes {
  var moved = self
  moved.advance(samples, sustain)
  moved
}

// Moving on in two goes is the same as in one.
pub proof fn advances_add_up(
  envelopes: Envelopes,
  a: BlockSize,
  b: BlockSize,
  early: F32,
  late: F32,
) {
  require a + b <= block_size
  claim identical(envelopes.advanced(a, early).advanced(b, late), envelopes.advanced(a + b, late))
}

// How many samples of a voice's tail are still to come, or none if it's held. The sample on which
// the release arrives at 0 isn't one of them.
pub spec fn Envelopes.tail(self, lane: Lane) -> Int? {
  if @goal[lane] == 0.0 and identical(@decay_length[lane], F32(0)) {
    max(Int(@remaining[lane]) - 1, 0)
  } else {
    none
  }
}
