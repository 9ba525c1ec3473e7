// How the modulation moves on, for the bank's proofs.
part of modulation

pub spec fn Modulation.advanced(self, samples: BlockSize, panel: Panel, last: Time) -> Modulation {
  opaque

  claim every lane in 0..voice_count { result.tail(lane) == shortened(@tail(lane), samples) }

  var moved = self
  moved.advance(samples, panel, last)
  moved
}

pub proof fn advances_add_up(
  modulation: Modulation,
  samples: BlockSize,
  panel: Panel,
  last: Elapsed,
) {
  require samples < block_size
  claim identical(
    modulation.advanced(samples, panel, last).advanced(1, panel, last + 1),
    modulation.advanced(samples + 1, panel, last + 1),
  )

  envelopes.advances_add_up(
    modulation.brightness,
    samples,
    1,
    panel.control(:filter_sustain, last),
    panel.control(:filter_sustain, last + 1),
  )
  envelopes.advances_add_up(
    modulation.loudness,
    samples,
    1,
    panel.control(:sustain, last),
    panel.control(:sustain, last + 1),
  )
}

pub spec fn Modulation.tail(self, lane: Lane) -> Int? { @loudness.tail(lane) }

pub spec fn Modulation.is_at_zero(self, lane: Lane) -> Bool { @stands_at_zero[lane] }

spec fn Modulation.is_marked_rightly(self, lane: Lane) -> Bool {
  not @stands_at_zero[lane] or @loudness.has_no_level(lane)
}

pub proof fn advance_marks_rightly(
  modulation: Modulation,
  samples: BlockSize,
  panel: Panel,
  last: Time,
  lane: Lane,
) {
  require modulation.loudness.is_ordinary(lane)
  claim modulation.advanced(samples, panel, last).is_marked_rightly(lane)

  envelopes.rests_at_zero(modulation.loudness, samples, panel.control(:sustain, last), lane)
}

// A tail, some samples later.
pub spec fn shortened(tail: Int?, samples: Int) -> Int? { max((try tail) - samples, 0) }

proof fn stops_short(corner: F32, tail: Int) {
  require 0 < tail < 1 << 24, corner <= F32(tail)
  claim corner.to_int_clamped(1, longest_span) <= tail
}
