// What the mixer does on one sample.
part of mixer

// The left and right of one sample. They depend on nothing else in its block.
pub spec fn mixed(voices: Row, panel: Panel, now: Time) -> (F32, F32) {
  opaque

  (spread, volume) = (panel.control(:spread, now), panel.control(:volume, now))
  (middle, side) = (middle_of(voices), side_of(voices))
  ((-side).mul_add(spread, middle) * volume, side.mul_add(spread, middle) * volume)
}

spec fn middle_of(v: Row) -> F32 {
  ((v[1] + v[0] + (v[3] + v[2])) + (v[5] + v[4] + (v[7] + v[6])))
    + ((v[9] + v[8] + (v[11] + v[10])) + (v[13] + v[12] + (v[15] + v[14])))
}

spec fn side_of(v: Row) -> F32 {
  ((lean(v, 0) + lean(v, 1)) + (lean(v, 2) + lean(v, 3)))
    + ((lean(v, 4) + lean(v, 5)) + (lean(v, 6) + lean(v, 7)))
}

spec fn lean(v: Row, pair: Int) -> F32 {
  require 0 <= pair < 8

  (v[2 * pair + 1] - v[2 * pair]) * pair_pans[pair]
}

pub const loudest_voice: F32 = 3e12

pub proof fn mix_is_finite(voices: Row, panel: Panel, now: Time) {
  require is_within(voices, loudest_voice), panel.is_tame(now)
  claim mixed(voices, panel, now).0.is_finite() and mixed(voices, panel, now).1.is_finite()

  knobs.scales_are_small(panel, now)
  unfold mixed(voices, panel, now)
  prove middle_of(voices).abs() <= 1e14
  prove every pair in 0..8 { lean(voices, pair).abs() <= 1e13 } by { cases pair }
  prove side_of(voices).abs() <= 1e14
}

pub proof fn silence_mixes_to_zero(voices: Row, panel: Panel, now: Time) {
  require panel.is_tame(now), every k in 0..voice_count { voices[k] == 0.0 }
  claim mixed(voices, panel, now) == (0.0, 0.0)

  knobs.scales_are_small(panel, now)
  unfold mixed(voices, panel, now)
  prove middle_of(voices) == 0.0
  prove every pair in 0..8 { lean(voices, pair) == 0.0 } by { cases pair }
  prove side_of(voices) == 0.0
}
