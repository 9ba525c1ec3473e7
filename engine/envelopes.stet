// One attack-decay-sustain-release envelope for each voice.
//
// Each stage closes on its goal along a cubic, fast at first like a charging capacitor, and arrives
// on an exact sample. So a stage's length never depends on rounding, and a tail ends in true
// silence.
// There's no state for which stage it's in: a countdown gives every stage's share, with no branch.
import ./rows { Row, at_least, at_most, zeros }
import ./units { Lane, Time, voice_count }

pub type Envelopes {
  level: Row = zeros,
  goal: Row = zeros,       // Where the attack or the release is heading.
  gap: Row = zeros,        // How far above its goal that stage began.
  remaining: Row = zeros,  // Samples until the last stage ends. It's under 2^24, so it's exact.
  decay_length: Row = zeros,
  approach_rate: Row = zeros,  // 1 / the length of the attack or the release.
  decay_rate: Row = zeros,
}

pub fn Envelopes.new() -> Envelopes { Envelopes {} }

// Rises to `peak` from the present level, so that a stolen voice doesn't click, and then decays.
pub fn Envelopes.start(edit self, lane: Lane, peak: F32, attack: Time, decay: Time) {
  @approach(lane, peak, attack)
  @remaining[lane] += F32(decay)
  @decay_length[lane] = F32(decay)
  @decay_rate[lane] = 1.0 / F32(decay)
}

pub fn Envelopes.release(edit self, lane: Lane, length: Time) { @approach(lane, 0.0, length) }

fn Envelopes.approach(edit self, lane: Lane, goal: F32, length: Time) {
  @goal[lane] = goal
  @gap[lane] = @level[lane] - goal
  @remaining[lane] = F32(length)
  @decay_length[lane] = 0.0
  @approach_rate[lane] = 1.0 / F32(length)
}

// Makes the next attack start from 0.
pub fn Envelopes.discharge(edit self, lane: Lane) { @level[lane] = 0.0 }

// The next level of every voice. `sustain` is a fraction of the peak.
pub inline fn Envelopes.tick(edit self, sustain: F32) -> Row {
  var level = zeros
  for k in 0..voice_count {
    remaining = at_least(@remaining[k] - 1.0, 0.0)
    @remaining[k] = remaining

    // Each falls from 1 to 0 during its own stage.
    approach = at_least(remaining - @decay_length[k], 0.0) * @approach_rate[k]
    decay = at_most(remaining * @decay_rate[k], 1.0)
    decayed = (decay * decay).mul_add(decay, -1.0).mul_add(1.0 - sustain, 1.0)
    level[k] = (approach * approach).mul_add(approach * @gap[k], decayed * @goal[k])
  }

  @level = level
  level
}
