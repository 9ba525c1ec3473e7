// One attack-decay-sustain-release envelope for each voice.
//
// Each stage closes on its goal along a cubic, fast at first like a charging capacitor, and arrives
// on an exact sample. So a stage's length never depends on rounding, and a tail ends in true
// silence.
// There's no state for which stage it's in: a countdown gives every stage's share, with no branch.
part proofs/envelopes

import ./rows { Row, at_least, at_most, zeros }
import ./tiny { flushed }
import ./units { BlockSize, Lane, StageLength, block_size, voice_count }

// It's at most 2^24, so an F32 holds it exactly.
type Countdown = i32 where 0 <= it <= 1 << 24

pub type Envelopes {
  origin: [F64; voice_count] = [0.0; voice_count],  // The level where the attack or release began.
  has_moved: [Bool; voice_count] = [false; voice_count],  // Whether a sample has played since then.
  goal: Row = zeros,  // Where the attack or the release is heading.
  gap: Row = zeros,  // How far above its goal that stage began.
  remaining: [Countdown; voice_count] = [0; voice_count],  // Samples until the last stage ends.
  approach_length: Row = [1.0; voice_count],  // Of the attack or the release.
  decay_length: Row = zeros,
  approach_rate: Row = zeros,  // Each rate is 1 / its stage's length.
  decay_rate: Row = zeros,
  last_sustain: F32 = 0.0,  // As it was on the last sample.
}

pub fn Envelopes.new() -> Envelopes { Envelopes {} }

// Rises to `peak` from the present level, so that a stolen voice doesn't click, and then decays.
pub fn Envelopes.start(edit self, lane: Lane, peak: F32, attack: StageLength, decay: StageLength) {
  @approach(lane, peak, attack)
  @remaining[lane] = i32(attack + decay)
  @decay_length[lane] = F32(decay)
  @decay_rate[lane] = 1.0 / F32(decay)
}

// The tail is the release stage, which falls from the present level to 0.
pub fn Envelopes.begin_tail(edit self, lane: Lane, length: StageLength) {
  @approach(lane, 0.0, length)
}

fn Envelopes.approach(edit self, lane: Lane, goal: F32, length: StageLength) {
  level = flushed(@level(lane))
  (@origin[lane], @has_moved[lane]) = (level, false)
  @goal[lane] = goal
  @gap[lane] = F32(level - F64(goal))
  @remaining[lane] = i32(length)
  @approach_length[lane] = F32(length)
  @decay_length[lane] = 0.0
  @approach_rate[lane] = 1.0 / F32(length)
}

// Makes the next attack start from 0.
pub fn Envelopes.discharge(edit self, lane: Lane) {
  (@origin[lane], @has_moved[lane]) = (0.0, false)
}

// A voice's level on the last sample. The next attack or release starts from it, so any error here
// is handed on from note to note. A slow stage moves so little on one sample that an F32's rounding
// would be much of that, so this takes the approach in F64.
fn Envelopes.level(self, lane: Lane) -> F64 {
  if not @has_moved[lane] { return @origin[lane] }
  remaining = F32(@remaining[lane])
  approach = F64(@approach_left(lane, remaining)) / F64(@approach_length[lane])
  gap = @origin[lane] - F64(@goal[lane])
  approach * approach * approach * gap + F64(@decayed_goal(lane, remaining, @last_sustain))
}

// How many of a voice's remaining samples are in its attack or its release.
inline fn Envelopes.approach_left(self, lane: Lane, remaining: F32) -> F32 {
  at_least(remaining - @decay_length[lane], 0.0)
}

// What the decay has left of a voice's goal, with this many samples remaining.
inline fn Envelopes.decayed_goal(self, lane: Lane, remaining: F32, sustain: F32) -> F32 {
  decay = at_most(remaining * @decay_rate[lane], 1.0)
  (decay * decay).mul_add(decay, -1.0).mul_add(1.0 - sustain, 1.0) * @goal[lane]
}

// Every voice's level, `time` samples after the next one. `sustain` is a fraction of the peak.
pub inline fn Envelopes.level_at(self, time: F32, sustain: F32) -> Row {
  spec has_no_sustain = time >= -1.0 and sustain == 0.0

  // A voice at rest with no sustain is at 0, on the last sample and from then on.
  claim every k in 0..voice_count {
    if has_no_sustain and @is_at_rest(k) and @has_ordinary_curve(k) { result[k] == 0.0 }
  }

  var level = zeros
  for k in 0..voice_count {
    invariant every j in 0..k {
      if has_no_sustain and @is_at_rest(j) and @has_ordinary_curve(j) { level[j] == 0.0 }
    }

    remaining = at_least(F32(@remaining[k]) - (time + 1.0), 0.0)
    approach = @approach_left(k, remaining) * @approach_rate[k]
    goal = @decayed_goal(k, remaining, sustain)
    level[k] = (approach * approach).mul_add(approach * @gap[k], goal)
  }

  level
}

// Moves on by some samples. `sustain` is as it was on the last of them.
pub inline fn Envelopes.advance(edit self, samples: BlockSize, sustain: F32) {
  for k in 0..voice_count { @remaining[k] = max(@remaining[k] - i32(samples), 0) }
  (@has_moved, @last_sustain) = ([true; voice_count], sustain)
}

// Whether a voice has played the whole of its decay, or of its release.
pub inline fn Envelopes.is_at_rest(self, lane: Lane) -> Bool { @remaining[lane] == 0 }

// Whether a voice is held or ringing, or its tail has yet to arrive at 0.
pub inline fn Envelopes.is_open(self, lane: Lane) -> Bool {
  @goal[lane] + F32(@remaining[lane]) > 0.0
}

// Whether a voice will be at 0 from the next sample on, until it's started again.
pub inline fn Envelopes.has_ended(self, lane: Lane) -> Bool {
  @goal[lane] == 0.0 and @remaining[lane] <= 1
}

// The stage that the next sample is in. An envelope that has come to rest has a rate of 0.
pub data Stage {
  left: F32,    // How many samples come before the one on which it arrives.
  rate: F32,    // 1 / its length.
  height: F32,  // At least how far it moves in all.
  speed: F32,   // At least how far it moves on any sample from now on.
}

pub inline fn Envelopes.stage(self, lane: Lane) -> Stage {
  claim not result.left.is_nan()
  claim if @tail(lane) is some(tail) and tail > 0 {
    @is_open(lane) and identical(result.left, F32(tail))
  }

  remaining = F32(@remaining[lane] - 1)
  approach_left = remaining - @decay_length[lane]
  is_approaching = approach_left > 0.0
  left = if is_approaching { approach_left } else { remaining }
  rate = if is_approaching { @approach_rate[lane] } else { @decay_rate[lane] }
  height = if is_approaching { @gap[lane].abs() } else { @goal[lane] }
  is_moving = remaining > 0.0
  share = at_least(left, 0.0) * rate
  Stage {
    left: if is_moving { left } else { F32.max_value() },
    rate: if is_moving { rate } else { 0.0 },
    height,
    speed: 3.0 * height * rate * (share * share),
  }
}
