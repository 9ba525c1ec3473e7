// Each voice's filter: four low-pass stages in a row, with their output fed back to their input.
//
//     input ──(−)── tanh ── stage ── stage ── stage ── stage ──┬── output
//              └───────────────── 4 × resonance ───────────────┘
//
// The stages are integrated by the trapezoidal rule, and the feedback has no delay in it, so each
// sample's output depends on itself. Newton's method solves that equation.
import math { pi }
import ./knobs { cutoff_control }
import ./rows { Row, at_least, at_most, exp2, tan_fraction, tanh_fraction, tanh_limit, zeros }
import ./units { Lane, SampleRate, voice_count }

const stage_count = 4

// The envelope and the key can push a cutoff far past its knob's range. It stops at 10 Hz, and at
// 0.45 of the sample rate, since a stage's gain has no limit as it nears a half.
const lowest_hertz = 10.0
pub const highest_cutoff = F32((0.45 * pi).log2())

// How far each stage's output moves toward its input on one sample, from 0 to under 1.
pub type StageGains = [Row; stage_count]

pub type Ladders {
  pub readonly lowest_cutoff: F32,
  stage_speeds: [Row; stage_count] = [[1.0; voice_count]; stage_count],
  feedback: Row = [4.0; voice_count],  // The gain around the loop, when the resonance is 1.
  charges: [Row; stage_count] = [zeros; stage_count],
}

pub fn Ladders.new(sample_rate: SampleRate) -> Ladders {
  Ladders { lowest_cutoff: F32(cutoff_control(lowest_hertz, sample_rate)) }
}

// Builds one voice's filter from parts that are these multiples of their nominal values.
pub fn Ladders.fit(edit self, lane: Lane, capacitors: [F64; stage_count], feedback: F64) {
  for stage, capacitor in capacitors { @stage_speeds[stage][lane] = F32(1.0 / capacitor) }
  @feedback[lane] = F32(4.0 * feedback)
}

pub fn Ladders.discharge(edit self, lane: Lane) {
  for edit charge in @charges { charge[lane] = 0.0 }
}

// Filters one sample of every voice.
pub inline fn Ladders.tick(edit self, input: Row, gains: StageGains, resonance: F32) -> Row {
  // The stages are linear, so if u enters the first, each one's output is slope × u + offset.
  var slopes = [zeros; stage_count], offsets = [zeros; stage_count]
  for k in 0..voice_count {
    slopes[0][k] = gains[0][k]
    offsets[0][k] = (1.0 - gains[0][k]) * @charges[0][k]
  }

  for stage in 1..stage_count {
    for k in 0..voice_count {
      gain = gains[stage][k]
      slopes[stage][k] = gain * slopes[stage - 1][k]
      offsets[stage][k] = gain.mul_add(offsets[stage - 1][k], (1.0 - gain) * @charges[stage][k])
    }
  }

  var push = zeros, loop_gain = zeros
  for k in 0..voice_count {
    feedback = resonance * @feedback[k]
    push[k] = (-feedback).mul_add(offsets[3][k], input[k])
    loop_gain[k] = feedback * slopes[3][k]
  }

  saturated = solve_feedback(push, loop_gain)
  var output = zeros
  for stage in 0..stage_count {
    for k in 0..voice_count {
      output[k] = slopes[stage][k].mul_add(saturated[k], offsets[stage][k])
      @charges[stage][k] = output[k].mul_add(2.0, -@charges[stage][k])
    }
  }

  output
}

// A cutoff is in the form that `cutoff_control` gives.
pub inline fn Ladders.stage_gains(self, cutoff: Row) -> StageGains {
  var above = zeros, below = zeros
  for k in 0..voice_count {
    angle = exp2(at_most(at_least(cutoff[k], @lowest_cutoff), highest_cutoff))
    (above[k], below[k]) = tan_fraction(angle)
  }

  var gains = [zeros; stage_count]
  for stage in 0..stage_count {
    for k in 0..voice_count {
      speed = above[k] * @stage_speeds[stage][k]
      gains[stage][k] = speed / (speed + below[k])
    }
  }

  gains
}

// Three steps reach the precision of an F32 at the highest loop gain that the knobs allow.
const newton_steps = 3

// Finds the u for which u = tanh(push − loop_gain × u).
//
// The equation is odd, so it's solved for a positive push. There tanh is concave, and Newton's
// method can't overshoot or cycle as long as it starts below the answer. Every lane can therefore
// take the same steps, with no test for convergence.
inline fn solve_feedback(push: Row, loop_gain: Row) -> Row {
  // v is what goes into the tanh. tanh(v) is under both v and 1, and each gives a v that's too low.
  // A push that would take v past `tanh_limit` gives the same u as one that just reaches it, so
  // limiting the push once saves limiting v at each step.
  var size = zeros, v = zeros, u = zeros
  for k in 0..voice_count {
    size[k] = at_most(push[k].abs(), loop_gain[k] + tanh_limit)
    v[k] = at_least(size[k] * (1.0 / (1.0 + loop_gain[k])), size[k] - loop_gain[k])
  }

  for _ in 0..newton_steps {
    for k in 0..voice_count {
      // This puts the tangent at v in place of tanh, and solves for u. With t = tanh(v), that's
      // (t + (1 − t²)(size − v)) / (1 + (1 − t²) loop_gain), here with just one division.
      (above, below) = tanh_fraction(v[k])
      one = below * below
      slope = (-above).mul_add(above, one)
      u[k] = slope.mul_add(size[k] - v[k], above * below) / slope.mul_add(loop_gain[k], one)
      v[k] = (-loop_gain[k]).mul_add(u[k], size[k])
    }
  }

  for k in 0..voice_count { u[k] = u[k].copysign(push[k]) }
  u
}
