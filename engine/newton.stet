// Solves a filter's feedback by Newton's method. It finds the u for which
//
//     u = tanh(push − loop_gain × u)
//
// Each step puts a tangent in place of the tanh, and solves that. The first takes the tangent at 0,
// which is just u = v. Each later one takes it where the step before has led.
import ./rows { Row, clamp, tanh_fraction, tanh_limit, zeros }
import ./units { voice_count }

// A step's error is about the square of the last one's times the loop gain, which is tiny unless
// the cutoff is high. Each row is out by about 0.00003, at the loop gain that it gives. The
// highest that the knobs and parts allow is 3.6.
//
// An `overlapped` solver takes two steps, like `two_steps`, but places its second tangent before
// the previous sample has been solved. So the processor can work on two samples at once.
pub table Solver | steps: Int | highest_loop_gain: F32 {
  overlapped     | 2          | 0.007
  two_steps      | 2          | 0.05
  three_steps    | 3          | 2.1
  four_steps     | 4          | 4.0
}

// The cheapest one that's good enough.
pub inline fn Solver.for_gain(loop_gain: F32) -> Solver {
  Solver.all.first_where(solver => loop_gain <= solver.highest_loop_gain) else :four_steps
}

// The tangent at 0 soon overshoots the tanh. Stopping the first step here leaves the least error.
const first_step_limit: F32 = 0.85

// All but the last step. `rough` is the first step's answer. At the last tangent, the tanh is
// above / below, and the push is `beyond` further on.
pub type Tangent { rough: Row, above: Row, below: Row, beyond: Row, loop_gain: Row }

// The first step's answer, and the last one's.
pub data Solution { rough: Row, exact: Row }

// The push is `expected + surprise`. The surprise is the last to be known, and is never more than a
// little over the loop gain, so the two-step solvers do what they can without it.
pub inline fn Solver.begin(self, expected: Row, surprise: Row, loop_gain: Row) -> Tangent {
  var rough = zeros, v = zeros, beyond = zeros
  for k in 0..voice_count {
    gain = loop_gain[k]
    if self is :overlapped | :two_steps {
      // 1 − gain is near enough to 1 / (1 + gain), and for the first solver so is 1.
      slowed = if self is :overlapped {
        expected[k]
      } else {
        (-gain).mul_add(expected[k], expected[k])
      }

      rough[k] = clamp(slowed, first_step_limit)
      early = (-gain).mul_add(rough[k], clamp(expected[k], tanh_limit))
      v[k] = if self is :overlapped { early } else { early + surprise[k] }
      beyond[k] = if self is :overlapped {
        gain.mul_add(rough[k], surprise[k])
      } else {
        gain * rough[k]
      }
    } else {
      // A push that would take v past `tanh_limit` gives the same u as one that just reaches it, so
      // limiting the push once saves limiting v at each step.
      push = expected[k] + surprise[k]
      limited = clamp(push, gain + tanh_limit)
      beyond[k] = clamp(push * (gain / (1.0 + gain)), gain * first_step_limit)
      v[k] = limited - beyond[k]
      for _ in 2..@steps {
        (above, below) = tanh_fraction(v[k])
        u = step(above, below, beyond[k], gain)
        (v[k], beyond[k]) = ((-gain).mul_add(u, limited), gain * u)
      }
    }
  }

  var above = zeros, below = zeros
  for k in 0..voice_count { (above[k], below[k]) = tanh_fraction(v[k]) }
  Tangent { rough, above, below, beyond, loop_gain }
}

pub inline fn Tangent.finish(self) -> Solution {
  var u = zeros
  for k in 0..voice_count { u[k] = step(@above[k], @below[k], @beyond[k], @loop_gain[k]) }
  Solution { rough: @rough, exact: u }
}

// With t = above / below, this is (t + (1 − t²) beyond) / (1 + (1 − t²) gain), in just one
// division.
inline fn step(above: F32, below: F32, beyond: F32, gain: F32) -> F32 {
  slope = (below - above) * (below + above)
  slope.mul_add(beyond, above * below) / slope.mul_add(gain, below * below)
}
