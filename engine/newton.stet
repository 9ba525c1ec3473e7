// Solves a filter's feedback by Newton's method. It finds the u for which
//
//     u = tanh(push − loop_gain × u)
//
// Each step puts a tangent in place of the tanh, and solves that. The first takes the tangent at 0,
// which is just u = v. Each later one takes it where the step before has led.
part proofs/newton

import ./rows { Limits, Row, clamp, is_tanh_fraction, is_within, tanh_fraction, tanh_limit, zeros }
import ./units { voice_count }

// A step's error is about the square of the last one's times the loop gain, which is tiny unless
// the cutoff is high. Each row is out by about 0.00003, at the loop gain that it gives. The
// highest that the knobs and parts allow is 5.31.
//
// An `overlapped` solver takes two steps, like `two_steps`, but places its second tangent before
// the previous sample has been solved. So the processor can work on two samples at once.
pub table Solver | steps: Int | highest_loop_gain: F32 {
  overlapped     | 2          | 0.007
  two_steps      | 2          | 0.05
  three_steps    | 3          | 2.1
  four_steps     | 4          | 5.4
}

// The cheapest one that's good enough.
pub inline fn Solver.for_gain(loop_gain: F32) -> Solver {
  Solver.all.first_where(solver => loop_gain <= solver.highest_loop_gain) else :four_steps
}

// Whether it leaves part of the push unlimited, so that only a small echo keeps it stable.
pub inline fn Solver.minds_echo(self) -> Bool { self is :overlapped | :two_steps }

// The solution is proved to stay finite for these loop gains, and for echoes up to twice what a
// solver counts on.
pub const safe_loop_gains = Limits { low: -0.51, high: 5.4 }

pub inline fn Solver.safe_echoes(self) -> Limits {
  if self is :overlapped {
    Limits { low: -0.12, high: 0.12 }
  } else {
    Limits { low: -0.8, high: 0.8 }
  }
}

// The tangent at 0 soon overshoots the tanh. Stopping the first step here leaves the least error.
const first_step_limit: F32 = 0.85

// All but the last step. `rough` is the first step's answer. At the last tangent, the tanh is
// above / below, and the push is `beyond` further on.
pub type Tangent { rough: Row, above: Row, below: Row, beyond: Row, loop_gain: Row }

// The first step's answer, and the last one's.
pub data Solution { rough: Row, exact: Row }

// The push is `expected + surprise`. The surprise is the last to be known, and is never more than a
// little over the loop gain, so the two-step solvers do what they can without it.
pub inline fn Solver.begin(self, expected: Row, surprise: Row, loop_gain: Row) -> Tangent {
  claim if @can_take(surprise, loop_gain) { result.is_tame(self) }

  var rough = zeros, v = zeros, beyond = zeros
  for k in 0..voice_count {
    invariant if @can_take(surprise, loop_gain) {
      every i in 0..k {
        rough[i].abs() <= 0.85 and v[i].abs() <= 1000.0 and beyond[i].abs() <= @beyond_limit()
      }
    }

    invariant every i in k..voice_count { rough[i] == 0.0 }

    gain = loop_gain[k]
    if self is :overlapped | :two_steps {
      // 1 − gain is near enough to 1 / (1 + gain), and for the first solver so is 1.
      slowed = if self is :overlapped {
        expected[k]
      } else {
        (-gain).mul_add(expected[k], expected[k])
      }

      rough[k] = clamp(slowed, first_step_limit)
      early = (-gain).mul_add(rough[k], clamp(expected[k], tanh_limit))
      v[k] = if self is :overlapped { early } else { early + surprise[k] }
      beyond[k] = if self is :overlapped {
        gain.mul_add(rough[k], surprise[k])
      } else {
        gain * rough[k]
      }
    } else {
      // A push that would take v past `tanh_limit` gives the same u as one that just reaches it, so
      // limiting the push once saves limiting v at each step.
      spec v_before = v
      spec beyond_before = beyond
      push = expected[k] + surprise[k]
      limited = clamp(push, gain + tanh_limit)
      beyond[k] = clamp(push * (gain / (1.0 + gain)), gain * first_step_limit)
      v[k] = limited - beyond[k]
      for taken in 2..@steps {
        invariant if safe_loop_gains.has(gain) {
          v[k].abs() <= 1000.0
            and beyond[k].abs() <= if taken == 2 { 4.6 } else if taken == 3 { 70.0 } else { 990.0 }
        }

        invariant every i in 0..k {
          identical(v[i], v_before[i]) and identical(beyond[i], beyond_before[i])
        }

        (above, below) = tanh_fraction(v[k])
        u = step(above, below, beyond[k], gain)
        (v[k], beyond[k]) = ((-gain).mul_add(u, limited), gain * u)
      }
    }
  }

  var above = zeros, below = zeros
  for k in 0..voice_count { (above[k], below[k]) = tanh_fraction(v[k]) }
  Tangent { rough, above, below, beyond, loop_gain }
}

pub inline fn Tangent.finish(self) -> Solution {
  claim every solver: Solver {
    if @is_tame(solver) { result.is_tame(solver) }
  }

  var u = zeros
  for k in 0..voice_count { u[k] = step(@above[k], @below[k], @beyond[k], @loop_gain[k]) }
  Solution { rough: @rough, exact: u }
}

// With t = above / below, this is (t + (1 − t²) beyond) / (1 + (1 − t²) gain), in just one
// division.
inline fn step(above: F32, below: F32, beyond: F32, gain: F32) -> F32 {
  spec is_safe =
    is_tanh_fraction(above, below) and safe_loop_gains.has(gain) and beyond.abs() <= 990.0

  claim if is_safe { result.abs() <= 2.9 + 2.9 * beyond.abs() }
  claim if is_safe and gain >= 0.0 { result.abs() <= 2.9 + 1.1 * beyond.abs() }

  slope = (below - above) * (below + above)
  square = below * below
  (top, bottom) = (slope.mul_add(beyond, above * below), slope.mul_add(gain, square))
  prove if is_safe {
    0.9 <= square <= 2e28 and (above * below).abs() <= 1.06 * square
  }

  // The fraction can be a little over 1, so the slope can be a little under 0.
  prove if is_safe { -0.11 * square <= slope <= 1.01 * square }
  prove if is_safe { 0.4 * square <= bottom <= 7.0 * square }
  prove if is_safe and gain >= 0.0 and slope >= 0.0 { 0.99 * square <= bottom }
  top / bottom
}
