// Each voice's filter: four low-pass stages in a row, with their output fed back to their input.
//
//     input ──(−)── tanh ── stage ── stage ── stage ── stage ──┬── output
//              └───────────────── 4 × resonance ───────────────┘
//
// The stages are integrated by the trapezoidal rule, and the feedback has no delay in it, so each
// sample's output depends on itself. Newton's method solves that equation.
//
// The stages are linear, so what they'll feed back is a weighted sum of their charges and of what
// has entered them since. Taking that sum two samples ahead gives the same feedback as running the
// stages would, but a sample's Newton steps no longer wait for the stages to pass on the last one.
part proofs/ladder

import math { pi }
import ./knobs { cutoff_control }
import ./newton { Solution, Solver, Tangent, safe_loop_gains }
import ./rows {
  Limits, Row, at_least, at_most, clamp, copy_rows, exp2, is_within, lowered, tan_fraction, zeros,
}
import ./tiny { as_heard, flushed_feedback }
import ./units { Lane, SampleRate, voice_count }

pub const stage_count = 4

// The envelope and the key can push a cutoff far past its knob's range. It stops at 10 Hz, and at
// 0.45 of the sample rate, since a stage's gain has no limit as it nears a half.
const lowest_hertz = 10.0
pub const highest_cutoff = F32((0.45 * pi).log2())

// How far each stage's output moves toward its input on one sample, from 0 to under 1.
pub type StageGains = [Row; stage_count]

// A stage is proved never to run away while its gain is in here, however that changes. The exact
// gains go from 0.000041 to 0.93.
pub const safe_gains = Limits { low: 1e-5, high: 0.981 }

pub type Ladders {
  pub readonly lowest_cutoff: F32,
  stage_speeds: [Row; stage_count] = [[1.0; voice_count]; stage_count],
  feedback: Row = [4.0; voice_count],  // The gain around the loop, when the resonance is 1.
  pub readonly pace_factors: Row = [1.0; voice_count],  // 2 halves the spans that a voice allows.
}

pub fn Ladders.new(sample_rate: SampleRate) -> Ladders {
  Ladders { lowest_cutoff: F32(cutoff_control(lowest_hertz, sample_rate)) }
}

// Builds one voice's filter from parts that are these multiples of their nominal values.
pub fn Ladders.fit(edit self, lane: Lane, capacitors: [F64; stage_count], feedback: F64) {
  for stage, capacitor in capacitors { @stage_speeds[stage][lane] = F32(1.0 / capacitor) }
  @feedback[lane] = 4.0 * as_heard(feedback)

  // The paces are worked out for capacitors within 20%. Others move the cutoff by up to an octave,
  // to where the filter may ring for longer than they allow for.
  is_ordinary = capacitors.all(capacitor => 0.8 <= capacitor <= 1.2)
  @pace_factors[lane] = if is_ordinary { 1.0 } else { 2.0 }
}

// A cutoff is in the form that `cutoff_control` gives.
pub inline fn Ladders.stage_gains(self, cutoff: Row) -> StageGains {
  var above = zeros, below = zeros
  for k in 0..voice_count {
    angle = exp2(at_most(at_least(cutoff[k], @lowest_cutoff), highest_cutoff))
    (above[k], below[k]) = tan_fraction(angle)
  }

  var gains = [zeros; stage_count]
  for stage in 0..stage_count {
    for k in 0..voice_count {
      speed = above[k] * @stage_speeds[stage][k]
      gains[stage][k] = speed / (speed + below[k])
    }
  }

  gains
}

// What something adds to a sample's push: a weight for each stage's charge, and one for the input.
type Weights { charges: [Row; stage_count], input: Row }

// The weights of a sample's own charges and input.
inline fn Ladders.weights(self, gains: StageGains, resonance: F32) -> Weights {
  var charges = [zeros; stage_count], carried = zeros
  for k in 0..voice_count { carried[k] = flushed_feedback(-(resonance * @feedback[k])) }
  for stage in reverse 0..stage_count {
    for k in 0..voice_count {
      charges[stage][k] = (-gains[stage][k]).mul_add(carried[k], carried[k])
      carried[k] *= gains[stage][k]
    }
  }

  Weights { charges, input: carried }
}

inline fn Weights.loop_gain(self) -> Row {
  var gain = zeros
  for k in 0..voice_count { gain[k] = -@input[k] }
  gain
}

// The weights, in that same push, of the charges and input of one sample earlier.
inline fn Weights.earlier(self, gains: StageGains) -> Weights {
  var charges = [zeros; stage_count], carried = zeros
  for stage in reverse 0..stage_count {
    for k in 0..voice_count {
      output = @charges[stage][k].mul_add(2.0, carried[k])
      carried[k] = gains[stage][k] * output
      charges[stage][k] = (output - @charges[stage][k]) - carried[k]
    }
  }

  Weights { charges, input: carried }
}

inline fn weigh(weights: [Row; stage_count], charges: [Row; stage_count]) -> Row {
  var sum = zeros
  for k in 0..voice_count { sum[k] = weights[0][k] * charges[0][k] }
  for stage in 1..stage_count {
    for k in 0..voice_count {
      sum[k] = weights[stage][k].mul_add(charges[stage][k], sum[k])
    }
  }

  sum
}

// The cutoffs and the resonance on one sample.
pub data Position { gains: StageGains, resonance: F32 }

// All that the filters need to know on one sample.
pub data Tuning {
  gains: StageGains,
  next_loop_gain: Row,
  echo: Row,                         // The weight of this sample's input in the next one's push.
  late_echo: Row,                    // And in the push after that.
  late_weights: [Row; stage_count],  // The weights of this sample's charges in that push too.
}

// The loop gain to choose the next sample's solver by. The solvers count on an echo of at most 8
// times that, as it always is while the knobs are steady.
pub inline fn Tuning.demand(self, lane: Lane) -> F32 {
  at_least(@next_loop_gain[lane], 0.125 * @echo[lane].abs())
}

// The positions are this sample's and the next two's.
pub inline fn Ladders.tuning(self, positions: [Position; 3]) -> Tuning {
  [first, second, third] = positions
  next = @weights(second.gains, second.resonance)
  late = @weights(third.gains, third.resonance).earlier(second.gains).earlier(first.gains)
  Tuning {
    gains: first.gains,
    next_loop_gain: next.loop_gain(),
    echo: next.earlier(first.gains).input,
    late_echo: late.input,
    late_weights: late.charges,
  }
}

// What the filters carry from one sample to the next.
//
// A sample takes four calls: `begin` and its tangent's `finish` solve it, and then `echo` and
// `pass` apply the solution. The next sample can begin as soon as this one has echoed.
pub type Charges {
  // At a low cutoff, a charge that's settling moves by less on each sample than an F32 near 1 can
  // show, and would stop short. So each is kept as its distance from a baseline that follows them.
  baseline: Row = zeros,
  stages: [Row; stage_count] = [zeros; stage_count],

  // What they'll add to the next sample's push, in the two parts that a solver takes.
  expected: Row = zeros,
  surprise: Row = zeros,
  pub readonly loop_gain: Row = zeros,

  // What they'll add to the push after that, apart from the next sample's echo.
  later: Row = zeros,
}

pub fn Charges.new() -> Charges { Charges {} }

// This does as `=` would, for the reason that `copy_rows` gives.
pub inline fn Charges.copy_from(edit self, other: Charges) {
  @baseline = other.baseline
  copy_rows(other.stages, edit @stages)
  (@expected, @surprise) = (other.expected, other.surprise)
  (@loop_gain, @later) = (other.loop_gain, other.later)
}

// Call `forecast` before the next sample.
pub fn Charges.discharge(edit self, lane: Lane) {
  @baseline[lane] = 0.0
  for edit charge in @stages { charge[lane] = 0.0 }
}

// The stages' charges, measured from 0.
inline fn Charges.whole(self) -> [Row; stage_count] {
  var whole = [zeros; stage_count]
  for stage in 0..stage_count {
    for k in 0..voice_count { whole[stage][k] = @baseline[k] + @stages[stage][k] }
  }

  whole
}

inline fn Charges.above_baseline(self, input: Row) -> Row {
  claim if is_within(input, 3000.0) and is_within(@baseline, 1.0) {
    is_within(result, signal_limits[0])
  }

  var above = zeros
  for k in 0..voice_count { above[k] = input[k] - @baseline[k] }
  above
}

// If the baseline met a steady input exactly, the distances would decay into denormal floats.
const baseline_share: F32 = 0.99

// Moves the baseline to just short of the last stage's charge, and returns how far it moved. No
// charge comes near `charge_limits`, but the proof of finite output rests on those.
pub inline fn Charges.recenter(edit self) -> Row {
  claim @has_tame_stages()

  var moved = zeros
  for k in 0..voice_count {
    baseline = clamp(baseline_share * (@baseline[k] + @stages[stage_count - 1][k]), 1.0)
    (moved[k], @baseline[k]) = (baseline - @baseline[k], baseline)
  }

  for stage in 0..stage_count {
    @stages[stage] = lowered(@stages[stage], moved, charge_limits[stage])
  }

  moved
}

// Works out the next two pushes afresh, for when those samples' positions aren't as foreseen.
pub inline fn Charges.forecast(edit self, ladders: Ladders, first: Position, second: Position) {
  claim identical(@stages, old @stages) and identical(@baseline, old @baseline)
  claim every solver: Solver { @is_ready_for(solver) }

  own = ladders.weights(first.gains, first.resonance)
  (@expected, @surprise) = (weigh(own.charges, @whole()), zeros)
  @loop_gain = safe_loop_gains.nearest(own.loop_gain())
  next = ladders.weights(second.gains, second.resonance).earlier(first.gains)
  @later = weigh(next.charges, @whole())
}

pub inline fn Charges.begin(self, input: Row, solver: Solver) -> Tangent {
  var expected = zeros
  for k in 0..voice_count { expected[k] = input[k] + @expected[k] }
  solver.begin(expected, @surprise, @loop_gain)
}

pub inline fn Charges.echo(edit self, solved: Solution, tuning: Tuning) {
  claim every solver: Solver {
    if solved.is_tame(solver) and tuning.is_safe(solver) { solver.can_take(@surprise, @loop_gain) }
  }

  for k in 0..voice_count {
    @expected[k] = tuning.echo[k].mul_add(solved.rough[k], @later[k])
    @surprise[k] = tuning.echo[k] * (solved.exact[k] - solved.rough[k])
  }

  @loop_gain = tuning.next_loop_gain
}

// Runs the stages, and returns the last one's output, measured from the baseline.
pub inline fn Charges.pass(edit self, solved: Solution, tuning: Tuning) -> Row {
  claim if (old self).has_tame_stages()
      and is_within(solved.exact, 3000.0)
      and tuning.has_safe_gains() {
    @has_tame_stages() and is_within(result, highest_output)
  }

  late = weigh(tuning.late_weights, @whole())
  for k in 0..voice_count {
    @later[k] = tuning.late_echo[k].mul_add(solved.exact[k], late[k])
  }

  var signal = @above_baseline(solved.exact)
  for stage in 0..stage_count {
    (signal, @stages[stage]) = lag_all(tuning.gains[stage], @stages[stage], signal)
  }

  signal
}

inline fn lag_all(gains: Row, charges: Row, input: Row) -> (Row, Row) {
  claim every stage in 0..stage_count {
    if safe_gains.has_all(gains)
        and is_within(input, signal_limits[stage])
        and is_within(charges, charge_limits[stage]) {
      is_within(result.0, signal_limits[stage + 1]) and is_within(result.1, charge_limits[stage])
    }
  }

  var output = zeros, next = zeros
  for k in 0..voice_count { (output[k], next[k]) = lag(gains[k], charges[k], input[k]) }
  (output, next)
}

// One stage's output, and its new charge.
inline fn lag(gain: F32, charge: F32, input: F32) -> (F32, F32) {
  claim every stage in 0..stage_count {
    if safe_gains.has(gain)
        and input.abs() <= signal_limits[stage]
        and charge.abs() <= charge_limits[stage] {
      result.0.abs() <= signal_limits[stage + 1] and result.1.abs() <= charge_limits[stage]
    }
  } by {
    cases stage
  }

  output = gain.mul_add(input, (-gain).mul_add(charge, charge))
  (output, output.mul_add(2.0, -charge))
}
