// What's done with values that are very near 0, and why.
//
// On many processors, one denormal float in any lane makes a multiplication take tens of times as
// long. No knob or part may cause that, however small it is, so there are two remedies.
//
// These are *flushed* to 0, since they're too small to hear. What was given stays as it was, so
// `parts()` and the lengths of tails don't notice.
//   - A knob's control and its slope, whenever the voices read them.
//   - A voice's gain and its feedback, when they're fitted.
//   - The resonance times a voice's feedback, which can be tiny when neither of them is.
//   - The level that an attack or a tail begins from, which notes of no length keep shrinking.
//
// These are *lifted* to 1e-41, since they're worked on in F64 before anything could flush them.
//   - A turn's value, for the knobs that keep all its digits: the times, the pulse's width and the
//     detuning. The other knobs' are *narrowed* to an F32, which is never a denormal F64.
//   - The control that a glide begins from, which repeated turns toward 0 keep shrinking.
//   - The cents that an oscillator is out by, when its pitch is worked out.
//
// The sustain is the one exception, as `is_spared` explains.
import ./knobs { Knob }

// It's under one step of a phase, so it doesn't even move a wave's edge.
const negligible = 1e-10

pub inline fn flushed(x: F64) -> F64 {
  claim identical(result, x) or (result == 0.0 and x.abs() < 1e-10)
  claim not 0.0 < result.abs() < 1e-10

  if x.abs() < negligible { 0.0 } else { x }
}

// A value as the voices use it, which is flushed and then rounded to an F32.
pub inline fn as_heard(x: F64) -> F32 {
  claim identical(result, F32(x)) or (result == 0.0 and x.abs() < 1e-10)

  F32(flushed(x))
}

// This is no more than an F32 rounds off at full scale. It's far above `negligible` because a shut
// filter scales it by 1e-18, and its curves bend by far less again.
const least_feedback: F32 = 1e-7

// For the gain around a filter's loop, which is 4 times the resonance times the voice's feedback.
pub inline fn flushed_feedback(gain: F32) -> F32 {
  if gain.abs() < least_feedback { 0.0 } else { gain }
}

const least_lifted = 1e-41

// A tiny negative value comes out positive too. Beside any ordinary number, all that are this small
// round alike, so neither its size nor its sign changes a pitch or a stage's length.
pub inline fn lifted(x: F64) -> F64 {
  if 0.0 < x.abs() < least_lifted { least_lifted } else { x }
}

// Whether the sustain is exactly 0 decides which notes have tails. So it's never narrowed to 0, and
// it's never lifted, which would keep it from getting there. It's still flushed when it's heard.
inline fn is_spared(knob: Knob) -> Bool { knob == :sustain }

pub inline fn lifted_for(knob: Knob, x: F64) -> F64 {
  if is_spared(knob) { x } else { lifted(x) }
}

pub inline fn narrowed_for(knob: Knob, x: F64) -> F64 {
  if is_spared(knob) and F32(x) == 0.0 { x } else { F64(F32(x)) }
}
