// One filter, written to be obviously right. It shares no code with the engine's, and uses F64, the
// real tan and tanh, and bisection in place of Newton's method.
import math { pi }

pub data Ladder {
  sample_rate: F64,
  capacitors: [F64; 4],
  feedback: F64,
  charges: [F64; 4] = [0.0; 4],
}

pub fn Ladder.tick(edit self, input: F64, hertz: F64, resonance: F64) -> F64 {
  speed = (pi * hertz.clamp(10.0, 0.45 * @sample_rate) / @sample_rate).tan()

  // What enters the first stage is a tanh, so it's between -1 and 1.
  var low = -1.0, high = 1.0
  for _ in 0..44 {
    guess = (low + high) / 2.0
    fed_back = 4.0 * resonance * @feedback * @stage_outputs(guess, speed)[3]
    if guess < (input - fed_back).tanh() { low = guess } else { high = guess }
  }

  outputs = @stage_outputs((low + high) / 2.0, speed)
  for stage, output in outputs { @charges[stage] = 2.0 * output - @charges[stage] }
  outputs[3]
}

// By the trapezoidal rule, a stage's output is its charge + g × (its input − its output).
fn Ladder.stage_outputs(self, input: F64, speed: F64) -> [F64; 4] {
  var outputs = [0.0; 4], signal = input
  for stage in 0..4 {
    g = speed / @capacitors[stage]
    signal = (@charges[stage] + g * signal) / (1.0 + g)
    outputs[stage] = signal
  }

  outputs
}
