import math { tau }
import random
import ../plain/ladder as plain
import ./measure { amplitude_at, rate }

fn Ladders.tick_all(edit self, input: F64, hertz: F64, resonance: F64) -> Row {
  cutoff = F32(cutoff_control(hertz, rate))
  @tick([F32(input); voice_count], @stage_gains([cutoff; voice_count]), F32(resonance))
}

// A tenth of a second of the response to a sine, after it has had as long to settle.
fn response(level: F64, hertz: F64, cutoff: F64, resonance: F64) -> List<F32> {
  var ladders = Ladders(rate), samples = List<F32>()
  for at in 0..9600 {
    output = ladders.tick_all(level * (tau * hertz * F64(at) / F64(rate)).sin(), cutoff, resonance)
    if at >= 4800 { samples.push(output[0]) }
  }

  samples
}

// These gains come from the analog circuit's formula, 1 / ((1 + s)⁴ + 4 × resonance).
test "a quiet signal gets the textbook response" {
  (hertz, cutoff, resonance, gain) = each(
    (50.0, 10_000.0, 0.0, 1.0),
    (50.0, 10_000.0, 0.5, 1.0 / 3.0),
    (1000.0, 1000.0, 0.0, 0.25),
    (15_000.0, 15_000.0, 0.0, 0.25),
    (1000.0, 1000.0, 0.9, 2.5),
    (400.0, 100.0, 0.0, 1.0 / 289.0),
  )

  measured = amplitude_at(response(0.001, hertz, cutoff, resonance), hertz) / 0.001
  expect (measured / gain).is_near(1.0, 0.005)
}

test "a loud signal distorts, and a quiet one doesn't" {
  quiet = response(0.01, 200.0, 5000.0, 0.5)
  loud = response(20.0, 200.0, 5000.0, 0.5)
  expect amplitude_at(quiet, 600.0) < 0.0001 * amplitude_at(quiet, 200.0)
  expect amplitude_at(loud, 600.0) > 0.25 * amplitude_at(loud, 200.0)
}

test "past a resonance of 1 the filter sings at its cutoff, and below it falls silent" {
  (resonance, sings) = each((0.95, false), (1.05, true))
  var ladders = Ladders(rate)
  _ = ladders.tick_all(1.0, 4000.0, resonance)
  samples = List.filled_by(9600, _ => ladders.tick_all(0.0, 4000.0, resonance)[0])
  level = amplitude_at(samples[4800..], 4000.0)
  expect if sings { level > 0.05 } else { level < 1e-6 }
}

// The highest loop gain is 3.6, with the cutoff, the resonance and every part at their limits.
test "Newton's steps solve the feedback at every loop gain" {
  for tenths in 0..=40 {
    loop_gain = F32(tenths) / 10.0
    for step in -250..=250 {
      push = F32(step * step.abs()) / 500.0
      u = F64(solve_feedback([push; voice_count], [loop_gain; voice_count])[0])
      expect u.is_near((F64(push) - F64(loop_gain) * u).tanh(), 1.1e-4)
    }
  }
}

test "the largest push saturates the feedback" {
  push = each(F32.max_value(), -F32.max_value())
  u = solve_feedback([push; voice_count], [each(F32(0), 3.6); voice_count])[0]
  expect u.is_near(push.sign(), 1e-4)
}

// Starting both from the same charges on each sample lets this cover the settings at which the
// filter oscillates or is chaotic, where any two versions would drift apart.
test "each sample matches the plain filter's, however wildly the inputs jump" (seed: u64) {
  var rng = random.new(seed), ladders = Ladders(rate)
  lane = rng.below(voice_count)
  var capacitors = [0.0; 4]
  for edit capacitor in capacitors { capacitor = 0.8 + 0.4 * rng.float() }
  var model = plain.Ladder { sample_rate: F64(rate), capacitors, feedback: 0.8 + 0.4 * rng.float() }
  ladders.fit(lane, capacitors, model.feedback)
  for _ in 0..200 {
    input = (rng.float() - 0.5) * (8.0 * rng.float()).exp2()
    hertz = (17.0 * rng.float()).exp2()
    resonance = 1.2 * rng.float()
    for stage in 0..4 { model.charges[stage] = F64(ladders.charges[stage][lane]) }
    output = ladders.tick_all(input, hertz, resonance)[lane]
    expect F64(output).is_near(model.tick(input, hertz, resonance), 1e-4)
    for stage in 0..4 {
      expect F64(ladders.charges[stage][lane]).is_near(model.charges[stage], 2e-4)
    }
  }
}
