import math { tau }
import random
import ../plain/ladder as plain
import ../tests/patches { random_parts }
import ./measure { amplitude_at, rate }

fn Ladders.position(self, hertz: F64, resonance: F64) -> Position {
  cutoff = F32(cutoff_control(hertz, rate))
  Position { gains: @stage_gains([cutoff; voice_count]), resonance: F32(resonance) }
}

fn Charges.tick(edit self, input: F64, tuning: Tuning, chosen: Solver? = none) -> Row {
  solver = chosen else Solver.for_gain(tuning.demand(0))
  solved = @begin([F32(input); voice_count], solver).finish()
  @echo(solved, tuning)
  @pass(solved, tuning)
}

// Filters at rest, whose knobs won't move.
fn steady(cutoff: F64, resonance: F64) -> (Charges, Tuning) {
  ladders = Ladders(rate)
  position = ladders.position(cutoff, resonance)
  var charges = Charges()
  charges.forecast(ladders, position, position)
  (charges, ladders.tuning([position; 3]))
}

// A tenth of a second of the response to a sine, after it has had as long to settle.
fn response(level: F64, hertz: F64, cutoff: F64, resonance: F64) -> List<F32> {
  (at_rest, tuning) = steady(cutoff, resonance)
  var charges = copy at_rest, samples = List<F32>()
  for at in 0..9600 {
    output = charges.tick(level * (tau * hertz * F64(at) / F64(rate)).sin(), tuning)
    if at >= 4800 { samples.push(output[0]) }
  }

  samples
}

// These gains come from the analog circuit's formula, 1 / ((1 + s)⁴ + 4 × resonance).
test "a quiet signal gets the textbook response" {
  (hertz, cutoff, resonance, gain) = each(
    (50.0, 10_000.0, 0.0, 1.0),
    (50.0, 10_000.0, 0.5, 1.0 / 3.0),
    (1000.0, 1000.0, 0.0, 0.25),
    (15_000.0, 15_000.0, 0.0, 0.25),
    (1000.0, 1000.0, 0.9, 2.5),
    (400.0, 100.0, 0.0, 1.0 / 289.0),
  )

  measured = amplitude_at(response(0.001, hertz, cutoff, resonance), hertz) / 0.001
  expect (measured / gain).is_near(1.0, 0.005)
}

test "a loud signal distorts, and a quiet one doesn't" {
  quiet = response(0.01, 200.0, 5000.0, 0.5)
  loud = response(20.0, 200.0, 5000.0, 0.5)
  expect amplitude_at(quiet, 600.0) < 0.0001 * amplitude_at(quiet, 200.0)
  expect amplitude_at(loud, 600.0) > 0.25 * amplitude_at(loud, 200.0)
}

test "past a resonance of 1 the filter sings at its cutoff, and below it falls silent" {
  (resonance, sings) = each((0.95, false), (1.05, true))
  (at_rest, tuning) = steady(4000.0, resonance)
  var charges = copy at_rest
  _ = charges.tick(1.0, tuning)
  samples = List.filled_by(9600, _ => charges.tick(0.0, tuning)[0])
  level = amplitude_at(samples[4800..], 4000.0)
  expect if sings { level > 0.05 } else { level < 1e-6 }
}

// Gives a voice's filter and the plain one the same random input for one sample. Starting both from
// the same charges lets this cover the settings at which the filter oscillates or is chaotic, where
// any two versions would drift apart.
fn Charges.expect_step_to_match(
  edit self,
  lane: Lane,
  tuning: Tuning,
  solver: Solver?,
  take model: plain.Ladder,
  knobs: (F64, F64),
  edit rng: random.Rng,
) {
  input = (rng.float() - 0.5) * (8.0 * rng.float()).exp2()
  (hertz, resonance) = knobs
  for stage in 0..stage_count { model.charges[stage] = F64(@whole()[stage][lane]) }
  output = @tick(input, tuning, solver)[lane] + @baseline[lane]
  expect F64(output).is_near(model.tick(input, hertz, resonance), 1e-4)
  for stage in 0..stage_count {
    expect F64(@whole()[stage][lane]).is_near(model.charges[stage], 2e-4)
  }
}

// `knobs` has the cutoff and the resonance of 202 samples.
fn expect_steps_to_match(knobs: [(F64, F64)], span_length: Size, edit rng: random.Rng) {
  var ladders = Ladders(rate)
  lane = rng.below(voice_count)
  var capacitors = [0.0; 4]
  for edit capacitor in capacitors { capacitor = 0.8 + 0.4 * rng.float() }
  model = plain.Ladder { sample_rate: F64(rate), capacitors, feedback: 0.8 + 0.4 * rng.float() }
  ladders.fit(lane, capacitors, model.feedback)
  positions = knobs.map(((hertz, resonance)) => ladders.position(hertz, resonance))
  tunings =
    List.filled_by(200, at => ladders.tuning([positions[at], positions[at + 1], positions[at + 2]]))
  var charges = Charges(), solver = Solver.four_steps
  for at, tuning in tunings {
    if at % span_length == 0 {
      _ = charges.recenter()
      charges.forecast(ladders, positions[at], positions[at + 1])
      var demands = tunings[at..].first_items(span_length - 1).map(later => later.demand(lane))
      demands.push(charges.loop_gain[lane])
      solver = Solver.for_gain(demands.max() else panic("a span has a sample"))
    }

    charges.expect_step_to_match(lane, tuning, solver, model, knobs[at], edit rng)
  }
}

test "each sample matches the plain filter's, however wildly the inputs jump" (seed: u64) {
  var rng = random.new(seed)
  knobs = List.filled_by(202, _ => ((17.0 * rng.float()).exp2(), 1.2 * rng.float()))
  expect_steps_to_match(knobs, rng.between(1, 5), edit rng)
}

// The loop gain is tiny on both samples, though the first echoes loudly in the second.
test "each sample matches as the cutoff drops and the resonance leaps from 0" {
  var rng = random.new(1)
  knobs = List.filled_by(202, at => if at % 2 == 0 { (20_000.0, 0.0) } else { (3000.0, 1.2) })
  expect_steps_to_match(knobs, 2, edit rng)
}

test "each sample matches while a switched resonance pumps the filter" {
  var rng = random.new(1)
  knobs = List.filled_by(202, at => (12_500.0, if at % 2 == 0 { 0.92 } else { 0.0 }))
  expect_steps_to_match(knobs, 1, edit rng)
}

// As the bank does, this forecasts afresh whenever the parts change.
test "each sample matches as any parts are fitted, with the cutoff often at its stop" (seed: u64) {
  var rng = random.new(seed), ladders = Ladders(rate), charges = Charges()
  for _ in 0..100 {
    parts = random_parts(edit rng)
    (hertz, resonance) = ((24.0 * rng.float()).exp2(), min(1.5 * rng.float(), 1.2))
    ladders.fit(0, parts.capacitors, parts.feedback)
    position = ladders.position(hertz, resonance)
    tuning = ladders.tuning([position; 3])
    _ = charges.recenter()
    charges.forecast(ladders, position, position)
    model = plain.Ladder {
      sample_rate: F64(rate),
      capacitors: parts.capacitors,
      feedback: parts.feedback,
    }

    for _ in 0..rng.between(1, 3) {
      charges.expect_step_to_match(0, tuning, none, model, (hertz, resonance), edit rng)
    }
  }
}

// A flat stretch of a pulse is such an input. A denormal float would slow down every lane.
test "a steady input never leaves a denormal charge" {
  (at_rest, tuning) = steady(each(500.0, 5000.0, 20_000.0), each(0.0, 0.5))
  input = each(-50.0, 0.01, 0.7, 50.0)
  var charges = copy at_rest
  for at in 0..3000 {
    if at % 500 == 0 { _ = charges.recenter() }
    _ = charges.tick(input, tuning)
    expect charges.stages.all(row => row[0] == 0.0 or row[0].abs() > 1e-30)
  }
}

// A shut filter would scale the first of these into the denormals. Timing shows that only on some
// processors.
test "a resonance times a feedback that's under 2.5e-8 feeds nothing back" {
  (resonance, feedback, is_fed_back) =
    each((2e-10, 2e-10, false), (2.4e-4, 1e-4, false), (2.6e-4, 1e-4, true))
  var ladders = Ladders(rate)
  ladders.fit(0, [1.0; 4], feedback)
  tuning = ladders.tuning([ladders.position(1000.0, resonance); 3])
  expect (tuning.next_loop_gain[0] != 0.0) == is_fed_back
}
