// What the filters do on one sample, for the bank's proofs.
part of ladder

// The next sample's solution.
pub spec fn Charges.solution(self, input: Row, solver: Solver) -> Solution {
  @begin(input, solver).finish()
}

pub spec fn Charges.echoed(self, solved: Solution, tuning: Tuning) -> Charges {
  var next = self
  next.echo(solved, tuning)
  next
}

pub spec fn Charges.passed(self, solved: Solution, tuning: Tuning) -> (Charges, Row) {
  var next = self
  output = next.pass(solved, tuning)
  (next, output)
}

// A gain over a half overshoots, so a stage's charge can be many times its input. These are limits
// on what enters each stage, and on its charge. They're far above any real signal.
const signal_limits: [F32; 5] = [3.1e3, 3e5, 3e7, 3e9, highest_output]
const charge_limits: [F32; stage_count] = [2e5, 2e7, 2e9, 2e11]

pub const highest_output: F32 = 3e11

spec fn Tuning.has_safe_gains(self) -> Bool {
  every stage in 0..stage_count { safe_gains.has_all(@gains[stage]) }
}

pub spec fn Tuning.is_safe(self, solver: Solver) -> Bool {
  @has_safe_gains()
    and safe_loop_gains.has_all(@next_loop_gain)
    and (not solver.minds_echo() or solver.safe_echoes().has_all(@echo))
}

pub spec fn Charges.has_tame_stages(self) -> Bool {
  is_within(@baseline, 1.0)
    and every stage in 0..stage_count { is_within(@stages[stage], charge_limits[stage]) }
}

pub spec fn Charges.is_ready_for(self, solver: Solver) -> Bool {
  solver.can_take(@surprise, @loop_gain)
}

// Whatever the input is, even a NaN, a sample with safe settings keeps the filters in their limits.
pub proof fn stays_tame(charges: Charges, input: Row, solver: Solver, tuning: Tuning) {
  spec solved = charges.solution(input, solver)
  spec next = charges.echoed(solved, tuning).passed(solved, tuning)

  require charges.has_tame_stages(), charges.is_ready_for(solver), tuning.is_safe(solver)

  claim next.0.has_tame_stages() and next.0.is_ready_for(solver)
  claim is_within(next.1, highest_output)

  prove solved.is_tame(solver)
}
