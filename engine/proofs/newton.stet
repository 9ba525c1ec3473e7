// The ranges that keep a solver's numbers finite.
part of newton

pub spec fn Solver.can_take(self, surprise: Row, loop_gain: Row) -> Bool {
  safe_loop_gains.has_all(loop_gain)
    and (not @minds_echo() or is_within(surprise, if self is :overlapped { 5.0 } else { 30.0 }))
}

// These limits are far above any real solution. They only have to be finite.
pub spec fn Solution.is_tame(self, solver: Solver) -> Bool {
  is_within(@rough, 0.85) and is_within(@exact, if solver.minds_echo() { 33.0 } else { 3000.0 })
}

spec fn Solver.beyond_limit(self) -> F32 {
  if @minds_echo() { 9.7 } else { 990.0 }
}

spec fn Tangent.is_tame(self, solver: Solver) -> Bool {
  is_within(@rough, 0.85)
    and is_within(@beyond, solver.beyond_limit())
    and safe_loop_gains.has_all(@loop_gain)
    and every k in 0..voice_count { is_tanh_fraction(@above[k], @below[k]) }
}
