fn Solver.solve(self, expected: F32, surprise: F32, loop_gain: F32) -> F64 {
  gains = [loop_gain; voice_count]
  F64(@begin([expected; voice_count], [surprise; voice_count], gains).finish().exact[0])
}

// The echo is at most 8 times the loop gain, and the first step is out by at most 0.17.
test "each solver's steps solve the feedback at every loop gain that it's used for" {
  solver = each(Solver.all)
  for fortieths in 0..=40 {
    loop_gain = solver.highest_loop_gain * F32(fortieths) / 40.0
    surprise = min(loop_gain, 0.05) * 8.0 * 0.17 * F32(fortieths % 3 - 1)
    for step in -250..=250 {
      push = F32(step * step.abs()) / 500.0
      u = solver.solve(push - surprise, surprise, loop_gain)
      expect u.is_near((F64(push) - F64(loop_gain) * u).tanh(), 1e-4)
    }
  }
}

test "the largest push saturates the feedback" {
  solver = each(Solver.all)
  push = each(F32.max_value(), -F32.max_value())
  u = solver.solve(
    push,
    0.0,
    each(F32(0), min(solver.highest_loop_gain, 3.6), solver.highest_loop_gain),
  )
  expect u.is_near(F64(push.sign()), 1e-4)
}

test "a higher loop gain gets more steps" {
  gains: List<F32> = [0.0, 0.007, 0.008, 1.0, 3.6]
  expect gains.map(Solver.for_gain)
    == [:overlapped, :overlapped, :two_steps, :three_steps, :four_steps]
}
