fn Parts.errors(self) -> List<F64> {
  var errors: List<F64> = [@saw_cents / 100.0, @pulse_cents / 100.0, @feedback - 1.0, @gain - 1.0]
  for capacitor in @capacitors { errors.push(capacitor - 1.0) }
  errors
}

test "parts spread across their tolerance, and stay within it" (seed: u64) {
  errors = pick_parts(seed, 0.05).flat_map(parts => parts.errors())
  expect errors.all(error => error.abs() <= 0.05 + 1e-12)
  expect errors.any(error => error < -0.025) and errors.any(error => error > 0.025)
}

test "perfect parts have no errors" (seed: u64) {
  expect pick_parts(seed, 0.0).all(parts => parts.errors().all(error => error == 0.0))
}

test "each seed builds its own instrument" {
  expect pick_parts(1, 0.02) == pick_parts(1, 0.02)
  expect pick_parts(1, 0.02) != pick_parts(2, 0.02)
}
