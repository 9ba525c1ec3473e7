fn quotient(fraction: (F32, F32)) -> F64 { F64(fraction.0) / F64(fraction.1) }

test "exp2 is as close as its comment says" {
  for step in -10_000..=10_000 {
    x = F32(step) / 100.0
    expect (F64(exp2(x)) / F64(x).exp2()).is_near(1.0, 3e-7)
  }
}

test "tan is as close as its comment says" {
  for step in 1..=14_200 {
    x = F32(step) / 10_000.0
    expect (quotient(tan_fraction(x)) / F64(x).tan()).is_near(1.0, 2e-6)
  }
}

test "tanh is as close as its comment says, and never passes 1" {
  for step in -6250..=6250 {
    x = F32(step) / 1000.0
    allowed_error = if x.abs() <= tanh_limit { 2e-5 } else { 1e-4 }
    expect quotient(tanh_fraction(x)).is_near(F64(x).tanh(), allowed_error)
    expect quotient(tanh_fraction(x)).abs() <= 1.0
  }

  expect quotient(tanh_fraction(tanh_limit)).is_near(1.0, 1e-5)
}
