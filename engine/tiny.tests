test "a tiny value of either sign is lifted to a positive one, and 0 isn't lifted" {
  expect [1e-320, -1e-320, -9e-42].all(x => lifted(x) == 1e-41)
  expect [0.0, -2e-41, 0.5].all(x => lifted(x) == x)
}

test "only the sustain keeps a value that's too small for an F32" {
  knob = each(Knob.all)
  expect lifted_for(knob, 1e-300) == if knob == :sustain { 1e-300 } else { 1e-41 }
  expect narrowed_for(knob, 1e-300) == if knob == :sustain { 1e-300 } else { 0.0 }
  expect narrowed_for(knob, 0.1) == F64(F32(0.1))
}
