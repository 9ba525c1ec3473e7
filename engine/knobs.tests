fn Panel.controls(self, knob: Knob, now: Elapsed, size: BlockSize) -> List<F32> {
  var track = [F32.nan(); block_size]
  @record(knob, now, size, edit track)
  expect track[..size] == List.filled_by(size, offset => @control(knob, now + offset))
  copy track[..size]
}

test "a knob allows its own range and nothing else" {
  knob = each(Knob.all)
  expect knob.allows(knob.low) and knob.allows(knob.initial) and knob.allows(knob.high)
  expect not knob.allows(knob.low - 0.001) and not knob.allows(knob.high + 0.001)
  expect not knob.allows(F64.nan()) and not knob.allows(F64.infinity())
}

test "a knob glides evenly, and stays where it arrives" {
  var panel = Panel(48_000)
  panel.turn(:volume, 0.0, 10, 0)
  expect panel.controls(:volume, 10, 2) == [0.0, 0.0]
  panel.turn(:volume, 1.0, 12, 4)
  expect panel.controls(:volume, 12, 3) == [0.0, 0.25, 0.5]
  expect panel.controls(:volume, 15, 3) == [0.75, 1.0, 1.0]
  expect panel.controls(:volume, 18, 1) == [1.0]
  expect panel.controls(:volume, 19, block_size).all(control => control == 1.0)
}

test "a knob that's turned during a glide carries on from where it is" {
  var panel = Panel(48_000)
  panel.turn(:volume, 0.0, 0, 0)
  panel.turn(:volume, 1.0, 0, 100)
  panel.turn(:volume, 0.0, 50, 2)
  expect panel.controls(:volume, 50, 3) == [0.5, 0.25, 0.0]
}

test "the cutoff glides in octaves" {
  var panel = Panel(48_000)
  panel.turn(:cutoff, 100.0, 0, 0)
  panel.turn(:cutoff, 10_000.0, 0, 2)
  expect panel.controls(:cutoff, 1, 1)[0].is_near(F32(cutoff_control(1000.0, 48_000)), 1e-6)
}

test "an envelope's stage lasts a whole number of samples, and at least one" {
  var panel = Panel(384_000)
  (seconds, samples) = each((0.0, 1), (0.01, 3840), (20.0, 7_680_000))
  panel.turn(:attack, seconds, 0, 0)
  expect panel.stage_length(:attack, 0) == samples
}
