test "the piece is accepted, and opens at a good level" {
  var synth = Synth(sample_rate, seed: 1), steals = List<Steal>()
  var left = List.filled(step, F32(0)), right = copy left
  schedule_piece(edit synth)
  synth.render(edit left, edit right, edit steals)
  expect left.any(sample => sample.abs() > 0.1) and left.all(sample => sample.abs() < 1.0)
}
