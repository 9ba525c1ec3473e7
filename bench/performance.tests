import overdrive { Steal }

test "the performance sounds the same, whether it's scheduled beforehand or as it goes" {
  var early = Synth(48_000), live = copy early, score = Performance(48_000)
  var whole = copy score
  whole.schedule(edit early, 48_000)

  var a = [F32(0); 256], b = copy a, c = copy a, d = copy a, steals = List<Steal>()
  for at in 0..12_000 by 256 {
    score.schedule(edit live, at + 256)
    early.render(edit a, edit b, edit steals)
    live.render(edit c, edit d, edit steals)
    expect a == c and b == d
  }

  expect a.any(sample => sample != 0.0)
}
