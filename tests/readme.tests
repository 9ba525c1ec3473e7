// The two recipes in README.md.
import overdrive { Lane, Steal, Synth }
import ./recording { record }

// `piece` has its notes scheduled, and each has an end. It's none if sixteen voices are too few.
fn fewest_voices(piece: Synth) -> Int? {
  var voices = List<Lane>()
  for voice in 0..16 {
    voices.push(voice)
    var synth = copy piece
    synth.use_voices(voices, at: 0)
    var left = [F32(0); 256], right = [F32(0); 256], steals = List<Steal>()
    while not synth.is_finished() { synth.render(edit left, edit right, edit steals) }
    if not steals.any(steal => steal.was_held) { return voices.size }
  }

  none
}

test "the fewest voices for a piece are as many as it holds at once" {
  (held_at_once, fewest) = each((1, some(1)), (6, some(6)), (16, some(16)), (17, none))
  var piece = Synth(48_000)
  piece.turn(:release, 0.005, 0)
  for index in 0..20 { piece.play(40 + index, 100, 10 * index, 10 * held_at_once) }
  expect fewest_voices(piece) == fewest
}

test "one bad capacitor changes the second note, and leaves the first alone" {
  var good = Synth(48_000, tolerance: 0.0)
  good.use_voices([3], at: 0)
  for at in [0, 1000] { good.play(key: 48, velocity: 100, at, length: 500) }
  var bad = copy good, parts = copy good.parts()[3]
  parts.capacitors[2] = 2.0
  bad.fit(3, parts, at: 1000)
  (a, b) = (record(edit good, 1500).left, record(edit bad, 1500).left)
  expect a[..1000] == b[..1000] and a[1000] != b[1000]
}
