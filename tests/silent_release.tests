// A note that's released while its loudness stands at 0 has no tail.
import overdrive { Synth }
import ./recording { record }

// The attack and the decay take 5,040 samples together, and a tail takes 47,999.
fn plucked() -> Synth {
  var synth = Synth(48_000)
  synth.turn(:sustain, 0.0, 0)
  synth.turn(:decay, 0.1, 0)
  synth.turn(:release, 1.0, 0)
  synth
}

test "a tail that can be heard plays to its end while a chord that died away gives up its voices" {
  var first = plucked(), second = plucked()
  for key in 40..55 { first.play(key, 100, 0, 10_000) }
  first.play(80, 100, 9000, 500)
  var both = copy first
  both.play(81, 100, 12_000, 500)
  second.play(81, 100, 12_000, 500)

  sound = record(edit both, 57_500)
  expect sound.steals.is_empty()

  // Key 81 takes voice 0 and starts afresh, so it just adds its own sound.
  (a, b) = (record(edit first, 57_500).right, record(edit second, 57_500).right)
  for at in 12_000..57_500 { expect sound.right[at].is_near(a[at] + b[at], 1e-4) }
}
