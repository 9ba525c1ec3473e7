// Times knobs and parts that are very near 0 beside ordinary ones, and exits with 1 if any takes
// more than twice as long. Denormal floats would do that, though not on every processor.
import overdrive { Knob, Parts, Steal, Synth }

const most_slowdown = 2.0
const buffer_size = 256

// How many times as long the first takes as the second. They take turns, and each buffer counts at
// its best of three, so that a busy machine slows both alike.
fn slowdown(tiny: Synth, ordinary: Synth, length: Size) -> F64 {
  var best = List.filled(length.ceil_div(buffer_size), [F64.infinity(); 2])
  var left = [F32(0); buffer_size], right = [F32(0); buffer_size], steals = List<Steal>()
  for _ in 0..3 {
    var synths = [copy tiny, copy ordinary]
    for edit times in best {
      for i in 0..2 {
        start = Clock.monotonic()
        synths[i].render(edit left, edit right, edit steals)
        times[i] = min(times[i], (Clock.monotonic() - start).float_seconds())
      }
    }
  }

  best.sum(times => times[0]) / best.sum(times => times[1])
}

const chord_length = 2_000_000

// The first few voices get the feedback and the gain, and all the other parts are perfect.
fn held_chord(
  settings: [(Knob, F64)] = [],
  sample_rate: Int = 48_000,
  voices: Int = 0,
  feedback: F64 = 1.0,
  gain: F64 = 1.0,
) -> Synth {
  var synth = Synth(sample_rate, tolerance: 0.0)
  for (knob, value) in settings { synth.turn(knob, value, 0) }
  for voice in 0..voices {
    synth.fit(voice, Parts { ..synth.parts()[voice], feedback, gain }, 0)
  }

  for key in 48..64 { synth.play(key, 100, 0, chord_length) }
  synth
}

fn main() -> u8 {
  chords = [
    ("a tiny resonance", held_chord([(:resonance, 1e-38)])),
    ("one tiny feedback", held_chord(voices: 1, feedback: 1e-38)),
    ("tiny gains", held_chord(voices: 16, gain: 1e-38)),
    ("a tiny product", held_chord([(:resonance, 1e-20)], voices: 16, feedback: 1e-20)),
    ("a shut filter", held_chord([(:cutoff, 20.0), (:sweep, 0.0), (:resonance, 1e-25)], 384_000)),
  ]

  var worst = 0.0
  for (name, chord) in chords {
    ratio = slowdown(chord, held_chord(), chord_length)
    Console.print("{name} took {ratio.to_fixed(2)} times as long")
    worst = max(worst, ratio)
  }

  if worst <= most_slowdown { 0 } else { 1 }
}
