// Times knobs and parts that are very near 0 beside ordinary ones, and exits with 1 if any takes
// more than twice as long. Denormal floats would do that, though not on every processor.
//
// It times six held chords, and then as many random pieces as its argument says.
import overdrive { Knob, Parts, Steal, Synth }
import random

const most_slowdown = 2.0
const buffer_size = 256

// How many times as long the first takes as the second. They take turns, and each buffer counts at
// its best of three, so that a busy machine slows both alike.
fn slowdown(tiny: Synth, ordinary: Synth, length: Size) -> F64 {
  var best = List.filled(length.ceil_div(buffer_size), [F64.infinity(); 2])
  var left = [F32(0); buffer_size], right = [F32(0); buffer_size], steals = List<Steal>()
  for _ in 0..3 {
    var synths = [copy tiny, copy ordinary]
    for edit times in best {
      for i in 0..2 {
        start = Clock.monotonic()
        synths[i].render(edit left, edit right, edit steals)
        times[i] = min(times[i], (Clock.monotonic() - start).float_seconds())
      }
    }
  }

  best.sum(times => times[0]) / best.sum(times => times[1])
}

const chord_length = 2_000_000

// The first few voices get the feedback and the gain, and all the other parts are perfect.
fn held_chord(
  settings: [(Knob, F64)] = [],
  sample_rate: Int = 48_000,
  voices: Int = 0,
  feedback: F64 = 1.0,
  gain: F64 = 1.0,
) -> Synth {
  var synth = Synth(sample_rate, tolerance: 0.0)
  for (knob, value) in settings { synth.turn(knob, value, 0) }
  for voice in 0..voices {
    synth.fit(voice, Parts { ..synth.parts()[voice], feedback, gain }, 0)
  }

  for key in 48..64 { synth.play(key, 100, 0, chord_length) }
  synth
}

// Each has a name, a chord with tiny values, and the ordinary chord to time it against.
fn chords() -> List<(Text, Synth, Synth)> {
  usual = held_chord()
  shut: List<(Knob, F64)> = [(:cutoff, 20.0), (:sweep, -8.0)]
  [
    ("a tiny resonance", held_chord([(:resonance, 1e-38)]), usual),
    ("one tiny feedback", held_chord(voices: 1, feedback: 1e-38), usual),
    ("tiny gains", held_chord(voices: 16, gain: 1e-38), usual),
    ("a tiny product", held_chord([(:resonance, 1e-20)], voices: 16, feedback: 1e-20), usual),
    (
      "a shut filter",
      held_chord([(:cutoff, 20.0), (:sweep, 0.0), (:resonance, 1e-25)], 384_000),
      usual,
    ),

    // Neither of these is small enough to count as 0 by itself.
    (
      "a tiny product in a shut filter",
      held_chord(shut + [(Knob.resonance, 2e-10)], 384_000, voices: 16, feedback: 2e-10),
      held_chord(shut, 384_000),
    ),
  ]
}

const piece_length = 30_000

// Down to the smallest F32s, or to the smallest F64s. Many are only just tiny, since it may take a
// product of several to be denormal.
fn tiny_value(edit rng: random.Rng) -> F64 {
  (low, high) = [(-12.0, -3.0), (-46.0, -12.0), (-40.0, -36.0), (-323.0, -300.0)][rng.below(4)]
  (10.0).pow(low + (high - low) * rng.float())
}

// One piece, in which some knobs and parts are tiny, or else are 0.01.
fn random_piece(seed: u64, is_tiny: Bool) -> Synth {
  var rng = random.new(seed), synth = Synth([48_000, 384_000][rng.below(2)], seed)
  synth.turn(:cutoff, [20.0, 800.0][rng.below(2)], 0)
  synth.turn(:drive, [0.1, 1.5][rng.below(2)], 0)
  for knob in [Knob.decay, :filter_decay, :release] { synth.turn(knob, 0.05, 0) }

  // A knob jumps there once, or again and again, or is smoothed from there toward 0.
  (share, gap, way) = ([0.1, 0.3, 0.8][rng.below(3)], 1 << rng.below(9), rng.below(3))
  for knob in Knob.all {
    if knob.low > 0.0 or not rng.chance(share) { continue }
    tiny = tiny_value(edit rng) * if knob.low < 0.0 and rng.chance(0.5) { -1.0 } else { 1.0 }
    (value, goal) = if is_tiny { (tiny, 0.0) } else { (0.01, 0.01) }
    synth.turn(knob, value, 0)
    for at in 0..piece_length by gap {
      if way == 1 { synth.turn(knob, value, at) }
      if way == 2 { synth.turn(knob, goal, at, over: 2 * gap) }
    }
  }

  for voice, parts in copy synth.parts() {
    var values = [parts.saw_cents, parts.pulse_cents, parts.feedback, parts.gain]
    for edit value in values {
      tiny = tiny_value(edit rng)
      if rng.chance(share / 4.0) {
        value = if is_tiny { tiny } else { 0.01 }
      }
    }

    [saw_cents, pulse_cents, feedback, gain] = values
    synth.fit(voice, Parts { ..parts, saw_cents, pulse_cents, feedback, gain }, 0)
  }

  for _ in 0..1 << rng.below(6) {
    synth.play(rng.below(128), rng.between(1, 127), rng.below(1000), rng.below(2 * piece_length))
  }

  synth
}

fn usage() -> u8 {
  Log.line("usage: tiny_values COUNT")
  2
}

fn main() -> u8 {
  [count_arg] = Env.args() else return usage()
  count = count_arg.to_u64() else return usage()
  var worst = 0.0
  for (name, tiny, ordinary) in chords() {
    ratio = slowdown(tiny, ordinary, chord_length)
    Console.print("{name} took {ratio.to_fixed(2)} times as long")
    worst = max(worst, ratio)
  }

  var slow = 0
  for seed in 0..count {
    ratio =
      slowdown(random_piece(seed, is_tiny: true), random_piece(seed, is_tiny: false), piece_length)
    worst = max(worst, ratio)
    if ratio > most_slowdown { slow += 1 }
  }

  Console.print(
    "{slow} of {count} pieces were too slow, and the worst of all was {worst.to_fixed(2)}"
  )
  if worst <= most_slowdown { 0 } else { 1 }
}
