// Compares many notes at once with the plain version.
import overdrive { Knob, Synth }
import random
import ../bench/performance { Performance }
import ../plain/ensemble { Cue, Played }
import ../plain/voice { Turn }
import ./patches { random_knob, random_rate, stable_value }
import ./recording { record }

// All the voices together are held to what's allowed for one.
const tolerance = 0.001

fn worst_error(cues: [Cue], sample_rate: Int, seed: u64, length: Size) -> F64 {
  var synth = Synth(sample_rate, seed), worst = 0.0
  for cue in cues { cue.schedule(edit synth) }
  sound = record(edit synth, length)
  for at, (left, right) in ensemble.render(cues, sample_rate, synth.parts(), length) {
    worst =
      max(worst, max((F64(sound.left[at]) - left).abs(), (F64(sound.right[at]) - right).abs()))
  }

  worst
}

test "crowded scores match the plain version, with their cues in any order" (seed: u64) {
  length = 200
  var rng = random.new(seed), cues = List<Cue>()
  for knob in Knob.all {
    cues.push(:turn(Turn { knob, to: stable_value(knob, edit rng), at: 0 }))
  }

  // The times are multiples of 5, so that many things fall on the same sample.
  for _ in 0..rng.below(40) {
    knob = random_knob(edit rng)
    over = rng.below(2) * rng.below(1 << rng.below(16))
    cues.push(:turn(Turn { knob, to: stable_value(knob, edit rng), at: 5 * rng.below(40), over }))
  }

  for _ in 0..rng.below(40) {
    (key, velocity) = (rng.below(128), rng.between(1, 127))
    cues.push(:note(Played { key, velocity, at: 5 * rng.below(30), length: 5 * rng.below(30) }))
  }

  expect worst_error(cues, random_rate(edit rng), seed, length) <= tolerance
}

test "the opening of the benchmark's performance matches the plain version" {
  set_time_limit(120s)
  sample_rate = each(48_000, 192_000)
  var score = Performance(sample_rate, is_jumpy: each(false, true)), cues = List<Cue>()
  score.read(6000, cue => cues.push(cue))
  expect worst_error(cues, sample_rate, 0, 6000) <= tolerance
}
