// Compares many notes at once with the plain version. All the voices together are held to the error
// that's allowed for one.
import overdrive { Knob }
import random
import ../bench/performance { Performance }
import ../plain/comparison { Piece, allowed_error }
import ../plain/ensemble { Choice, Cue, Played }
import ../plain/voice { Fitting, Turn }
import ./patches {
  is_time, random_knob, random_moves, random_rate, random_voices, stable_parts, stable_value,
}

fn crowded_score(edit rng: random.Rng) -> List<Cue> {
  var cues = List<Cue>()
  for knob in Knob.all {
    cues.push(:turn(Turn { knob, to: stable_value(knob, edit rng), at: 0 }))
  }

  // The times are multiples of 5, so that many things fall on the same sample.
  for _ in 0..rng.below(40) {
    knob = random_knob(edit rng)
    over = rng.below(2) * rng.below(1 << rng.below(16))
    cues.push(:turn(Turn { knob, to: stable_value(knob, edit rng), at: 5 * rng.below(40), over }))
  }

  for _ in 0..rng.below(40) {
    (key, velocity) = (rng.below(128), rng.between(1, 127))
    cues.push(:note(Played { key, velocity, at: 5 * rng.below(30), length: 5 * rng.below(30) }))
  }

  cues
}

test "crowded scores match the plain version, with their cues in any order" (seed: u64) {
  var rng = random.new(seed)
  cues = crowded_score(edit rng)
  sample_rate = random_rate(edit rng)
  expect Piece { cues, length: 200, sample_rate, seed }.worst_error() <= allowed_error
}

// Most notes outlast their decay or have no length, and the sustain keeps coming back to 0.
fn plucked_score(sample_rate: Int, edit rng: random.Rng) -> List<Cue> {
  var cues: List<Cue> = [:turn(Turn { knob: :sustain, to: 0.0, at: 0 })]
  for (knob, longest) in [(Knob.attack, 6), (:decay, 12), (:release, 60)] {
    for at in [0, rng.below(60)] {
      cues.push(:turn(Turn { knob, to: F64(rng.below(longest)) / F64(sample_rate), at }))
    }
  }

  for _ in 0..rng.below(6) {
    (to, over) = (0.5 * F64(rng.below(2)), rng.below(2) * rng.below(10))
    cues.push(:turn(Turn { knob: :sustain, to, at: rng.below(80), over }))
  }

  for _ in 0..rng.below(60) {
    (at, length) = (5 * rng.below(8), if rng.chance(0.3) { 0 } else { rng.below(50) })
    cues.push(:note(Played { key: rng.below(128), velocity: rng.between(1, 127), at, length }))
  }

  cues
}

test "crowded scores of plucked notes match the plain version" (seed: u64) {
  var rng = random.new(seed)
  sample_rate = random_rate(edit rng)
  cues = plucked_score(sample_rate, edit rng)
  expect Piece { cues, length: 150, sample_rate, seed }.worst_error() <= allowed_error
}

test "crowded scores match the plain version while voices are fitted, and come and go" (seed: u64) {
  var rng = random.new(seed)
  sample_rate = random_rate(edit rng)
  var cues = if rng.chance(0.5) {
    crowded_score(edit rng)
  } else {
    plucked_score(sample_rate, edit rng)
  }

  for _ in 0..rng.below(8) {
    cues.push(:choose(Choice { voices: random_voices(edit rng), at: 5 * rng.below(20) }))
  }

  for _ in 0..rng.below(30) {
    voice = random_voices(edit rng)[0]
    cues.push(:fit(Fitting { voice, parts: stable_parts(edit rng), at: 5 * rng.below(30) }))
  }

  expect Piece { cues, length: 200, sample_rate, seed }.worst_error() <= allowed_error
}

test "crowded scores match the plain version while the pedal moves" (seed: u64) {
  var rng = random.new(seed)
  sample_rate = random_rate(edit rng)
  is_plucked = rng.chance(0.5)
  var cues = if is_plucked { plucked_score(sample_rate, edit rng) } else { crowded_score(edit rng) }
  for move in random_moves(edit rng, 5, if is_plucked { 80 } else { 180 }) {
    cues.push(:pedal(move))
  }

  for _ in 0..rng.below(4) {
    cues.push(:choose(Choice { voices: random_voices(edit rng), at: 5 * rng.below(20) }))
  }

  expect Piece { cues, length: 200, sample_rate, seed }.worst_error() <= allowed_error
}

test "the opening of the benchmark's performance matches the plain version" {
  set_time_limit(120s)
  sample_rate = each(48_000, 192_000)
  var score = Performance(sample_rate, is_jumpy: each(false, true)), cues = List<Cue>()
  score.read(6000, cue => cues.push(cue))
  expect Piece { cues, length: 6000, sample_rate }.worst_error() <= allowed_error
}

// Each note takes up the filter's attack from where the last one left it.
test "quick repeated notes on one voice match the plain version through a slow filter attack" {
  set_time_limit(120s)
  (voice, spread, gap) = each((0, 0.6, 3000), (14, 1.0, 3000), (0, 0.6, 480), (0, 0.6, 5))
  settings: List<(Knob, F64)> = [
    (:drive, 5.0),
    (:cutoff, 200.0),
    (:resonance, 0.9),
    (:sweep, 8.0),
    (:filter_attack, 18.0),
    (:spread, spread),
    (:volume, 1.0),
  ]

  var cues: List<Cue> = [:choose(Choice { voices: [voice], at: 0 })]
  for (knob, to) in settings { cues.push(:turn(Turn { knob, to, at: 0 })) }
  for at in 0..288_000 by gap {
    cues.push(:note(Played { key: 108, velocity: 127, at, length: gap }))
  }

  expect Piece { cues, length: 288_000, tolerance: 0.0 }.worst_error() <= allowed_error
}

// These glides add half a sample to a stage's time on each sample, so every other note gets a tie.
test "repeated notes match the plain version while an envelope's time glides" {
  knob = each(Knob.attack, :decay, :release, :filter_attack, :filter_decay, :filter_release)
  var cues: List<Cue> = [:choose(Choice { voices: [0], at: 0 })]
  for zeroed in [knob, :attack, :filter_attack] {
    cues.push(:turn(Turn { knob: zeroed, to: 0.0, at: 0 }))
  }

  cues.push(:turn(Turn { knob, to: 0.01, at: 0, over: 960 }))
  cues.push(:turn(Turn { knob: :volume, to: 1.0, at: 0 }))
  for at in 0..960 by 7 {
    cues.push(:note(Played { key: 60, velocity: 127, at, length: 4 }))
  }

  expect Piece { cues, length: 960 }.worst_error() <= allowed_error
}

// A person writes round numbers, which come to ties as a drawn fraction never does.
test "one voice matches the plain version while any knobs glide between round values" (seed: u64) {
  var rng = random.new(seed), cues: List<Cue> = [:choose(Choice { voices: [0], at: 0 })]
  cues.push(:turn(Turn { knob: :volume, to: 1.0, at: 0 }))
  for knob in Knob.all {
    if knob == :volume { continue }
    for (at, over) in [(0, 0), (0, 48 * rng.between(1, 6)), (24 * rng.below(8), 96)] {
      steps = F64(rng.below(4))
      to = if is_time(knob) {
        0.0005 * steps
      } else {
        knob.low + (knob.high - knob.low) * steps / 4.0
      }

      cues.push(:turn(Turn { knob, to, at, over }))
    }
  }

  gap = rng.between(1, 20)
  for at in 0..300 by gap {
    cues.push(:note(Played { key: 60, velocity: 127, at, length: rng.below(2 * gap) }))
  }

  expect Piece { cues, length: 300, seed }.worst_error() <= allowed_error
}
