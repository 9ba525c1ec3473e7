// Schedules random scores that crowd the voices, for the other tests.
import overdrive { Lane, Note, Synth }
import random
import ../plain/ensemble { Move }
import ./patches { random_knob, random_moves, random_parts, random_value, random_voices }

// In samples. Everything is scheduled to begin before this.
pub const score_length = 600

pub data ScoredNote { note: Note, end: Int }

// The times are multiples of 10, so that many things fall on the same sample.
pub fn play_random_notes(edit synth: Synth, edit rng: random.Rng) -> List<ScoredNote> {
  longest = rng.between(1, 60)
  List.filled_by(rng.between(10, 90), _ => {
    held_for = 10 * rng.below(longest)
    note = synth.play(rng.between(58, 62), rng.between(1, 127), 10 * rng.below(60), held_for)
    ScoredNote { note, end: note.start + held_for }
  })
}

pub fn turn_random_knobs(edit synth: Synth, edit rng: random.Rng) {
  for _ in 0..30 {
    knob = random_knob(edit rng)
    value = random_value(knob, edit rng)
    synth.turn(knob, value, rng.below(score_length), rng.below(3) * rng.below(150))
  }
}

pub fn fit_random_parts(edit synth: Synth, edit rng: random.Rng) {
  for _ in 0..rng.below(40) {
    synth.fit(random_voices(edit rng)[0], random_parts(edit rng), rng.below(score_length))
  }
}

// Returns each choice's voices and sample, in the order they were scheduled.
pub fn choose_random_voices(edit synth: Synth, edit rng: random.Rng) -> List<(List<Lane>, Int)> {
  List.filled_by(rng.below(20), _ => {
    (voices, at) = (random_voices(edit rng), 10 * rng.below(60) + Int(rng.chance(0.2)))
    synth.use_voices(voices, at)
    (voices, at)
  })
}

// Returns the moves in the order in which they act.
pub fn pedal_at_random(edit synth: Synth, edit rng: random.Rng) -> List<Move> {
  moves = random_moves(edit rng, 10, score_length)
  for move in moves { synth.pedal(move.to, move.at) }
  moves.sorted_by(move => move.at)
}
