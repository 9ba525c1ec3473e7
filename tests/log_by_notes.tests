// Checks the log against a model that knows nothing about voices, and only counts the notes that
// are sounding. It covers notes that decay to 0, but not the pedal or a choice of voices, which
// log_by_voices.tests does.
import overdrive { Knob, Note, Steal, Synth }
import random
import ./recording { record }
import ./scores { ScoredNote, play_random_notes, score_length }

// A note that has a voice, and whether that was free or stood at 0 when the note took it.
data Sounding { note: Note, end: Int, found_at_zero: Bool }

// In samples. The sustain is 0 on those in `unsustained`.
data Envelope { attack_and_decay: Int, unsustained: Set<Int>, tail: Int }

fn Sounding.stands_at_zero(self, envelope: Envelope, now: Int) -> Bool {
  last_held = min(now, @end) - 1
  if last_held < @note.start { return @found_at_zero }
  last_held + 1 - @note.start >= envelope.attack_and_decay and envelope.unsustained.has(last_held)
}

// This keeps a list of the notes that are sounding, and when there are sixteen, drops the tail that
// ends first, or else the oldest note. Where tails end together, it lets the log say which went.
fn expect_log_to_fit_sounding_notes(
  score: [ScoredNote],
  envelope: Envelope,
  take log: List<Steal>,
) {
  var sounding = List<Sounding>()
  for played in score.sorted_by(played => (played.note.start, played.note.id)) {
    now = played.note.start
    sounding.retain(other => {
      now < other.end + if other.stands_at_zero(envelope, other.end) { 0 } else { envelope.tail }
    })

    var found_at_zero = true
    if sounding.size == 16 {
      steal = log.remove(0)
      victim = sounding.find_where(other => other.note == steal.note) else panic("it was sounding")
      first_end = sounding.map(other => other.end).min() else panic("there are sixteen")
      expect steal.by == played.note
      expect steal.was_held == (first_end > now)
      expect steal.state == if first_end > now { :held } else { :in_tail }
      expect if steal.was_held { victim == 0 } else { sounding[victim].end == first_end }
      found_at_zero = sounding.remove(victim).stands_at_zero(envelope, now)
    }

    sounding.push(Sounding { note: played.note, end: played.end, found_at_zero })
  }

  expect log.is_empty()
}

test "the log names exactly the notes that had to give up their voices" (seed: u64) {
  var rng = random.new(seed), synth = Synth(50_000, seed)
  tail = rng.between(0, 30) * 10

  // A release takes one more sample than its tail, to arrive at 0.
  synth.turn(:release, F64(tail + 1) / 50_000.0, 0)
  score = play_random_notes(edit synth, edit rng)
  log = record(edit synth, score_length, rng.between(1, 300)).steals
  expect_log_to_fit_sounding_notes(
    score,
    Envelope { attack_and_decay: 250 + 25_000, unsustained: Set(), tail },
    log,
  )
}

// The decays end, and the sustain jumps, on the notes' samples or just beside them.
test "the log is as exact when notes decay to 0, and the sustain comes and goes" (seed: u64) {
  var rng = random.new(seed), synth = Synth(50_000, seed), unsustained = Set<Int>()
  (attack, decay) = (5, 10 * rng.below(8) + rng.between(4, 6))
  tail = rng.between(0, 60) * 10
  for (knob, samples) in [(Knob.attack, attack), (Knob.decay, decay), (Knob.release, tail + 1)] {
    synth.turn(knob, F64(samples) / 50_000.0, 0)
  }

  var sustain = 0.0
  for at in 0..score_length {
    if at % 10 is 9 | 0 | 1 and rng.chance(0.1) {
      sustain = [0.0, 0.0, 0.0, 0.5, 1e-9, 1e-300][rng.below(6)]
    }

    synth.turn(:sustain, sustain, at)
    if sustain == 0.0 { unsustained.add(at) }
  }

  score = play_random_notes(edit synth, edit rng)
  log = record(edit synth, score_length, rng.between(1, 300)).steals
  expect_log_to_fit_sounding_notes(
    score,
    Envelope { attack_and_decay: attack + decay, unsustained, tail },
    log,
  )
}
