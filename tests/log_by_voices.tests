// Checks the log against a model that follows each voice, and so predicts every entry in full. It
// covers the pedal and choices of voices, but not notes that decay to 0, which log_by_notes.tests
// does.
import overdrive { Lane, Note, NoteState, Steal, Synth }
import random
import ../plain/ensemble { Move, tail_start }
import ./recording { expect_finished_after, record }
import ./scores { ScoredNote, choose_random_voices, pedal_at_random, play_random_notes }

// A voice's latest note, and the samples where it's released, begins its tail and falls silent.
data History { note: Note, end: Int, fades_from: Int, silent_from: Int, found_at_zero: Bool }

// This looks up the voices in use afresh for each note. It returns the log, and the sample from
// which every voice is silent.
fn predict_log_and_end(
  score: [ScoredNote],
  choices: [(List<Lane>, Int)],
  tail: Int,
  moves: [Move] = [],
) -> (List<Steal>, Int) {
  var voices = List<History?>.filled(16, none), log = List<Steal>()
  in_order = choices.sorted_by(choice => choice.1)
  for played in score.sorted_by(played => (played.note.start, played.note.id)) {
    (note, end, now) = (played.note, played.end, played.note.start)
    in_use = in_order.last_where(choice => choice.1 <= now)?.0 else List<Lane>.filled_by(16, i => i)
    best = in_use.min_by(voice => {
      past = voices[voice] else return (0, 0, voice)
      if past.fades_from <= now {
        (1, past.silent_from, voice)
      } else {
        (if past.end <= now { 2 } else { 3 }, past.note.start, past.note.id)
      }
    })

    voice: Lane = best else panic("some voice is in use")
    var found_at_zero = true
    if voices[voice] is some(past) and now < past.silent_from {
      was_held = now < past.end
      state: NoteState = if was_held {
        :held
      } else if now < past.fades_from {
        :ringing
      } else {
        :in_tail
      }

      log.push(Steal { note: past.note, by: note, voice, was_held, state })
      found_at_zero = past.note.start == now and past.found_at_zero
    }

    has_tail = end > now or not found_at_zero
    fades_from = if has_tail { tail_start(moves, end) } else { end }
    silent_from = if has_tail { fades_from + tail } else { end }
    voices[voice] = History { note, end, fades_from, silent_from, found_at_zero }
  }

  (log, voices.map(past => past?.silent_from else 0).max() else panic("there are voices"))
}

test "the log is as exact when voices come and go" (seed: u64) {
  var rng = random.new(seed), synth = Synth(50_000, seed)
  tail = rng.between(0, 30) * 10
  synth.turn(:release, F64(tail + 1) / 50_000.0, 0)
  choices = choose_random_voices(edit synth, edit rng)
  (log, silent_from) = predict_log_and_end(play_random_notes(edit synth, edit rng), choices, tail)
  sound = record(edit synth, 1500, rng.between(1, 300))
  expect sound.steals == log
  expect sound.left[silent_from..].all(sample => sample == 0.0)
}

test "the log is as exact when the pedal moves, and the piece ends on its very sample" (seed: u64) {
  var rng = random.new(seed), synth = Synth(50_000, seed)
  tail = rng.between(1, 30) * 10
  synth.turn(:release, F64(tail + 1) / 50_000.0, 0)
  choices = choose_random_voices(edit synth, edit rng)
  last = Move { to: :up, at: 1200 }
  synth.pedal(last.to, last.at)
  moves = pedal_at_random(edit synth, edit rng) + [last]
  (log, silent_from) =
    predict_log_and_end(play_random_notes(edit synth, edit rng), choices, tail, moves)
  expect_finished_after(synth, max(silent_from, last.at + 1))
  sound = record(edit synth, 1600, rng.between(1, 300))
  expect sound.steals == log
  expect sound.left[silent_from..].all(sample => sample == 0.0)
}
