// Plays random scores that crowd the voices, in random buffers.
import overdrive { Knob, Lane, Note, NoteState, Steal, Synth }
import random
import ../plain/ensemble { Move, tail_start }
import ./patches {
  gentle_value, random_knob, random_moves, random_parts, random_rate, random_value, random_voices,
}
import ./recording { Recording, expect_finished_after, expect_same_recording, record }

const length = 600

data Played { note: Note, end: Int }

// The times are multiples of 10, so that many things fall on the same sample.
fn play_random_notes(edit synth: Synth, edit rng: random.Rng) -> List<Played> {
  longest = rng.between(1, 60)
  List.filled_by(rng.between(10, 90), _ => {
    held_for = 10 * rng.below(longest)
    note = synth.play(rng.between(58, 62), rng.between(1, 127), 10 * rng.below(60), held_for)
    Played { note, end: note.start + held_for }
  })
}

fn turn_random_knobs(edit synth: Synth, edit rng: random.Rng) {
  for _ in 0..30 {
    knob = random_knob(edit rng)
    value = random_value(knob, edit rng)
    synth.turn(knob, value, rng.below(length), rng.below(3) * rng.below(150))
  }
}

fn fit_random_parts(edit synth: Synth, edit rng: random.Rng) {
  for _ in 0..rng.below(40) {
    synth.fit(random_voices(edit rng)[0], random_parts(edit rng), rng.below(length))
  }
}

// Returns each choice's voices and sample, in the order they were scheduled.
fn choose_random_voices(edit synth: Synth, edit rng: random.Rng) -> List<(List<Lane>, Int)> {
  List.filled_by(rng.below(20), _ => {
    (voices, at) = (random_voices(edit rng), 10 * rng.below(60) + Int(rng.chance(0.2)))
    synth.use_voices(voices, at)
    (voices, at)
  })
}

// Returns the moves in the order in which they act.
fn pedal_at_random(edit synth: Synth, edit rng: random.Rng) -> List<Move> {
  moves = random_moves(edit rng, 10, length)
  for move in moves { synth.pedal(move.to, move.at) }
  moves.sorted_by(move => move.at)
}

test "the sound and the log are the same, bit for bit, however the buffers are cut" (seed: u64) {
  var rng = random.new(seed), whole = Synth(48_000, seed)
  _ = play_random_notes(edit whole, edit rng)
  turn_random_knobs(edit whole, edit rng)
  if each(false, true) {
    fit_random_parts(edit whole, edit rng)
    _ = choose_random_voices(edit whole, edit rng)
  }

  if each(false, true) { _ = pedal_at_random(edit whole, edit rng) }

  var cut = copy whole
  expected = record(edit whole, length, buffer_size: length)

  var joined = Recording { left: [], right: [], steals: [] }
  largest = rng.between(1, 130)
  while cut.now() < length {
    piece = record(edit cut, min(rng.between(1, largest), length - cut.now()))
    joined.left += piece.left
    joined.right += piece.right
    joined.steals += piece.steals
  }

  expect joined.bits() == expected.bits()
  expect joined.steals == expected.steals
}

// With so few events, spans and strides are long, and the buffers end partway through them.
test "a slow piece is the same, bit for bit, however the buffers are cut" (seed: u64) {
  var rng = random.new(seed), whole = Synth(random_rate(edit rng), seed)
  for knob in Knob.all {
    whole.turn(knob, gentle_value(knob, edit rng), 0)
    if rng.chance(0.3) {
      over = rng.below(1 << rng.between(8, 18))
      whole.turn(knob, gentle_value(knob, edit rng), rng.below(1000), over)
    }
  }

  for _ in 0..3 {
    whole.play(rng.below(128), 100, rng.below(500), rng.below(4000))
  }

  var cut = copy whole
  expect record(edit cut, 2500, rng.between(1, 300)).bits() == record(edit whole, 2500, 2500).bits()
}

// A note that has a voice, and whether that was free or stood at 0 when the note took it.
data Sounding { note: Note, end: Int, found_at_zero: Bool }

// In samples. The sustain is 0 on those in `unsustained`.
data Envelope { attack_and_decay: Int, unsustained: Set<Int>, tail: Int }

fn Sounding.stands_at_zero(self, envelope: Envelope, now: Int) -> Bool {
  last_held = min(now, @end) - 1
  if last_held < @note.start { return @found_at_zero }
  last_held + 1 - @note.start >= envelope.attack_and_decay and envelope.unsustained.has(last_held)
}

// The model knows nothing about voices. It keeps a list of the notes that are sounding, and when
// there are sixteen, drops the tail that ends first, or else the oldest note.
fn expect_log_of(score: [Played], envelope: Envelope, take log: List<Steal>) {
  var sounding = List<Sounding>()
  for played in score.sorted_by(played => (played.note.start, played.note.id)) {
    now = played.note.start
    sounding.retain(other => {
      now < other.end + if other.stands_at_zero(envelope, other.end) { 0 } else { envelope.tail }
    })

    var found_at_zero = true
    if sounding.size == 16 {
      steal = log.remove(0)
      victim = sounding.find_where(other => other.note == steal.note) else panic("it was sounding")
      first_end = sounding.map(other => other.end).min() else panic("there are sixteen")
      expect steal.by == played.note
      expect steal.was_held == (first_end > now)
      expect steal.state == if first_end > now { :held } else { :in_tail }
      expect if steal.was_held { victim == 0 } else { sounding[victim].end == first_end }
      found_at_zero = sounding.remove(victim).stands_at_zero(envelope, now)
    }

    sounding.push(Sounding { note: played.note, end: played.end, found_at_zero })
  }

  expect log.is_empty()
}

test "the log names exactly the notes that had to give up their voices" (seed: u64) {
  var rng = random.new(seed), synth = Synth(50_000, seed)
  tail = rng.between(0, 30) * 10

  // A release takes one more sample than its tail, to arrive at 0.
  synth.turn(:release, F64(tail + 1) / 50_000.0, 0)
  score = play_random_notes(edit synth, edit rng)
  log = record(edit synth, length, rng.between(1, 300)).steals
  expect_log_of(score, Envelope { attack_and_decay: 250 + 25_000, unsustained: Set(), tail }, log)
}

// The decays end, and the sustain jumps, on the notes' samples or just beside them.
test "the log is as exact when notes decay to 0, and the sustain comes and goes" (seed: u64) {
  var rng = random.new(seed), synth = Synth(50_000, seed), unsustained = Set<Int>()
  (attack, decay) = (5, 10 * rng.below(8) + rng.between(4, 6))
  tail = rng.between(0, 60) * 10
  for (knob, samples) in [(Knob.attack, attack), (Knob.decay, decay), (Knob.release, tail + 1)] {
    synth.turn(knob, F64(samples) / 50_000.0, 0)
  }

  var sustain = 0.0
  for at in 0..length {
    if at % 10 is 9 | 0 | 1 and rng.chance(0.1) {
      sustain = [0.0, 0.0, 0.0, 0.5, 1e-9, 1e-300][rng.below(6)]
    }

    synth.turn(:sustain, sustain, at)
    if sustain == 0.0 { unsustained.add(at) }
  }

  score = play_random_notes(edit synth, edit rng)
  log = record(edit synth, length, rng.between(1, 300)).steals
  expect_log_of(score, Envelope { attack_and_decay: attack + decay, unsustained, tail }, log)
}

// A voice's latest note, and the samples where it's released, begins its tail and falls silent.
data History { note: Note, end: Int, fades_from: Int, silent_from: Int, found_at_zero: Bool }

// This model does know about voices, and looks up those in use afresh for each note. It returns the
// log, and the sample from which every voice is silent.
fn model_of(
  score: [Played],
  choices: [(List<Lane>, Int)],
  tail: Int,
  moves: [Move] = [],
) -> (List<Steal>, Int) {
  var voices = List<History?>.filled(16, none), log = List<Steal>()
  in_order = choices.sorted_by(choice => choice.1)
  for played in score.sorted_by(played => (played.note.start, played.note.id)) {
    (note, end, now) = (played.note, played.end, played.note.start)
    in_use = in_order.last_where(choice => choice.1 <= now)?.0 else List<Lane>.filled_by(16, i => i)
    best = in_use.min_by(voice => {
      past = voices[voice] else return (0, 0, voice)
      if past.fades_from <= now {
        (1, past.silent_from, voice)
      } else {
        (if past.end <= now { 2 } else { 3 }, past.note.start, past.note.id)
      }
    })

    voice: Lane = best else panic("some voice is in use")
    var found_at_zero = true
    if voices[voice] is some(past) and now < past.silent_from {
      was_held = now < past.end
      state: NoteState = if was_held {
        :held
      } else if now < past.fades_from {
        :ringing
      } else {
        :in_tail
      }

      log.push(Steal { note: past.note, by: note, voice, was_held, state })
      found_at_zero = past.note.start == now and past.found_at_zero
    }

    has_tail = end > now or not found_at_zero
    fades_from = if has_tail { tail_start(moves, end) } else { end }
    silent_from = if has_tail { fades_from + tail } else { end }
    voices[voice] = History { note, end, fades_from, silent_from, found_at_zero }
  }

  (log, voices.map(past => past?.silent_from else 0).max() else panic("there are voices"))
}

test "the log is as exact when voices come and go" (seed: u64) {
  var rng = random.new(seed), synth = Synth(50_000, seed)
  tail = rng.between(0, 30) * 10
  synth.turn(:release, F64(tail + 1) / 50_000.0, 0)
  choices = choose_random_voices(edit synth, edit rng)
  (log, silent_from) = model_of(play_random_notes(edit synth, edit rng), choices, tail)
  sound = record(edit synth, 1500, rng.between(1, 300))
  expect sound.steals == log
  expect sound.left[silent_from..].all(sample => sample == 0.0)
}

test "the log is as exact when the pedal moves, and the piece ends on its very sample" (seed: u64) {
  var rng = random.new(seed), synth = Synth(50_000, seed)
  tail = rng.between(1, 30) * 10
  synth.turn(:release, F64(tail + 1) / 50_000.0, 0)
  choices = choose_random_voices(edit synth, edit rng)
  last = Move { to: :up, at: 1200 }
  synth.pedal(last.to, last.at)
  moves = pedal_at_random(edit synth, edit rng) + [last]
  (log, silent_from) = model_of(play_random_notes(edit synth, edit rng), choices, tail, moves)
  expect_finished_after(synth, max(silent_from, last.at + 1))
  sound = record(edit synth, 1600, rng.between(1, 300))
  expect sound.steals == log
  expect sound.left[silent_from..].all(sample => sample == 0.0)
}

// There are voices enough for every note, so it doesn't matter that a lengthened one counts as
// held.
test "the pedal sounds the same, bit for bit, as lengthening each note by hand" (seed: u64) {
  var rng = random.new(seed), pedalled = Synth(48_000, seed)
  turn_random_knobs(edit pedalled, edit rng)

  // A note that stood at 0 wouldn't be lengthened, so each starts with a decay that outlasts it.
  for at in 0..length by 10 { pedalled.turn(:decay, 1.0, at) }
  var by_hand = copy pedalled
  moves = pedal_at_random(edit pedalled, edit rng)
  for _ in 0..16 {
    (key, at, held_for) = (rng.below(128), 10 * rng.below(50), 10 * rng.between(1, 20))
    pedalled.play(key, 100, at, held_for)
    by_hand.play(key, 100, at, min(tail_start(moves, at + held_for), length) - at)
  }

  expect_same_recording(pedalled, by_hand, length)
}

// The fittings are scheduled first, so that it would show if they used up any of the notes' ids.
test "fitting parts never changes the log" (seed: u64) {
  logs = [false, true].map(is_fitted => {
    var rng = random.new(seed), other_rng = random.new(~seed), synth = Synth(48_000, seed)
    if is_fitted { fit_random_parts(edit synth, edit other_rng) }
    _ = choose_random_voices(edit synth, edit rng)
    _ = play_random_notes(edit synth, edit rng)
    turn_random_knobs(edit synth, edit rng)
    record(edit synth, length).steals
  })

  expect logs[0] == logs[1]
}

test "fittings, choices and moves can be scheduled between buffers, to the same effect" (
  seed: u64,
) {
  var rng = random.new(seed), early = Synth(48_000, seed), heard = List<F32>(), log = List<Steal>()
  _ = play_random_notes(edit early, edit rng)
  var live = copy early
  while live.now() < length {
    (voices, parts) = (random_voices(edit rng), random_parts(edit rng))
    at = live.now() + rng.below(2) * rng.below(100)
    early.use_voices(voices, at)
    live.use_voices(voices, at)
    early.fit(voices[0], parts, at)
    live.fit(voices[0], parts, at)
    for move in random_moves(edit rng, 1, 3).first_items(rng.below(3)) {
      early.pedal(move.to, at + move.at)
      live.pedal(move.to, at + move.at)
    }

    piece = record(edit live, min(rng.between(1, 60), length - live.now()))
    heard += piece.left
    log += piece.steals
  }

  expected = record(edit early, length)
  expect heard == expected.left and log == expected.steals
}

// Sixteen notes from sample 0, of which only the fifth ends early.
fn full_chord(early_end: Int) -> Synth {
  var synth = Synth(48_000)
  for index in 0..16 {
    synth.play(48 + index, 100, 0, if index == 4 { early_end } else { 9999 })
  }

  synth
}

test "a note that's released on the very sample of a theft spares the held ones" {
  (early_end, theft) = each((100, (52, 4, 90, false)), (101, (48, 0, 90, true)))
  var synth = full_chord(early_end)
  synth.play(90, 100, 100, 50)
  expect record(edit synth, 200).thefts() == [theft]
}

test "a note that has to steal a voice still starts on its exact sample" {
  var without = full_chord(each(50, 9999)), stealing = copy without
  stealing.play(90, 100, 100, 50)
  a = record(edit without, 120).left
  b = record(edit stealing, 120, each(1, 33, 120)).left
  expect a[..100] == b[..100] and a[100] != b[100]
}

test "stealing a voice doesn't click" {
  var without = Synth(48_000)
  without.turn(:sweep, 0.0, 0)
  without.turn(:cutoff, 300.0, 0)
  for index in 0..16 { without.play(48 + index, 127, 0, 9999) }
  var stealing = copy without
  at = each(700, 800, 900)
  stealing.play(60, 20, at, 50)
  a = record(edit without, at + 1).left[at]
  b = record(edit stealing, at + 1).left[at]
  expect a.is_near(b, 0.002)
}

test "a chord with no release leaves its voices free for the next, which rises from silence" {
  var synth = Synth(48_000)
  synth.turn(:release, 0.0, 0)
  synth.turn(:attack, 1.0, 500)
  for index in 0..16 {
    synth.play(48 + index, 100, 0, 500)
    synth.play(50 + index, 100, 500, 500)
  }

  sound = record(edit synth, 600)
  expect sound.left[500..].all(sample => sample.abs() < 0.01)
  expect sound.steals.is_empty()
}

// This listens to the note, and has no idea of its own about how long a tail is.
test "a released note is logged exactly when some of its sound is lost" {
  var alone = Synth(48_000)
  alone.turn(:release, each(0.0, 0.4, 1.0, 2.0, 7.0, 30.0) / 48_000.0, 0)
  alone.play(60, 100, 0, 20)
  var crowded = copy alone
  for _ in 0..15 { _ = crowded.note_on(48, 100, 0) }
  at = each(20..52)
  _ = crowded.note_on(72, 100, at)
  is_cut_short = record(edit alone, 60).left[at..].any(sample => sample != 0.0)
  expect record(edit crowded, 60).steals.size == Int(is_cut_short)
}

// This listens too. The note is released at any stage, while the sustain glides to 0 or from it.
test "a plucked note is logged exactly when some of its sound is lost" (seed: u64) {
  var rng = random.new(seed), alone = Synth(48_000, seed)
  for knob in [Knob.attack, :decay] { alone.turn(knob, F64(rng.below(5)) / 48_000.0, 0) }
  alone.turn(:release, F64(rng.below(30)) / 48_000.0, 0)
  alone.turn(:sustain, 0.0, 0)
  for _ in 0..rng.below(5) {
    alone.turn(:sustain, 0.5 * F64(rng.below(2)), rng.below(14), rng.below(2) * rng.below(6))
  }

  end = rng.below(14)
  alone.play(60, 100, 0, end)
  var crowded = copy alone
  for _ in 0..15 { _ = crowded.note_on(48, 100, 0) }
  at = end + rng.below(2) * rng.below(20)
  _ = crowded.note_on(72, 100, at)
  is_cut_short = record(edit alone, 60).left[at..].any(sample => sample != 0.0)
  expect record(edit crowded, 60).steals.size == Int(is_cut_short)
}
