// The whole instrument, written to be obviously right: sixteen plain voices, and a list of cues.
import overdrive { Lane, Parts, Pedal, Refusal, Synth }
import ./voice { Circuit, Fitting, Solo, Turn }

pub data Played { key: Int, velocity: Int, at: Int, length: Int }

pub data Choice { voices: List<Lane>, at: Int }

pub data Move { to: Pedal, at: Int }

pub type Cue = note(Played) | turn(Turn) | fit(Fitting) | choose(Choice) | pedal(Move)

// Gives the same cue to the real instrument.
pub fn Cue.schedule(self, edit synth: Synth) fails Refusal {
  match self {
    :note(note) => synth.play(note.key, note.velocity, note.at, note.length)
    :turn(turn) => synth.turn(turn.knob, turn.to, turn.at, turn.over)
    :fit(fitting) => synth.fit(fitting.voice, fitting.parts, fitting.at)
    :choose(choice) => synth.use_voices(choice.voices, choice.at)
    :pedal(move) => synth.pedal(move.to, move.at)
  }
}

// `rank` is the note's place in the order of starting. It rings from `key_up` until `solo.end`.
type Voice { solo: Solo, circuit: Circuit, rank: Int, key_up: Int }

// Returns the left and right of each sample. The cues can be in any order.
pub fn render(cues: [Cue], sample_rate: Int, drawn: [Parts], length: Size) -> List<(F64, F64)> {
  var notes = List<Played>(), turns = List<Turn>()
  var fittings = List<Fitting>(), choices = List<Choice>(), moves = List<Move>()
  for cue in cues {
    match cue {
      :note(note) => notes.push(note)
      :turn(turn) => turns.push(turn)
      :fit(fitting) => fittings.push(fitting)
      :choose(choice) => choices.push(choice)
      :pedal(move) => moves.push(move)
    }
  }

  notes.sort_by(note => note.at)
  turns.sort_by(turn => turn.at)
  fittings.sort_by(fitting => fitting.at)
  moves.sort_by(move => move.at)

  // A voice is none until it has played.
  var voices = List<Voice?>.filled(drawn.size, none), parts = copy drawn
  var in_use = List<Lane>.filled_by(drawn.size, lane => lane), made = 0, rank = 0
  List.filled_by(length, now => {
    while fittings.get(made) is some(fitting) and fitting.at == now {
      parts[fitting.voice] = fitting.parts
      if edit voices[fitting.voice] is some(voice) { voice.circuit.fit(fitting.parts) }
      made += 1
    }

    for choice in choices {
      if choice.at == now { in_use = choice.voices }
    }

    while notes.get(rank) is some(note) and note.at == now {
      lane = most_expendable(voices, in_use, now)
      (key, velocity, end) = (note.key, note.velocity, now + note.length)
      solo = Solo { sample_rate, voice: lane, key, velocity, start: now, end, turns }
      var next = Voice { solo, circuit: Circuit(sample_rate, parts[lane]), rank, key_up: end }
      if voices[lane] is some(previous) { next.take_over(previous, now) }
      if not next.solo.stands_at_zero(end) { next.solo.end = tail_start(moves, end) }
      voices[lane] = next
      rank += 1
    }

    var sum = (0.0, 0.0)
    for edit slot in voices {
      if edit slot is some(voice) {
        (left, right) = voice.solo.tick(edit voice.circuit, now)
        sum = (sum.0 + left, sum.1 + right)
      }
    }

    sum
  })
}

// Later than any piece.
const forever = 1 << 60

// Where the tail begins, for a note that's sounding when its key comes up. The moves are in order
// of time.
pub fn tail_start(moves: [Move], key_up: Int) -> Int {
  if moves.last_where(move => move.at <= key_up)?.to != :down { return key_up }
  moves.first_where(move => move.at > key_up and move.to == :up)?.at else forever
}

// Of the voices in use, one that has never played, or else the one whose tail ends first, or else
// the oldest that's ringing, or else the oldest. A tie goes to the lowest.
fn most_expendable(voices: [Voice?], in_use: [Lane], now: Int) -> Int {
  best = in_use.min_by(lane => {
    voice = voices[lane] else return (0, 0, lane)
    if voice.solo.end <= now { return (1, voice.solo.silent_from(), lane) }
    (if voice.key_up <= now { 2 } else { 3 }, voice.rank, lane)
  })

  best else panic("some voice is in use")
}

// A voice that's still sounding carries on from where it is.
fn Voice.take_over(edit self, previous: Voice, now: Int) {
  if now >= previous.solo.silent_from() { return }
  @circuit = previous.circuit
  @solo.first_brightness = previous.solo.brightness(now - 1)
  @solo.first_loudness = previous.solo.loudness(now - 1)
  @solo.found_at_zero = now < previous.solo.end and previous.solo.stands_at_zero(now)
}
