// The whole instrument, written to be obviously right: sixteen plain voices, and a list of cues.
import overdrive { Lane, Parts, Refusal, Synth }
import ./voice { Circuit, Fitting, Solo, Turn }

pub data Played { key: Int, velocity: Int, at: Int, length: Int }

pub data Choice { voices: List<Lane>, at: Int }

pub type Cue = note(Played) | turn(Turn) | fit(Fitting) | choose(Choice)

// Gives the same cue to the real instrument.
pub fn Cue.schedule(self, edit synth: Synth) fails Refusal {
  match self {
    :note(note) => synth.play(note.key, note.velocity, note.at, note.length)
    :turn(turn) => synth.turn(turn.knob, turn.to, turn.at, turn.over)
    :fit(fitting) => synth.fit(fitting.voice, fitting.parts, fitting.at)
    :choose(choice) => synth.use_voices(choice.voices, choice.at)
  }
}

// `rank` is the note's place in the order of starting.
type Voice { solo: Solo, circuit: Circuit, rank: Int }

// Returns the left and right of each sample. The cues can be in any order.
pub fn render(cues: [Cue], sample_rate: Int, drawn: [Parts], length: Size) -> List<(F64, F64)> {
  var notes = List<Played>(), turns = List<Turn>()
  var fittings = List<Fitting>(), choices = List<Choice>()
  for cue in cues {
    match cue {
      :note(note) => notes.push(note)
      :turn(turn) => turns.push(turn)
      :fit(fitting) => fittings.push(fitting)
      :choose(choice) => choices.push(choice)
    }
  }

  notes.sort_by(note => note.at)
  turns.sort_by(turn => turn.at)

  // A voice is none until it has played.
  var voices = List<Voice?>.filled(drawn.size, none), parts = copy drawn
  var in_use = List<Lane>.filled_by(drawn.size, lane => lane)
  List.filled_by(length, now => {
    for fitting in fittings {
      if fitting.at != now { continue }
      parts[fitting.voice] = fitting.parts
      if edit voices[fitting.voice] is some(voice) { voice.circuit.fit(fitting.parts) }
    }

    for choice in choices {
      if choice.at == now { in_use = choice.voices }
    }

    for rank, note in notes {
      if note.at != now { continue }
      lane = most_expendable(voices, in_use, now)
      (key, velocity, end) = (note.key, note.velocity, now + note.length)
      solo = Solo { sample_rate, voice: lane, key, velocity, start: now, end, turns }
      next = Voice { solo, circuit: Circuit(sample_rate, parts[lane]), rank }
      if edit voices[lane] is some(voice) { voice.give_way(next, now) } else { voices[lane] = next }
    }

    var sum = (0.0, 0.0)
    for edit slot in voices {
      if edit slot is some(voice) {
        (left, right) = voice.solo.tick(edit voice.circuit, now)
        sum = (sum.0 + left, sum.1 + right)
      }
    }

    sum
  })
}

// Of the voices in use, one that has never played, or else the released one whose tail ends first,
// or else the oldest. A tie goes to the lowest.
fn most_expendable(voices: [Voice?], in_use: [Lane], now: Int) -> Int {
  best = in_use.min_by(lane => {
    voice = voices[lane] else return (0, 0, lane)
    if voice.solo.end <= now { (1, voice.solo.silent_from(), lane) } else { (2, voice.rank, lane) }
  })

  best else panic("some voice is in use")
}

// A voice that's still sounding carries on from where it is.
fn Voice.give_way(edit self, take next: Voice, now: Int) {
  var heir = next
  if now < @solo.silent_from() {
    heir.circuit = @circuit
    heir.solo.first_brightness = @solo.brightness(now - 1)
    heir.solo.first_loudness = @solo.loudness(now - 1)
    heir.solo.found_at_zero = now < @solo.end and @solo.stands_at_zero(now)
  }

  self = heir
}
