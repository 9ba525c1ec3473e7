// The whole instrument, written to be obviously right: sixteen plain voices, and a list of cues.
import overdrive { Parts, Refusal, Synth }
import ./voice { Circuit, Solo, Turn }

pub data Played { key: Int, velocity: Int, at: Int, length: Int }

pub type Cue = note(Played) | turn(Turn)

// Gives the same cue to the real instrument.
pub fn Cue.schedule(self, edit synth: Synth) fails Refusal {
  match self {
    :note(note) => synth.play(note.key, note.velocity, note.at, note.length)
    :turn(turn) => synth.turn(turn.knob, turn.to, turn.at, turn.over)
  }
}

// `rank` is the note's place in the order of starting.
type Voice { solo: Solo, circuit: Circuit, rank: Int }

// Returns the left and right of each sample. The cues can be in any order.
pub fn render(cues: [Cue], sample_rate: Int, parts: [Parts], length: Size) -> List<(F64, F64)> {
  var notes = List<Played>(), turns = List<Turn>(), voices = List<Voice>()
  for cue in cues {
    match cue {
      :note(note) => notes.push(note)
      :turn(turn) => turns.push(turn)
    }
  }

  notes.sort_by(note => note.at)
  turns.sort_by(turn => turn.at)
  List.filled_by(length, now => {
    for rank, note in notes {
      if note.at != now { continue }
      lane = if voices.size < parts.size { voices.size } else { most_expendable(voices, now) }
      (key, velocity, end) = (note.key, note.velocity, now + note.length)
      solo = Solo { sample_rate, voice: lane, key, velocity, start: now, end, turns }
      voice = Voice { solo, circuit: Circuit(sample_rate, parts[lane]), rank }
      if lane == voices.size { voices.push(voice) } else { voices[lane].give_way(voice, now) }
    }

    var sum = (0.0, 0.0)
    for edit voice in voices {
      (left, right) = voice.solo.tick(edit voice.circuit, now)
      sum = (sum.0 + left, sum.1 + right)
    }

    sum
  })
}

// The released voice whose tail ends first, or else the oldest.
fn most_expendable(voices: [Voice], now: Int) -> Int {
  lane = voices.find_min_by(voice => {
    if voice.solo.end <= now { (0, voice.solo.silent_from()) } else { (1, voice.rank) }
  })

  lane else panic("there are voices")
}

// A voice that's still sounding carries on from where it is.
fn Voice.give_way(edit self, take next: Voice, now: Int) {
  var heir = next
  if now < @solo.silent_from() {
    heir.circuit = @circuit
    heir.solo.first_brightness = @solo.brightness(now - 1)
    heir.solo.first_loudness = @solo.loudness(now - 1)
    heir.solo.found_at_zero = now < @solo.end and @solo.stands_at_zero(now)
  }

  self = heir
}
