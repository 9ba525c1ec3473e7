// Compares long notes with the plain version, which would take too long in an unoptimized test.
//
// It takes the number of notes, and then a range for each one's resonance times its voice's
// feedback, such as `100 0.8 0.92`. It prints the worst error, and exits with 1 if that's too much.
// With `dark` after those, the filters are nearly shut, and the notes last until they've settled.
// With `fitted`, the voice gets parts from the whole of their ranges, and they change as it plays.
// With `repeated`, each note is cut into many, which take the voice from each other.
import overdrive { Knob, Part, Parts, Synth, Tolerance }
import random
import ../plain/comparison { Piece, allowed_error }
import ../plain/ensemble { Choice, Cue, Played }
import ../plain/voice { Fitting, Turn }
import ../tests/patches { random_parts, random_rate }

// What the arguments ask for.
type Survey { count: u64, low: F64, high: F64, is_dark: Bool, is_fitted: Bool, is_repeated: Bool }

// A search finds errors about three times those of a few random dark notes, so they get less room.
const allowed_dark_error = 0.0003

fn spread_between(low: F64, high: F64, edit rng: random.Rng) -> F64 {
  low * (high / low).pow(rng.float())
}

// Half the patches are the kind that strays furthest: a high note, with a slow sweep near the stop.
fn ordinary_value(knob: Knob, is_bright: Bool, edit rng: random.Rng) -> F64 {
  match knob {
    :volume => 1.0
    :attack => spread_between(0.001, 0.1, edit rng)
    :filter_attack if is_bright => spread_between(0.1, 3.0, edit rng)
    :decay | :release | :filter_attack | :filter_decay | :filter_release =>
      spread_between(0.001, 3.0, edit rng)
    :drive => spread_between(knob.low, knob.high, edit rng)
    :cutoff => spread_between(if is_bright { 2000.0 } else { knob.low }, knob.high, edit rng)
    :sweep if is_bright => 4.0 * rng.float() - 2.0
    else => knob.low + (knob.high - knob.low) * rng.float()
  }
}

// A lopsided pulse that's driven hard has a steady offset, and little else passes such a filter.
// The charges creep up on that by tiny steps, where rounding does the most harm.
fn dark_value(knob: Knob, edit rng: random.Rng) -> F64 {
  match knob {
    :pulse_mix | :sustain | :filter_sustain | :spread => 1.0
    :drive => spread_between(5.0, knob.high, edit rng)
    :cutoff => spread_between(knob.low, 40.0, edit rng)
    :sweep => -2.0 * rng.float()
    :tracking => 0.0
    else => ordinary_value(knob, is_bright: false, edit rng)
  }
}

// Any parts that have this feedback, with the gain that makes an error largest.
fn random_loud_parts(feedback: F64, edit rng: random.Rng) -> Parts {
  Parts { ..random_parts(edit rng), feedback, gain: Part.gain.high }
}

// The parts change a few times, or never. Some notes have them fitted again on every sample.
fn random_fittings(voice: Int, feedback: F64, length: Size, edit rng: random.Rng) -> List<Fitting> {
  (changes, is_restless) = (rng.below(2) * rng.below(20), rng.chance(0.3))
  var fittings = List<Fitting>(), parts = random_loud_parts(feedback, edit rng)
  for at in 0..length {
    is_new = at == 0 or rng.below(length) < changes
    if is_new { parts = random_loud_parts(feedback, edit rng) }
    if is_new or is_restless { fittings.push(Fitting { voice, parts, at }) }
  }

  fittings
}

// The notes come as often as on every sample, and run into each other or into each other's tails.
// Most of their attacks and releases are slow, so that an error in a level lasts for many notes.
fn repeats_of(whole: Played, edit rng: random.Rng) -> List<Cue> {
  var cues = List<Cue>()
  for knob in [Knob.attack, :release, :filter_attack, :filter_release] {
    if rng.chance(0.7) {
      cues.push(:turn(Turn { knob, to: spread_between(1.0, knob.high, edit rng), at: 0 }))
    }
  }

  gap = 1 + rng.below(1 << rng.below(12))
  (length, is_varied) = (rng.between(1, 2 * gap), rng.chance(0.3))
  for at in whole.at..whole.at + whole.length by gap {
    note = Played { ..whole, at, length }
    cues.push(
      :note(
        if is_varied {
          Played {
            key: rng.below(128),
            velocity: rng.between(1, 127),
            at,
            length: rng.below(2 * gap),
          }
        } else {
          note
        }
      )
    )
  }

  cues
}

// A turn for each knob, in the order of `Knob.all`.
fn Survey.patch(self, is_bright: Bool, edit rng: random.Rng) -> List<Turn> {
  Knob.all.map(knob => {
    to = if @is_dark {
      dark_value(knob, edit rng)
    } else {
      ordinary_value(knob, is_bright, edit rng)
    }

    Turn { knob, to, at: 0 }
  })
}

// A setting that puts a voice with this feedback in the range that's being surveyed.
fn Survey.resonance(self, feedback: F64, edit rng: random.Rng) -> F64 {
  min((@low + (@high - @low) * rng.float()) / feedback, Knob.resonance.high)
}

// The cues for one voice that was built with these parts.
fn Survey.score(self, drawn: [Parts], length: Size, edit rng: random.Rng) -> List<Cue> {
  (voice, is_bright) = (rng.below(16), rng.chance(0.5))
  var turns = @patch(is_bright, edit rng)
  feedback = if @is_fitted {
    spread_between(0.8, Part.feedback.high, edit rng)
  } else {
    drawn[voice].feedback
  }

  turns[Int(Knob.resonance)].to = @resonance(feedback, edit rng)
  key = rng.between(if is_bright { 70 } else { 0 }, 127)
  var cues: List<Cue> = [:choose(Choice { voices: [voice], at: 0 })]
  for turn in turns { cues.push(:turn(turn)) }
  if @is_fitted {
    for fitting in random_fittings(voice, feedback, length, edit rng) { cues.push(:fit(fitting)) }
  }

  note = Played { key, velocity: 127, at: 5, length: length - 10_000 }
  if @is_repeated { cues += repeats_of(note, edit rng) } else { cues.push(:note(note)) }
  cues
}

fn Survey.piece(self, seed: u64) -> Piece {
  var rng = random.new(seed)
  (sample_rate, length) = if @is_dark {
    (384_000, 270_000)
  } else {
    (random_rate(edit rng), 60_000)
  }

  tolerance: Tolerance = if rng.chance(0.75) { 0.2 } else { 0.02 }
  cues = @score(Synth(sample_rate, seed, tolerance).parts(), length, edit rng)
  Piece { cues, length, sample_rate, seed, tolerance }
}

fn read_arguments() -> Survey? {
  args = Env.args()
  (is_dark, is_fitted) = (args.any(arg => arg == "dark"), args.any(arg => arg == "fitted"))
  is_repeated = args.any(arg => arg == "repeated")
  [count, low, high] =
    args[..args.size - Int(is_dark) - Int(is_fitted) - Int(is_repeated)] else return none
  Survey {
    count: try count.to_u64(),
    low: try low.to_float(),
    high: try high.to_float(),
    is_dark,
    is_fitted,
    is_repeated,
  }
}

fn main() -> u8 {
  survey = read_arguments() else {
    Log.line("usage: long_notes COUNT LOW HIGH [dark] [fitted] [repeated]")
    return 2
  }

  limit = if survey.is_dark { allowed_dark_error } else { allowed_error }
  var worst = 0.0, strays = 0
  for seed in 0..survey.count {
    error = survey.piece(seed).worst_error()
    worst = max(worst, error)
    if not error <= limit { strays += 1 }
  }

  Console.print(
    "{strays} of {survey.count} notes strayed, and the worst error was {worst.to_fixed(6)}"
  )
  if strays == 0 { 0 } else { 1 }
}
