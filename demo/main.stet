// Plays a short piece into overdrive.wav, and prints which notes had to give up their voices.
//
// A bass line and an arpeggio start clean, and the drive and the resonance rise under them. At the
// end a chord is rolled down more keys than there are voices.
import io
import overdrive { Knob, Refusal, Steal, Synth }
import ./wav

const sample_rate = 48_000
const step = sample_rate / 8  // A sixteenth note, at 120 beats a minute.
const bar = 16 * step

// A minor, F, C and G. Each has its bass note, and four notes for the arpeggio.
const chords = [
  (33, [57, 60, 64, 69]),
  (29, [57, 60, 65, 69]),
  (36, [55, 60, 64, 67]),
  (31, [55, 59, 62, 67]),
]

const patch = [
  (Knob.cutoff, 250.0),
  (:drive, 1.5),
  (:resonance, 0.5),
  (:sweep, 3.5),
  (:filter_decay, 0.35),
  (:filter_sustain, 0.15),
  (:release, 0.9),
  (:volume, 0.45),
]

fn schedule_piece(edit synth: Synth) fails Refusal {
  for (knob, value) in patch { synth.turn(knob, value, 0) }
  synth.turn(:resonance, 0.95, 2 * bar, over: 4 * bar)
  synth.turn(:cutoff, 900.0, 2 * bar, over: 6 * bar)
  synth.turn(:drive, 9.0, 4 * bar, over: 4 * bar)
  synth.turn(:volume, 0.15, 4 * bar, over: 3 * bar)
  for index in 0..8 { schedule_bar(edit synth, index) }

  ending = 8 * bar
  synth.turn(:release, 3.0, ending)
  synth.turn(:volume, 0.09, ending, over: 6 * step)
  synth.turn(:cutoff, 120.0, ending + bar / 2, over: 2 * bar)
  for index in 0..18 {
    key = 100 - 12 * (index / 3) - [0, 4, 7][index % 3]
    delay = index * step / 2
    synth.play(key, 100, ending + delay, bar + bar / 2 - delay)
  }
}

fn schedule_bar(edit synth: Synth, index: Size) fails Refusal {
  (bass, arpeggio) = chords[index % chords.size]
  for beat in 0..16 {
    at = index * bar + beat * step
    is_accented = beat is 0 | 6 | 12
    if is_accented { synth.play(bass, 127, at, 3 * step) }
    key = arpeggio[beat % 3 + beat / 8] + if index >= 4 and beat % 4 == 3 { 12 } else { 0 }
    synth.play(key, if is_accented { 110 } else { 75 }, at, step / 2)
  }
}

fn describe(steal: Steal) -> Text {
  seconds = (F64(steal.by.start) / F64(sample_rate)).to_fixed(2)
  state = if steal.was_held { "held" } else { "released" }
  "{seconds} s: {state} key {steal.note.key} gave voice {steal.voice} to key {steal.by.key}"
}

fn main() {
  var synth = Synth(sample_rate, seed: 1)
  schedule_piece(edit synth)

  var left = List<F32>(), right = List<F32>(), steals = List<Steal>()
  var left_buffer = [F32(0); 512], right_buffer = [F32(0); 512]
  while not synth.is_finished() {
    synth.render(edit left_buffer, edit right_buffer, edit steals)
    left.extend(left_buffer)
    right.extend(right_buffer)
  }

  for steal in steals { Console.print(describe(steal)) }
  io.save("overdrive.wav", wav.encode(left, right, sample_rate))
  Console.print("Wrote {left.size / sample_rate} s of sound to overdrive.wav")
}
