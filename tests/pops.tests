// How loud a jump can make the instrument. All sixteen voices play in unison, so that they add up.
import arrays
import overdrive { Knob, Parts, Synth }
import ./recording { record }

// The board that pops most.
const hot_board = Parts {
  saw_cents: 0.0,
  pulse_cents: 0.0,
  capacitors: [0.5; 4],
  feedback: 1.5,
  gain: 1.5,
}

fn unison(sample_rate: Int, key: Int, settings: [(Knob, F64)]) -> Synth {
  var synth = Synth(sample_rate, tolerance: 0.0)
  for knob in [Knob.volume, :sustain] { synth.turn(knob, 1.0, 0) }
  for (knob, value) in settings { synth.turn(knob, value, 0) }
  for voice in 0..16 {
    synth.fit(voice, hot_board, 0)
    synth.play(key, 127, 0, sample_rate)
  }

  synth
}

// Of the next samples, on the left and on the right.
fn peaks(edit synth: Synth, length: Size) -> [F64; 2] {
  sound = record(edit synth, length)
  arrays.map([sound.left, sound.right], channel => {
    F64(channel.map(sample => sample.abs()).max() else panic("there are samples"))
  })
}

test "a jump from a wide-open cutoff pops, but not a glide, or the same jump at 192 kHz" {
  (rate, over, before, after) =
    each((48_000, 0, 9.5, 86.4), (48_000, 480, 9.5, 14.2), (192_000, 0, 13.1, 12.7))
  var synth = unison(rate, 60, [(:cutoff, 20_000.0), (:resonance, 1.2)])
  synth.turn(:cutoff, 200.0, rate / 2, over)
  expect peaks(edit synth, rate / 2)[0].is_near(before, 0.02 * before)
  expect peaks(edit synth, rate / 2)[0].is_near(after, 0.02 * after)
}
