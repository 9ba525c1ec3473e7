// How loud a jump can make the instrument. All sixteen voices play in unison, so that they add up.
import overdrive { Knob, Synth }
import random
import ./instruments { loud_parts, perfect_synth }
import ./patches { random_knob, random_parts, random_rate, random_value }
import ./recording { record }

// The parts that pop most.
const hot_parts = loud_parts([0.5; 4], 1.5)

fn unison(sample_rate: Int, key: Int, settings: [(Knob, F64)]) -> Synth {
  var synth = perfect_synth(sample_rate)
  for knob in [Knob.volume, :sustain] { synth.turn(knob, 1.0, 0) }
  for (knob, value) in settings { synth.turn(knob, value, 0) }
  for voice in 0..16 {
    synth.fit(voice, hot_parts, 0)
    synth.play(key, 127, 0, sample_rate)
  }

  synth
}

// Of the next samples, on the left and on the right.
fn peaks(edit synth: Synth, length: Size) -> List<F64> {
  sound = record(edit synth, length)
  [sound.left, sound.right].map(channel => {
    F64(channel.map(sample => sample.abs()).max() else panic("there are samples"))
  })
}

test "a jump from a wide-open cutoff pops, but not a glide, or the same jump at 192 kHz" {
  (rate, over, before, after) =
    each((48_000, 0, 9.5, 86.4), (48_000, 480, 9.5, 14.2), (192_000, 0, 13.1, 12.7))
  var synth = unison(rate, 60, [(:cutoff, 20_000.0), (:resonance, 1.2)])
  synth.turn(:cutoff, 200.0, rate / 2, over)
  expect peaks(edit synth, rate / 2)[0].is_near(before, 0.02 * before)
  expect peaks(edit synth, rate / 2)[0].is_near(after, 0.02 * after)
}

// README.md's limit, for cutoffs under a seventh of the sample rate. There no stage overshoots,
// even with the smallest capacitor, so a filter stays within the tanh's ±1. Blocking its offset can
// double that, the gain is at most 1.5, and the sixteen voices' pans add up to 16, which makes 48.
const limit = 50.0

test "nothing passes the limit while the cutoff stays under a seventh of the sample rate" (
  seed: u64,
) {
  var rng = random.new(seed)
  rate = random_rate(edit rng)
  key = [rng.below(128), 127][rng.below(2)]

  // The sweep and the key take the cutoff as far as they may, from a knob that's at its top.
  top = min(F64(rate) / 7.0, Knob.cutoff.high) * (0.5).powi(rng.below(2) * rng.below(4))
  (room, key_octaves) = ((F64(rate) / 7.0 / top).log2(), max(F64(key - 60) / 12.0, 1.0))
  tracking = rng.float() * min(room / key_octaves, 1.0)
  sweep = room - tracking * key_octaves
  var synth = unison(rate, key, [(:cutoff, top), (:sweep, sweep), (:tracking, tracking)])
  for knob in [Knob.attack, :filter_attack] { synth.turn(knob, 0.0, 0) }
  synth.turn(:drive, random_value(:drive, edit rng), 0)
  synth.turn(:resonance, random_value(:resonance, edit rng), 0)

  for at in 0..500 by 1 + rng.below(1 << rng.below(8)) {
    match rng.below(6) {
      0 => synth.turn(:cutoff, Knob.cutoff.low, at)
      1 | 2 => synth.turn(:cutoff, top, at)
      3 => {
        parts = if rng.chance(0.5) { hot_parts } else { random_parts(edit rng) }
        for voice in 0..16 { synth.fit(voice, parts, at) }
      }
      4 => {
        (lower_key, length) = (rng.between(0, key), rng.below(200))
        for _ in 0..16 { synth.play(lower_key, 127, at, length) }
      }
      else => {
        knob = random_knob(edit rng)
        if knob is not :cutoff | :sweep | :tracking {
          synth.turn(knob, random_value(knob, edit rng), at)
        }
      }
    }
  }

  expect peaks(edit synth, 500).all(peak => peak < limit)
}

// The pulse is low for most of its cycle, so its offset has settled by the time that it leaps.
test "a slow, lopsided pulse comes near the limit" {
  var synth = unison(48_000, 0, [
    (:cutoff, 48_000.0 / 7.0),
    (:sweep, 0.0),
    (:tracking, 0.0),
    (:resonance, 0.0),
    (:drive, 50.0),
    (:pulse_mix, 1.0),
    (:pulse_width, 0.05),
  ])
  expect peaks(edit synth, 24_000).all(peak => 45.0 < peak < limit)
}
