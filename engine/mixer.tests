import random
import ./knobs { Knob }

test "each sample is the sum of its panned voices, in a block of any size" (seed: u64) {
  var rng = random.new(seed), voices = [zeros; block_size]
  for edit row in voices {
    for edit voice in row { voice = F32(2.0 * rng.float() - 1.0) }
  }

  var panel = Panel(48_000), mixer = Mixer { voices }
  for knob in [Knob.spread, :volume] { panel.turn(knob, rng.float(), 0, rng.below(300)) }
  var left = List.filled(rng.between(0, block_size), F32.nan()), right = copy left
  mixer.mix(panel, 0, edit left, edit right)
  for at in 0..left.size {
    var expected = (0.0, 0.0)
    for lane, voice in voices[at] {
      position = F64(panel.control(:spread, at)) * F64(lane / 2 + 1)
        / if lane % 2 == 0 { -8.0 } else { 8.0 }
      sample = F64(voice) * F64(panel.control(:volume, at))
      expected = (expected.0 + sample * (1.0 - position), expected.1 + sample * (1.0 + position))
    }

    expect F64(left[at]).is_near(expected.0, 1e-5) and F64(right[at]).is_near(expected.1, 1e-5)
  }
}
