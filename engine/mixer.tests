import random

test "each sample is the sum of its panned voices, in a block of any size" (seed: u64) {
  var rng = random.new(seed), voices = [zeros; block_size]
  for edit row in voices {
    for edit voice in row { voice = F32(2.0 * rng.float() - 1.0) }
  }

  var spread: Track = [0.0; block_size], volume = copy spread
  for edit control in spread { control = F32(rng.float()) }
  for edit control in volume { control = F32(rng.float()) }

  var left = List.filled(rng.between(0, block_size), F32.nan()), right = copy left
  mix(voices, spread, volume, edit left, edit right)
  for at in 0..left.size {
    var expected = (0.0, 0.0)
    for lane, voice in voices[at] {
      position = F64(spread[at]) * F64(lane / 2 + 1) / if lane % 2 == 0 { -8.0 } else { 8.0 }
      sample = F64(voice) * F64(volume[at])
      expected = (expected.0 + sample * (1.0 - position), expected.1 + sample * (1.0 + position))
    }

    expect F64(left[at]).is_near(expected.0, 1e-5) and F64(right[at]).is_near(expected.1, 1e-5)
  }
}
