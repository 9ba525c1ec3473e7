// Renders a synthesizer for the other tests, as one of its users would.
import overdrive { Steal, Synth }

pub data Recording { left: List<F32>, right: List<F32>, steals: List<Steal> }

// The buffers start out full of NaN, so a sample that isn't written can't pass for silence.
pub fn record(edit synth: Synth, length: Size, buffer_size: Size = 256) -> Recording {
  var left = List.filled(length, F32.nan()), right = copy left, steals = List<Steal>()
  for at in 0..length by buffer_size {
    end = min(at + buffer_size, length)
    synth.render(edit left[at..end], edit right[at..end], edit steals)
  }

  Recording { left, right, steals }
}

pub fn expect_finished_after(take synth: Synth, samples: Size) {
  _ = record(edit synth, samples - 1)
  expect not synth.is_finished()
  _ = record(edit synth, 1)
  expect synth.is_finished()
}
