// Renders a synthesizer for the other tests, as one of its users would, and checks what it plays.
import overdrive { Steal, Synth }

pub data Recording { left: List<F32>, right: List<F32>, steals: List<Steal> }

// The buffers start out full of NaN, so a sample that isn't written can't pass for silence.
pub fn record(edit synth: Synth, length: Size, buffer_size: Size = 256) -> Recording {
  var left = List.filled(length, F32.nan()), right = copy left, steals = List<Steal>()
  for at in 0..length by buffer_size {
    end = min(at + buffer_size, length)
    synth.render(edit left[at..end], edit right[at..end], edit steals)
  }

  Recording { left, right, steals }
}

pub fn Recording.bits(self) -> List<u32> { (@left + @right).map(sample => sample.bits()) }

// For each theft: the key that gave up a voice, that voice, the key that took it, and `was_held`.
pub fn Recording.thefts(self) -> List<(Int, Int, Int, Bool)> {
  @steals.map(steal => (steal.note.key, steal.voice, steal.by.key, steal.was_held))
}

// It's finished after that many more samples, and not one sooner.
pub fn expect_finished_after(take synth: Synth, samples: Size) {
  _ = record(edit synth, samples - 1)
  expect not synth.is_finished()
  _ = record(edit synth, 1)
  expect synth.is_finished()
}

// They sound alike to 0.001 on every sample.
pub fn expect_same_sound(take a: Synth, take b: Synth, length: Size) {
  (first, second) = (record(edit a, length), record(edit b, length))
  for at in 0..length {
    expect first.left[at].is_near(second.left[at], 0.001)
    expect first.right[at].is_near(second.right[at], 0.001)
  }
}

// They have exactly the same samples, and the same log.
pub fn expect_same_recording(take a: Synth, take b: Synth, length: Size) {
  (first, second) = (record(edit a, length), record(edit b, length))
  expect first == second and first.bits() == second.bits()
}
