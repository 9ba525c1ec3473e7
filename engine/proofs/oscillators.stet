// What the oscillators do on one sample, for the bank's proofs.
part of oscillators

pub spec fn shape_at(panel: Panel, now: Time) -> Shape {
  Shape(
    panel.control(:pulse_width, now),
    panel.control(:drive, now),
    panel.control(:pulse_mix, now),
  )
}

// Whether each sample has what the knobs ask for at its time, wherever the block started.
pub spec fn Waveform.follows(self, panel: Panel, start: Elapsed, size: BlockSize) -> Bool {
  (every at in 0..size { identical(@shape(at), shape_at(panel, start + at)) })
    and every at in 0..size {
      identical(
        panel.control(:detune, start + at),
        if @is_detuning { @detunes[at] } else { panel.control(:detune, start) },
      )
    }
}

// The next sample of every voice, and the oscillators after it.
pub spec fn Oscillators.sample(self, panel: Panel, now: Time) -> Row {
  opaque

  var waves = @resume(panel.control(:detune, now))
  output = waves.tick(shape_at(panel, now))
  output
}

pub spec fn Oscillators.stepped(self, panel: Panel, now: Time) -> Oscillators {
  opaque

  claim result.is_tuned_like(self)

  var waves = @resume(panel.control(:detune, now))
  _ = waves.tick(shape_at(panel, now))
  var next = self
  next.pause(waves)
  next
}

pub spec fn Oscillators.is_tuned_like(self, other: Oscillators) -> Bool {
  @sample_rate == other.sample_rate
    and identical(@saw_step, other.saw_step)
    and identical(@pulse_step, other.pulse_step)
}

// The oscillators as they'd be if they had been paused before a sample, and what they follow.
pub spec data Paused { oscillators: Oscillators, panel: Panel, now: Elapsed }
