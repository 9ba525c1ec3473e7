// Instruments and parts for the other tests to start from.
import overdrive { Knob, Parts, Synth }

pub const perfect_parts = Parts {
  saw_cents: 0.0,
  pulse_cents: 0.0,
  capacitors: [1.0; 4],
  feedback: 1.0,
  gain: 1.0,
}

// In tune, and with the highest gain.
pub fn loud_parts(capacitors: [F64; 4], feedback: F64) -> Parts {
  Parts { ..perfect_parts, capacitors, feedback, gain: 1.5 }
}

pub fn perfect_synth(sample_rate: Int = 48_000) -> Synth { Synth(sample_rate, tolerance: 0.0) }

// Makes notes die away as they're held. At 48 kHz the attack and the decay take 5,040 samples.
pub fn plucked(take synth: Synth, release: F64 = Knob.release.initial) -> Synth {
  synth.turn(:sustain, 0.0, 0)
  synth.turn(:decay, 0.1, 0)
  synth.turn(:release, release, 0)
  synth
}
