import math { pi }
import ./measure { amplitude_at, rate }

fn wave(hertz: F64, pulse_mix: F64, width: F64 = 0.5, detune: F32 = 0.0) -> List<F32> {
  var oscillators = Oscillators(rate), panel = Panel(rate), waveform = Waveform()
  panel.turn(:drive, 1.0, 0, 0)
  panel.turn(:pulse_mix, pulse_mix, 0, 0)
  panel.turn(:pulse_width, width, 0, 0)
  waveform.prepare(panel, 0, 1)
  oscillators.tune(5, hertz, hertz)
  var waves = oscillators.resume(detune)
  List.filled_by(4800, _ => waves.tick(waveform.shape(0))[5])
}

test "a sawtooth has every harmonic, falling as 1/n" {
  n = F64(each(1..=4))
  expect amplitude_at(wave(100.0, 0.0), 100.0 * n).is_near(2.0 / (pi * n), 0.001)
}

test "a pulse's harmonics follow its width, and it averages 0" {
  width = each(0.05, 0.25, 0.5, 0.95)
  samples = wave(100.0, 1.0, width)
  expect amplitude_at(samples, 0.0) < 0.001
  for n in [1.0, 2.0, 3.0, 4.0] {
    expected = 4.0 / (pi * n) * (pi * n * width).sin().abs()
    expect amplitude_at(samples, 100.0 * n).is_near(expected, 0.001)
  }
}

test "detuning moves the pulse and leaves the sawtooth" {
  samples = wave(200.0, 0.5, detune: 0.05)
  expect amplitude_at(samples, 200.0).is_near(1.0 / pi, 0.001)
  expect amplitude_at(samples, 210.0).is_near(2.0 / pi, 0.001)
}

// The 15th harmonic of 3100 Hz folds back to 1500 Hz. With a sharp edge it would be at -27 dB.
test "a high note's harmonics don't fold back under it" {
  expect amplitude_at(wave(3100.0, 0.0), 1500.0) < 1e-4
}
