// Each voice's two oscillators: a sawtooth, and a pulse that can be detuned from it.
import ./rows { Row, at_least, zeros }
import ./units { Lane, SampleRate, voice_count }

// A phase counts 2^32 to a cycle and is meant to wrap, so it never gathers rounding errors. It's
// signed and a wave's edge is at 0, which is where its conversion to a float is most precise.
type Phases = [i32; voice_count]

const cycle = 4_294_967_296.0

// One oscillator in each voice.
type Clocks {
  phase: Phases = [0; voice_count],
  step: Phases = [0; voice_count],
  sharpness: Row = zeros,  // 1 / step.
}

fn Clocks.tune(edit self, lane: Lane, hertz: F64, sample_rate: SampleRate) {
  step = (hertz / F64(sample_rate) * cycle).round().to_int(1, (1 << 31) - 1)
    else panic("a pitch is under half the sample rate")

  @step[lane] = i32(step)
  @sharpness[lane] = F32(1.0 / F64(step))
}

pub type Oscillators { sample_rate: SampleRate, saw: Clocks = Clocks {}, pulse: Clocks = Clocks {} }

// The oscillators run even in a voice that has never played. If a filter's input stopped, its
// charges would decay into denormal floats, which would slow down every lane.
pub fn Oscillators.new(sample_rate: SampleRate) -> Oscillators {
  var oscillators = Oscillators { sample_rate }
  for lane in 0..voice_count { oscillators.tune(lane, 440.0, 440.0) }
  oscillators
}

pub fn Oscillators.tune(edit self, lane: Lane, saw_hertz: F64, pulse_hertz: F64) {
  @saw.tune(lane, saw_hertz, @sample_rate)
  @pulse.tune(lane, pulse_hertz, @sample_rate)
}

pub fn Oscillators.rewind(edit self, lane: Lane) {
  @saw.phase[lane] = 0
  @pulse.phase[lane] = 0
}

// The next sample of every voice. The arguments are the controls of the knobs with those names.
pub inline fn Oscillators.tick(edit self, pulse_mix: F32, pulse_width: F32, detune: F32) -> Row {
  width = whole(pulse_width * F32(cycle)) +% i32.min_value()
  detuned_sharpness = 1.0 / (1.0 + detune)
  var output = zeros
  for k in 0..voice_count {
    @saw.phase[k] = @saw.phase[k] +% @saw.step[k]
    saw = sawtooth(@saw.phase[k], @saw.sharpness[k])

    // A pulse is a sawtooth less a delayed copy of itself, so it averages 0 at any width.
    phase = @pulse.phase[k] +% @pulse.step[k] +% whole(F32(@pulse.step[k]) * detune)
    @pulse.phase[k] = phase
    sharpness = @pulse.sharpness[k] * detuned_sharpness
    pulse = sawtooth(phase, sharpness) - sawtooth(phase -% width, sharpness)
    output[k] = pulse_mix.mul_add(pulse - saw, saw)
  }

  output
}

// Drops the fraction of a part of a cycle. The knobs' ranges keep it under half a cycle, so the
// limits are never reached. This form of the conversion is the one that has a vector instruction.
inline fn whole(x: F32) -> i32 { i32(x.to_int_clamped(-2_000_000_000, 2_000_000_000)) }

// Rises from -1 to 1. Its drop is rounded off over one sample on each side (polyBLEP), which
// removes most of the aliasing.
inline fn sawtooth(phase: i32, sharpness: F32) -> F32 {
  x = F32(phase)
  nearness = at_least((-x.abs()).mul_add(sharpness, 1.0), 0.0)
  x.mul_add(F32(2.0 / cycle), -(-nearness).mul_add(nearness, 1.0).copysign(x))
}
