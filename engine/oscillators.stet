// Each voice's two oscillators: a sawtooth, and a pulse that can be detuned from it.
import ./knobs { Panel, Track }
import ./rows { Row, at_least, at_most, zeros }
import ./units { BlockSize, Lane, SampleRate, Time, block_size, groups_in, voice_count }

// A phase counts 2^32 to a cycle and is meant to wrap, so it never gathers rounding errors. It's
// signed and a wave's edge is at 0, which is where its conversion to a float is most precise.
type Phases = [i32; voice_count]

const cycle = 4_294_967_296.0

// What the knobs ask of all the oscillators, on each sample of a block.
pub type Waveform {
  saw_gains: Track = [0.0; block_size],
  pulse_gains: Track = [0.0; block_size],
  widths: [i32; block_size] = [0; block_size],
  pub readonly is_detuning: Bool = false,
  pub readonly detunes: Track = [0.0; block_size],  // Only kept up while `is_detuning`.
}

pub fn Waveform.new() -> Waveform { Waveform {} }

pub simd fn Waveform.prepare(edit self, panel: Panel, now: Time, size: BlockSize) {
  // The tracks hold the knobs' controls at first, and are then converted in place.
  panel.record(:pulse_width, now, size, edit @detunes)
  panel.record(:drive, now, size, edit @saw_gains)
  panel.record(:pulse_mix, now, size, edit @pulse_gains)
  for group in 0..groups_in(size) {
    for k in 0..16 {
      at = 16 * group + k
      @widths[at] = whole(@detunes[at] * F32(cycle)) +% i32.min_value()
      (gain, mix) = (@saw_gains[at] * F32(2.0 / cycle), @pulse_gains[at])
      @saw_gains[at] = gain * (1.0 - mix)
      @pulse_gains[at] = gain * mix
    }
  }

  @is_detuning = panel.is_moving(:detune, now)
  if @is_detuning { panel.record(:detune, now, size, edit @detunes) }
}

// One oscillator in each voice. The rows after `step` are the shape of its edge.
type Clocks {
  phase: Phases = [0; voice_count],
  step: Phases = [0; voice_count],
  before: Row = zeros,
  after: Row = zeros,
  steepness: Row = zeros,
  bend: Row = zeros,
}

inline fn Clocks.set_steps(edit self, steps: Phases) {
  @step = steps
  for k in 0..voice_count {
    step = F32(steps[k])
    (@before[k], @after[k]) = (-step, step)
    @steepness[k] = F32(-cycle) / step
    @bend[k] = @steepness[k] * @steepness[k] * F32(0.5 / cycle)
  }
}

// Rises from -2^31 to 2^31. Its drop is rounded off over one sample on each side (polyBLEP), which
// removes most of the aliasing.
inline fn Clocks.sawtooth(self, lane: Lane, phase: i32) -> F32 {
  x = F32(phase)
  near = at_least(at_most(x, @after[lane]), @before[lane])
  near.mul_add(near.abs().mul_add(@bend[lane], @steepness[lane]), x)
}

pub type Oscillators {
  sample_rate: SampleRate,
  saw: Clocks = Clocks {},
  pulse: Clocks = Clocks {},
  pulse_step: Phases = [0; voice_count],  // Before it's detuned.
}

// The oscillators run even in a voice that has never played. If a filter's input stopped, its
// charges would decay into denormal floats, which would slow down every lane.
pub fn Oscillators.new(sample_rate: SampleRate) -> Oscillators {
  var oscillators = Oscillators { sample_rate }
  for lane in 0..voice_count { oscillators.tune(lane, 440.0, 440.0) }
  oscillators
}

// The new pitches take effect at the next `begin_block`.
pub fn Oscillators.tune(edit self, lane: Lane, saw_hertz: F64, pulse_hertz: F64) {
  @saw.step[lane] = @step_for(saw_hertz)
  @pulse_step[lane] = @step_for(pulse_hertz)
}

fn Oscillators.step_for(self, hertz: F64) -> i32 {
  step = (hertz / F64(@sample_rate) * cycle).round().to_int(1, (1 << 31) - 1)
  i32(step else panic("a pitch is under half the sample rate"))
}

pub fn Oscillators.rewind(edit self, lane: Lane) {
  @saw.phase[lane] = 0
  @pulse.phase[lane] = 0
}

// Takes over from a copy that has been running in registers.
pub inline fn Oscillators.keep_phases(edit self, other: Oscillators) {
  (@saw.phase, @pulse.phase) = (other.saw.phase, other.pulse.phase)
}

// `detune` is the control of the knob with that name.
pub inline fn Oscillators.begin_block(edit self, detune: F32) {
  @saw.set_steps(@saw.step)
  @detune(detune)
}

pub inline fn Oscillators.detune(edit self, detune: F32) {
  var steps = [i32(0); voice_count]
  for k in 0..voice_count {
    steps[k] = @pulse_step[k] +% whole(F32(@pulse_step[k]) * detune)
  }

  @pulse.set_steps(steps)
}

// The next sample of every voice, with the drive applied.
pub inline fn Oscillators.tick(edit self, waveform: Waveform, at: Size) -> Row {
  require at < block_size

  var output = zeros
  for k in 0..voice_count {
    @saw.phase[k] = @saw.phase[k] +% @saw.step[k]
    saw = @saw.sawtooth(k, @saw.phase[k])

    // A pulse is a sawtooth less a delayed copy of itself, so it averages 0 at any width.
    phase = @pulse.phase[k] +% @pulse.step[k]
    @pulse.phase[k] = phase
    pulse = @pulse.sawtooth(k, phase) - @pulse.sawtooth(k, phase -% waveform.widths[at])
    output[k] = pulse.mul_add(waveform.pulse_gains[at], saw * waveform.saw_gains[at])
  }

  output
}

// Drops the fraction of a part of a cycle. The knobs' ranges keep it under half a cycle, so the
// limits are never reached. This form of the conversion is the one that has a vector instruction.
inline fn whole(x: F32) -> i32 { i32(x.to_int_clamped(-2_000_000_000, 2_000_000_000)) }
