// Each voice's two oscillators: a sawtooth, and a pulse that can be detuned from it.
part proofs/oscillators

import ./knobs { Panel, Track }
import ./rows { Row, at_least, at_most, zeros }
import ./units {
  BlockSize, Elapsed, Lane, SampleRate, Time, block_size, group_size, groups_in, voice_count,
}

// A phase counts 2^32 to a cycle and is meant to wrap, so it never gathers rounding errors. It's
// signed and a wave's edge is at 0, which is where its conversion to a float is most precise.
type Phases = [i32; voice_count]

const cycle = 4_294_967_296.0

// What the knobs ask of all the oscillators, on each sample of a block.
pub type Waveform {
  saw_gains: Track = [0.0; block_size],
  pulse_gains: Track = [0.0; block_size],
  widths: [i32; block_size] = [0; block_size],
  width_controls: Track = [0.0; block_size],  // What `widths` is worked out from.
  pub readonly is_detuning: Bool = false,
  pub readonly detunes: Track = [0.0; block_size],  // Only kept up while `is_detuning`.
}

pub fn Waveform.new() -> Waveform { Waveform {} }

// The same for one sample.
pub data Shape { saw_gain: F32, pulse_gain: F32, width: i32 }

pub inline fn Waveform.shape(self, at: Size) -> Shape {
  require at < block_size

  Shape { saw_gain: @saw_gains[at], pulse_gain: @pulse_gains[at], width: @widths[at] }
}

inline fn Shape.new(width: F32, drive: F32, mix: F32) -> Shape {
  gain = drive * F32(2.0 / cycle)
  Shape {
    saw_gain: gain * (1.0 - mix),
    pulse_gain: gain * mix,
    width: whole(width * F32(cycle)) +% i32.min_value(),
  }
}

pub simd fn Waveform.prepare(edit self, panel: Panel, now: Elapsed, size: BlockSize) {
  claim @follows(panel, now, size)

  panel.record(:pulse_width, now, size, edit @width_controls)

  // These two hold the knobs' controls at first, and are then converted in place.
  panel.record(:drive, now, size, edit @saw_gains)
  panel.record(:pulse_mix, now, size, edit @pulse_gains)
  for group in 0..groups_in(size) {
    for k in 0..group_size {
      at = group_size * group + k
      shape = Shape(@width_controls[at], @saw_gains[at], @pulse_gains[at])
      @widths[at] = shape.width
      @saw_gains[at] = shape.saw_gain
      @pulse_gains[at] = shape.pulse_gain
    }
  }

  @is_detuning = panel.is_moving(:detune, now)
  if @is_detuning { panel.record(:detune, now, size, edit @detunes) }
}

// One running oscillator in each voice. The rows after `step` are the shape of its edge.
type Clocks { phase: Phases, step: Phases, before: Row, after: Row, steepness: Row, bend: Row }

inline fn Clocks.new(phase: Phases, step: Phases) -> Clocks {
  var before = zeros, after = zeros, steepness = zeros, bend = zeros
  for k in 0..voice_count {
    after[k] = F32(step[k])
    before[k] = -after[k]
    steepness[k] = F32(-cycle) / after[k]
    bend[k] = steepness[k] * steepness[k] * F32(0.5 / cycle)
  }

  Clocks { phase, step, before, after, steepness, bend }
}

// Rises from -2^31 to 2^31. Its drop is rounded off over one sample on each side (polyBLEP), which
// removes most of the aliasing.
inline fn Clocks.sawtooth(self, lane: Lane, phase: i32) -> F32 {
  x = F32(phase)
  near = at_least(at_most(x, @after[lane]), @before[lane])
  near.mul_add(near.abs().mul_add(@bend[lane], @steepness[lane]), x)
}

pub type Oscillators {
  sample_rate: SampleRate,
  saw_phase: Phases = [0; voice_count],
  saw_step: Phases = [0; voice_count],
  pulse_phase: Phases = [0; voice_count],
  pulse_step: Phases = [0; voice_count],  // Before it's detuned.
}

// The oscillators run even in a voice that has never played. If a filter's input stopped, its
// charges would decay into denormal floats, which would slow down every lane.
pub fn Oscillators.new(sample_rate: SampleRate) -> Oscillators {
  var oscillators = Oscillators { sample_rate }
  for lane in 0..voice_count { oscillators.tune(lane, 440.0, 440.0) }
  oscillators
}

pub fn Oscillators.tune(edit self, lane: Lane, saw_hertz: F64, pulse_hertz: F64) {
  @saw_step[lane] = @step_for(saw_hertz)
  @pulse_step[lane] = @step_for(pulse_hertz)
}

fn Oscillators.step_for(self, hertz: F64) -> i32 {
  step = (hertz / F64(@sample_rate) * cycle).round().to_int(1, (1 << 31) - 1)
  i32(step else panic("a pitch is under half the sample rate"))
}

pub fn Oscillators.rewind(edit self, lane: Lane) {
  @saw_phase[lane] = 0
  @pulse_phase[lane] = 0
}

// The oscillators while they run, as a local value that can stay in registers.
pub type Waves { saw: Clocks, pulse: Clocks, pulse_step: Phases }

// `detune` is the control of the knob with that name.
pub inline fn Oscillators.resume(self, detune: F32) -> Waves {
  Waves {
    saw: Clocks(@saw_phase, @saw_step),
    pulse: Clocks(@pulse_phase, detuned(@pulse_step, detune)),
    pulse_step: @pulse_step,
  }
}

pub inline fn Oscillators.pause(edit self, waves: Waves) {
  (@saw_phase, @pulse_phase) = (waves.saw.phase, waves.pulse.phase)
}

inline fn Waves.detune(edit self, detune: F32) {
  @pulse = Clocks(@pulse.phase, detuned(@pulse_step, detune))
}

inline fn detuned(steps: Phases, detune: F32) -> Phases {
  var moved = [i32(0); voice_count]
  for k in 0..voice_count { moved[k] = steps[k] +% whole(F32(steps[k]) * detune) }
  moved
}

// The next sample of every voice, with the drive applied.
pub inline fn Waves.tick(edit self, shape: Shape) -> Row {
  var output = zeros
  for k in 0..voice_count {
    @saw.phase[k] = @saw.phase[k] +% @saw.step[k]
    saw = @saw.sawtooth(k, @saw.phase[k])

    // A pulse is a sawtooth less a delayed copy of itself, so it averages 0 at any width.
    phase = @pulse.phase[k] +% @pulse.step[k]
    @pulse.phase[k] = phase
    pulse = @pulse.sawtooth(k, phase) - @pulse.sawtooth(k, phase -% shape.width)
    output[k] = pulse.mul_add(shape.pulse_gain, saw * shape.saw_gain)
  }

  output
}

// The same, for any sample of a block after the one on which the oscillators were resumed.
// Running on gives just what pausing and resuming would.
pub inline fn Waves.next(
  edit self,
  waveform: Waveform,
  at: Size,
  paused: ProofOnly<Paused>,
) -> Row {
  spec still = paused.oscillators
  spec panel = paused.panel
  spec now = paused.now

  require at < block_size
  proved require 0 < at <= now, waveform.follows(panel, now - at, at + 1)
  proved require identical(self, still.resume(panel.control(:detune, now - 1)))
  claim identical(result, still.sample(panel, now))
  claim identical(self, still.stepped(panel, now).resume(panel.control(:detune, now)))

  if waveform.is_detuning { @detune(waveform.detunes[at]) }
  @tick(waveform.shape(at))
}

// Drops the fraction of a part of a cycle. The knobs' ranges keep it under half a cycle, so the
// limits are never reached. This form of the conversion is the one that has a vector instruction.
inline fn whole(x: F32) -> i32 { i32(x.to_int_clamped(-2_000_000_000, 2_000_000_000)) }
