// The instrument's front panel: what each knob is, and where it stands on each sample.
import math { pi }
import ./units { BlockSize, SampleRate, Time, block_size }

pub table Knob   | low: F64 | high: F64 | initial: F64 {
  pulse_mix      | 0.0      | 1.0       | 0.5  // 0 is all sawtooth, and 1 is all pulse.
  pulse_width    | 0.05     | 0.95      | 0.5  // The fraction of a cycle.
  detune         | -100.0   | 100.0     | 7.0  // Cents, from the sawtooth to the pulse.
  drive          | 0.1      | 50.0      | 1.5  // The gain into the filter, which starts to distort near 1.
  cutoff         | 20.0     | 20_000.0  | 800.0  // Hertz.
  resonance      | 0.0      | 1.2       | 0.4  // The filter oscillates by itself from about 1.
  sweep          | -8.0     | 8.0       | 2.0  // Octaves that the filter's envelope adds to the cutoff.
  tracking       | 0.0      | 1.0       | 0.5  // Octaves of cutoff for each octave that a key is above middle C.
  filter_attack  | 0.0      | 20.0      | 0.005  // Seconds, as are the decays and releases.
  filter_decay   | 0.0      | 20.0      | 0.6
  filter_sustain | 0.0      | 1.0       | 0.3
  filter_release | 0.0      | 20.0      | 0.5
  attack         | 0.0      | 20.0      | 0.005
  decay          | 0.0      | 20.0      | 0.5
  sustain        | 0.0      | 1.0       | 0.7
  release        | 0.0      | 20.0      | 0.4
  spread         | 0.0      | 1.0       | 0.6  // 0 is mono, and 1 puts the outermost voices hard left and right.
  volume         | 0.0      | 1.0       | 0.2
}

const knob_count = Knob.all.size

// Whether the knob can be turned to this value. A NaN is never allowed.
pub fn Knob.allows(self, value: F64) -> Bool { @low <= value <= @high }

// Converts a knob's value to its *control*, which is the form that the voices use, and in which it
// glides evenly.
fn Knob.control(self, value: F64, sample_rate: SampleRate) -> F64 {
  match self {
    :cutoff => cutoff_control(value, sample_rate)
    :detune => (value / 1200.0).exp2() - 1.0  // The fraction to add to the frequency.
    :pulse_width => value - 0.5               // The distance from a square wave.
    else => value
  }
}

// A cutoff's control is in octaves: it's the log of half the angle that a sample spans, in radians.
pub fn cutoff_control(hertz: F64, sample_rate: SampleRate) -> F64 {
  (pi * hertz / F64(sample_rate)).log2()
}

// A knob's latest movement. Its control depends only on the time, so not on how samples are
// grouped.
type Glide { from: F64, to: F64, start: Time, length: Time }

fn Glide.is_over(self, now: Int) -> Bool { now >= @start + @length }

fn Glide.at(self, now: Int) -> F64 {
  require now >= 0

  if @is_over(now) { @to } else { @from + (@to - @from) * (F64(now - @start) / F64(@length)) }
}

// A knob's control on each sample of a block.
pub type Track = [F32; block_size]

pub type Panel {
  sample_rate: SampleRate,
  glides: [Glide; knob_count],
  tracks: [Track; knob_count] = [[0.0; block_size]; knob_count],
  // A settled knob's whole track holds its final control, so it needs no work until it's turned.
  is_settled: [Bool; knob_count] = [false; knob_count],
}

pub fn Panel.new(sample_rate: SampleRate) -> Panel {
  unset = Glide { from: 0.0, to: 0.0, start: 0, length: 0 }
  var panel = Panel { sample_rate, glides: [unset; knob_count] }
  for knob in Knob.all { panel.turn(knob, knob.initial, 0, 0) }
  panel
}

// Moves a knob from wherever it stands now, so that it reaches `value` after `length` samples.
pub fn Panel.turn(edit self, knob: Knob, value: F64, now: Time, length: Time) {
  edit glide = @glides[Int(knob)]
  glide = Glide { from: glide.at(now), to: knob.control(value, @sample_rate), start: now, length }
  @is_settled[Int(knob)] = false
}

// Works out the controls for a block that starts at `now`.
pub fn Panel.prepare(edit self, now: Time, size: BlockSize) {
  for index, glide in @glides {
    if @is_settled[index] { continue }
    if glide.is_over(now) {
      @tracks[index].fill(F32(glide.to))
      @is_settled[index] = true
    } else {
      for offset in 0..size { @tracks[index][offset] = F32(glide.at(now + offset)) }
    }
  }
}

pub fn Panel.track(self, knob: Knob) -> read Track { @tracks[Int(knob)] }

// A knob's control on one sample of the block that was prepared last.
pub inline fn Panel.control(self, knob: Knob, offset: Size) -> F32 {
  require offset < block_size

  @tracks[Int(knob)][offset]
}

// The samples in the envelope stage that a knob sets. Even an instant stage takes one.
pub fn Panel.stage_length(self, knob: Knob, now: Time) -> Time {
  samples = (@glides[Int(knob)].at(now) * F64(@sample_rate)).round()
  max(samples.to_int(0, 1 << 23) else panic("a stage's knob is within its range"), 1)
}
