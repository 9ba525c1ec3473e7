// The instrument's front panel: what each knob is, and where it stands on each sample.
part proofs/knobs

import math { pi }
import ./tiny { as_heard, lifted_for, narrowed_for }
import ./units {
  BlockSize, Elapsed, SampleRate, StageLength, Time, block_size, group_size, groups_in,
}

pub table Knob   | low: F64 | high: F64 | initial: F64 {
  pulse_mix      | 0.0      | 1.0       | 0.5  // 0 is all sawtooth, and 1 is all pulse.
  pulse_width    | 0.05     | 0.95      | 0.5  // The fraction of a cycle.
  detune         | -100.0   | 100.0     | 7.0  // Cents, from the sawtooth to the pulse.
  drive          | 0.1      | 50.0      | 1.5  // The gain into the filter, which starts to distort near 1.
  cutoff         | 20.0     | 20_000.0  | 800.0  // Hertz.
  resonance      | 0.0      | 1.2       | 0.4  // The filter oscillates by itself from about 1.
  sweep          | -8.0     | 8.0       | 2.0  // Octaves that the filter's envelope adds to the cutoff.
  tracking       | 0.0      | 1.0       | 0.5  // Octaves of cutoff for each octave that a key is above middle C.
  filter_attack  | 0.0      | 20.0      | 0.005  // Seconds, as are the decays and releases.
  filter_decay   | 0.0      | 20.0      | 0.6
  filter_sustain | 0.0      | 1.0       | 0.3
  filter_release | 0.0      | 20.0      | 0.5
  attack         | 0.0      | 20.0      | 0.005
  decay          | 0.0      | 20.0      | 0.5
  sustain        | 0.0      | 1.0       | 0.7
  release        | 0.0      | 20.0      | 0.4
  spread         | 0.0      | 1.0       | 0.6  // 0 is mono, and 1 puts the outermost voices hard left and right.
  volume         | 0.0      | 1.0       | 0.2
}

pub const knob_count = Knob.all.size

// Whether the knob can be turned to this value. A NaN is never allowed.
pub fn Knob.allows(self, value: F64) -> Bool { @low <= value <= @high }

// Drops the digits that the voices can't use, so that a waiting turn takes less room. A knob keeps
// them all if it says where a wave's edge falls, or on which sample a stage ends.
pub fn Knob.rounded(self, value: F64) -> F64 {
  claim if @allows(value) {
    @is_safe_at(result) and (result - value).abs() <= 1e-7 * value.abs() + 1e-40
  }

  match self {
    :pulse_mix | :drive | :cutoff | :resonance | :sweep | :tracking => narrowed_for(self, value)
    :filter_sustain | :sustain | :spread | :volume => narrowed_for(self, value)
    :pulse_width | :detune | :attack | :decay | :release => lifted_for(self, value)
    :filter_attack | :filter_decay | :filter_release => lifted_for(self, value)
  }
}

// Converts a knob's value to its *control*, which is the form that the voices use, and in which it
// glides evenly.
fn Knob.control(self, value: F64, sample_rate: SampleRate) -> F64 {
  match self {
    :cutoff => cutoff_control(value, sample_rate)
    :detune => (value / 1200.0).exp2() - 1.0  // The fraction to add to the frequency.
    :pulse_width => value - 0.5               // The distance from a square wave.
    else => value
  }
}

// A cutoff's control is in octaves: it's the log of half the angle that a sample spans, in radians.
pub fn cutoff_control(hertz: F64, sample_rate: SampleRate) -> F64 {
  (pi * hertz / F64(sample_rate)).log2()
}

// A knob's latest movement. Its control depends only on the time, so not on how samples are
// grouped. `slope` is its change on each sample.
type Glide { from: F64, to: F64, slope: F64, start: Elapsed, length: Time }

fn Glide.is_over(self, now: Time) -> Bool { now >= @start + @length }

fn Glide.at(self, now: Time) -> F64 { @after(F64(now - @start)) }

inline fn Glide.after(self, samples: F64) -> F64 {
  if samples < F64(@length) { samples.mul_add(@slope, @from) } else { @to }
}

// A knob's control on each sample of a block.
pub type Track = [F32; block_size]

pub type Panel { sample_rate: SampleRate, glides: [Glide; knob_count] }

pub fn Panel.new(sample_rate: SampleRate) -> Panel {
  claim result.is_tame(0)

  unset = Glide { from: 0.0, to: 0.0, slope: 0.0, start: 0, length: 0 }
  var panel = Panel { sample_rate, glides: [unset; knob_count] }
  for knob in Knob.all { panel.turn(knob, knob.initial, 0, 0) }
  panel
}

// Moves a knob from wherever it stands now, so that it reaches `value` after `length` samples.
pub fn Panel.turn(edit self, knob: Knob, value: F64, now: Elapsed, length: Time) {
  claim if (old self).is_tame(now) and knob.is_safe_at(value) { @is_tame(now) }

  // The knob gets there in time and stays, and no other knob is moved.
  claim every later: Time {
    if later >= now + length {
      identical(@control(knob, later), as_heard(knob.control(value, @sample_rate)))
    }
  }

  claim @is_moving(knob, now) == (length > 0)
  claim every other: Knob {
    other == knob or identical(@glides[Int(other)], (old @glides)[Int(other)])
  }

  edit glide = @glides[Int(knob)]

  // Rounding mustn't let a knob creep out of its range, however often it's turned on its way.
  reached = min(max(glide.at(now), min(glide.from, glide.to)), max(glide.from, glide.to))
  from = lifted_for(knob, reached)
  proof if glide.is_tame(now) { glide_is_small(glide, now) }
  to = knob.control(value, @sample_rate)
  glide = Glide { from, to, slope: (to - from) / F64(max(length, 1)), start: now, length }
}

// The voices read a knob by this, `line` or `record`, and each gives 0 for a negligible control.
pub inline fn Panel.control(self, knob: Knob, now: Time) -> F32 {
  as_heard(@glides[Int(knob)].at(now))
}

// Whether a knob's control is exactly 0, before it's flushed and rounded to an F32.
pub inline fn Panel.is_zero(self, knob: Knob, now: Time) -> Bool {
  @glides[Int(knob)].at(now) == 0.0
}

pub fn Panel.is_moving(self, knob: Knob, now: Time) -> Bool { not @glides[Int(knob)].is_over(now) }

// A knob's course from some sample on. It's straight for `length` samples.
pub data Line { start: F32, slope: F32, length: Int } where length >= 1

pub inline fn Line.at(self, time: F32) -> F32 { @slope.mul_add(time, @start) }

pub inline fn Panel.line(self, knob: Knob, now: Time) -> Line {
  glide = @glides[Int(knob)]
  if glide.is_over(now) {
    return Line { start: as_heard(glide.to), slope: 0.0, length: Int.max_value() }
  }

  Line {
    start: as_heard(glide.at(now)),
    slope: as_heard(glide.slope),
    length: glide.start + glide.length - now,
  }
}

// Each sample's place in its group.
const group_offsets: [F64; group_size] = [
  0.0, 1.0, 2.0, 3.0, 4.0, 5.0, 6.0, 7.0, 8.0, 9.0, 10.0, 11.0, 12.0, 13.0, 14.0, 15.0,
]

// Writes a knob's controls for a block that starts at `now`, and perhaps a few more.
pub inline fn Panel.record(self, knob: Knob, now: Elapsed, size: BlockSize, edit track: Track) {
  claim every at in 0..group_size * groups_in(size) {
    identical(track[at], @control(knob, now + at))
  }

  glide = @glides[Int(knob)]
  if glide.is_over(now) {
    for group in 0..groups_in(size) {
      for k in 0..group_size { track[group_size * group + k] = as_heard(glide.to) }
    }
  } else {
    for group in 0..groups_in(size) {
      first = F64(now - glide.start + group_size * group)
      for k in 0..group_size {
        invariant every at in 0..group_size * group + k {
          identical(track[at], @control(knob, now + at))
        }

        prove identical(first + F64(k), F64(now - glide.start + group_size * group + k))
        track[group_size * group + k] = as_heard(glide.after(first + group_offsets[k]))
      }
    }
  }
}

// The samples in the envelope stage that a knob sets.
pub fn Panel.stage_length(self, knob: Knob, now: Time) -> StageLength {
  samples = (@glides[Int(knob)].at(now) * F64(@sample_rate)).round()
  max(samples.to_int(0, 1 << 23) else panic("a stage's knob is within its range"), 1)
}
