// One voice playing one note, written to be obviously right. It works in F64, a sample at a time,
// and shares nothing with the engine but the list of knobs and the parts that it's given.
import math { tau }
import overdrive { Knob, Parts }
import ./ladder { Ladder }

pub data Turn { knob: Knob, to: F64, at: Int, over: Int = 0 }

pub data Fitting { voice: Int, parts: Parts, at: Int }

pub data Solo {
  sample_rate: Int,
  voice: Int,
  key: Int,
  velocity: Int,
  start: Int,
  end: Int,           // The sample on which the note's tail begins.
  turns: List<Turn>,  // In order of time.

  // The levels that the envelopes rise from, which are 0 unless the voice was stolen.
  first_brightness: F64 = 0.0,
  first_loudness: F64 = 0.0,
  found_at_zero: Bool = true,  // Whether the voice was free, or stood at 0.
}

// What a voice carries from one sample to the next.
pub type Circuit {
  parts: Parts,
  ladder: Ladder,
  saw_phase: F64 = 0.0,
  pulse_phase: F64 = 0.0,
  coupling_charge: F64 = 0.0,
}

pub fn Circuit.new(sample_rate: Int, parts: Parts) -> Circuit {
  rate = F64(sample_rate)
  Circuit {
    parts,
    ladder: Ladder { sample_rate: rate, capacitors: parts.capacitors, feedback: parts.feedback },
  }
}

// Phases and charges carry on.
pub fn Circuit.fit(edit self, parts: Parts) {
  @parts = parts
  (@ladder.capacitors, @ladder.feedback) = (parts.capacitors, parts.feedback)
}

// Returns the left and right of each sample.
pub fn Solo.render(self, parts: Parts, length: Size) -> List<(F64, F64)> {
  var circuit = Circuit(@sample_rate, parts)
  List.filled_by(length, now => if now < @start { (0.0, 0.0) } else { @tick(edit circuit, now) })
}

pub fn Solo.tick(self, edit circuit: Circuit, now: Int) -> (F64, F64) {
  parts = circuit.parts
  saw_step = @phase_step(parts.saw_cents)
  circuit.saw_phase = (circuit.saw_phase + saw_step).floor_mod(1.0)
  saw = sawtooth(circuit.saw_phase, saw_step)

  pulse_step = detuned(@phase_step(parts.pulse_cents), @knob(:detune, now))
  circuit.pulse_phase = (circuit.pulse_phase + pulse_step).floor_mod(1.0)
  delayed_phase = (circuit.pulse_phase - rounded_width(@knob(:pulse_width, now))).floor_mod(1.0)
  pulse = sawtooth(circuit.pulse_phase, pulse_step) - sawtooth(delayed_phase, pulse_step)

  mix = @knob(:pulse_mix, now)
  input = @knob(:drive, now) * ((1.0 - mix) * saw + mix * pulse)
  tracked = @knob(:tracking, now) * F64(@key - 60) / 12.0
  octaves = @knob(:sweep, now) * @brightness(now) + tracked
  filtered =
    circuit.ladder.tick(input, @knob(:cutoff, now) * octaves.exp2(), @knob(:resonance, now))

  coupled = filtered - circuit.coupling_charge
  circuit.coupling_charge += coupled * tau * 5.0 / F64(@sample_rate)

  sample = coupled * @loudness(now) * parts.gain * @knob(:volume, now)
  pan = F64(@voice / 2 + 1) / if @voice % 2 == 0 { -8.0 } else { 8.0 }
  position = pan * @knob(:spread, now)
  (sample * (1.0 - position), sample * (1.0 + position))
}

pub fn Solo.brightness(self, now: Int) -> F64 {
  knobs = [Knob.filter_attack, :filter_decay, :filter_sustain, :filter_release]
  @envelope(knobs, @first_brightness, now)
}

pub fn Solo.loudness(self, now: Int) -> F64 {
  @envelope([:attack, :decay, :sustain, :release], @first_loudness, now)
}

// Whether the loudness stands at 0, if the note has been held until this sample.
pub fn Solo.stands_at_zero(self, now: Int) -> Bool {
  if now == @start { return @found_at_zero }
  F64(now - @start) >= @stage_length(:attack, @start) + @stage_length(:decay, @start)
    and @knob(:sustain, now - 1) == 0.0
}

// The sample on which the note's release arrives at 0.
pub fn Solo.silent_from(self) -> Int {
  if @stands_at_zero(@end) { return @end }
  @end + @stage_length(:release, @end).to_int_clamped() - 1
}

// The next three functions say where the waves' edges fall, and round just as the instrument does.
// A difference in pitch too small to hear would otherwise pile up, until the edges missed each
// other.
const cycle = 4_294_967_296.0

fn Solo.phase_step(self, cents: F64) -> F64 {
  hertz = 440.0 * (2.0).pow((F64(@key - 69) + cents / 100.0) / 12.0)
  (hertz / F64(@sample_rate) * cycle).round() / cycle
}

fn detuned(step: F64, cents: F64) -> F64 {
  step + F64(F32(step * cycle) * F32((cents / 1200.0).exp2() - 1.0)).trunc() / cycle
}

fn rounded_width(width: F64) -> F64 { 0.5 + (F64(F32(width - 0.5)) * cycle).trunc() / cycle }

// The textbook polyBLEP sawtooth.
fn sawtooth(phase: F64, step: F64) -> F64 {
  naive = 2.0 * phase - 1.0
  if phase < step {
    t = phase / step
    naive - (2.0 * t - t * t - 1.0)
  } else if phase > 1.0 - step {
    t = (phase - 1.0) / step
    naive - (t * t + 2.0 * t + 1.0)
  } else {
    naive
  }
}

fn Solo.envelope(self, knobs: [Knob; 4], first: F64, now: Int) -> F64 {
  [attack, decay, sustain, release] = knobs
  last_held = min(now, @end - 1)
  age = F64(last_held + 1 - @start)
  rise = @stage_length(attack, @start)
  peak = F64(@velocity) / 127.0
  held = if age <= rise {
    approach(first, peak, age / rise)
  } else {
    peak * approach(1.0, @knob(sustain, last_held), (age - rise) / @stage_length(decay, @start))
  }

  approach(held, 0.0, F64(now - last_held) / @stage_length(release, @end))
}

fn approach(from: F64, to: F64, progress: F64) -> F64 {
  to + (from - to) * (1.0 - min(progress, 1.0)).powi(3)
}

fn Solo.stage_length(self, knob: Knob, now: Int) -> F64 {
  max((@knob(knob, now) * F64(@sample_rate)).round(), 1.0)
}

// Replays the knob's turns up to this sample.
fn Solo.knob(self, knob: Knob, now: Int) -> F64 {
  var from = knob.initial, latest = Turn { knob, to: knob.initial, at: 0 }
  for turn in @turns {
    if turn.knob == knob and turn.at <= now {
      from = latest.value(from, turn.at)
      latest = turn
    }
  }

  latest.value(from, now)
}

fn Turn.value(self, from: F64, now: Int) -> F64 {
  if now >= @at + @over { return @to }
  progress = F64(now - @at) / F64(@over)
  match @knob {
    :cutoff => from * (@to / from).pow(progress)
    :detune => 1200.0 * blend((from / 1200.0).exp2(), (@to / 1200.0).exp2(), progress).log2()
    // A time can come to a whole number of samples and a half, and then its last bit says how long
    // the stage is. So this rounds just as the instrument does.
    else => F64(now - @at).mul_add((@to - from) / F64(@over), from)
  }
}

fn blend(from: F64, to: F64, progress: F64) -> F64 { from + (to - from) * progress }
