// The sixteen voices, side by side in the lanes of a vector. Each is wired like this:
//
//     oscillators ── drive ── ladder ── coupling capacitor ── amplifier ── pan
//                               │                                 │
//                       brightness envelope               loudness envelope
import math { tau }
import ./allocator { Note }
import ./curves { Curves, Span, step }
import ./knobs { Knob, Panel }
import ./ladder { Ladders }
import ./mixer { Mixer }
import ./modulation { Modulation }
import ./oscillators { Oscillators, Waveform }
import ./parts { Parts }
import ./rows { Row, zeros }
import ./units { BlockSize, Lane, SampleRate, Time, block_size, voice_count }

// A lopsided pulse comes out of the tanh with a steady offset, which the amplifier would turn into
// a thump. The coupling capacitor blocks what's below this.
const coupling_hertz = 5.0

// The four stages' gains, and then the amplifier's.
const setting_count = 5

pub type Bank {
  pub readonly now: Time = 0,  // How many samples have been rendered.
  pub readonly parts: [Parts; voice_count],
  pub readonly panel: Panel,
  oscillators: Oscillators,
  ladders: Ladders,
  coupling_speed: F32,
  coupling_charge: Row = zeros,
  modulation: Modulation,
  gain: Row,

  // The plan for the present span, and how far it has got.
  span: Span = Span.empty(),
  curves: Curves<setting_count> = Curves.flat(),
  settings: [Row; setting_count] = [zeros; setting_count],
  waveform: Waveform = Waveform(),
  mixer: Mixer = Mixer(),
}

pub fn Bank.new(sample_rate: SampleRate, parts: [Parts; voice_count]) -> Bank {
  claim result.now == 0

  var ladders = Ladders(sample_rate), gain = zeros
  for lane, fitted in parts {
    ladders.fit(lane, fitted.capacitors, fitted.feedback)
    gain[lane] = F32(fitted.gain)
  }

  Bank {
    parts,
    panel: Panel(sample_rate),
    oscillators: Oscillators(sample_rate),
    ladders,
    coupling_speed: F32(tau * coupling_hertz / F64(sample_rate)),
    modulation: Modulation(ladders.lowest_cutoff),
    gain,
  }
}

// Starts a knob moving, from the next sample that's rendered.
pub fn Bank.turn(edit self, knob: Knob, value: F64, length: Time) {
  @panel.turn(knob, value, @now, length)
  if modulation.follows(knob) { @span = Span.empty() }
}

// Clears what earlier notes left in a voice. That would click if the voice were still sounding.
pub fn Bank.reset(edit self, lane: Lane) {
  @oscillators.rewind(lane)
  @ladders.discharge(lane)
  @coupling_charge[lane] = 0.0
  @modulation.discharge(lane)
  @span = Span.empty()
}

// Makes a note sound from the next sample that's rendered.
pub fn Bank.start(edit self, lane: Lane, note: Note) {
  proved require note.start == @now

  parts = @parts[lane]
  @oscillators.tune(lane, pitch(note, parts.saw_cents), pitch(note, parts.pulse_cents))
  @modulation.start(lane, note, @panel)
  @span = Span.empty()
}

fn pitch(note: Note, cents: F64) -> F64 {
  440.0 * (F64(note.key - 69) / 12.0 + cents / 1200.0).exp2()
}

pub fn Bank.release(edit self, lane: Lane) {
  @modulation.release(lane, @panel, @now)
  @span = Span.empty()
}

// Renders the next block. Silent voices cost as much as sounding ones.
pub fn Bank.render(edit self, edit left: [F32], edit right: [F32]) {
  require left.size <= block_size, right.size == left.size
  claim @now == old @now + left.size
  claim never allocates

  end = Time.of(@now + left.size) else panic("nobody renders 2^56 samples, or 6,000 years")
  @waveform.prepare(@panel, @now, left.size)
  var done: BlockSize = 0
  while done < left.size {
    if @span.is_over() { @plan(@now + done) }
    until = min(left.size, done + @span.length - @span.age)
    @run_voices(done, until)
    done = until
  }

  @mixer.mix(@panel, @now, edit left, edit right)
  @now = end
}

// Begins a new span. Where spans end depends only on what has been played and turned so far, and
// never on the buffers, so neither does the sound.
simd fn Bank.plan(edit self, now: Time) {
  course = modulation.Course(@panel, now)
  @span = @modulation.next_span(course)
  var points = [[zeros; setting_count]; 3]
  for i in 0..3 {
    time = @span.times()[i]
    gains = @ladders.stage_gains(@modulation.cutoff_at(course, time))
    for stage in 0..4 { points[i][stage] = gains[stage] }
    loudness = @modulation.loudness_at(course, time)
    for k in 0..voice_count { points[i][4][k] = loudness[k] * @gain[k] }
  }

  @curves = Curves.through(points, @span)
}

// Runs the voices for part of a block, all in one span.
simd fn Bank.run_voices(edit self, from: BlockSize, to: BlockSize) {
  require from < to

  var settings = @settings, at = from
  @oscillators.begin_block(@panel.control(:detune, @now + from))
  while at < to {
    (count, slopes) = @span.walk(to - at, @curves, edit settings)
    for _ in 0..count {
      if @waveform.is_detuning { @oscillators.detune(@waveform.detunes[at]) }
      input = @oscillators.tick(@waveform, at)
      gains = [settings[0], settings[1], settings[2], settings[3]]
      filtered = @ladders.tick(input, gains, @panel.control(:resonance, @now + at))
      var voices = zeros
      for k in 0..voice_count {
        coupled = filtered[k] - @coupling_charge[k]
        @coupling_charge[k] = coupled.mul_add(@coupling_speed, @coupling_charge[k])
        voices[k] = coupled * settings[4][k]
      }

      @mixer.voices[at] = voices
      step(edit settings, slopes)
      at += 1
    }
  }

  @settings = settings
  @modulation.advance(to - from, @panel, @now + to - 1)
}
