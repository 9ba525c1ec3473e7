// The sixteen voices, side by side in the lanes of a vector. Each is wired like this:
//
//     oscillators ── drive ── ladder ── coupling capacitor ── amplifier ── pan
//                               │                                 │
//                       brightness envelope               loudness envelope
import math { tau }
import ./allocator { Note }
import ./envelopes { Envelopes }
import ./knobs { Knob, Panel }
import ./ladder { Ladders, StageGains }
import ./mixer { Mixer }
import ./oscillators { Oscillators, Waveform }
import ./parts { Parts }
import ./rows { Row, zeros }
import ./units { BlockSize, Lane, SampleRate, Time, block_size, voice_count }

// A lopsided pulse comes out of the tanh with a steady offset, which the amplifier would turn into
// a thump. The coupling capacitor blocks what's below this.
const coupling_hertz = 5.0

pub type Bank {
  pub readonly now: Time = 0,  // How many samples have been rendered.
  pub readonly parts: [Parts; voice_count],
  oscillators: Oscillators,
  ladders: Ladders,
  coupling_speed: F32,
  coupling_charge: Row = zeros,
  brightness: Envelopes = Envelopes(),
  loudness: Envelopes = Envelopes(),
  key_octaves: Row = zeros,  // Above middle C.
  gain: Row,
  stage_gains: [StageGains; block_size] = [[zeros; 4]; block_size],  // Scratch space for a block.
  waveform: Waveform = Waveform(),
  mixer: Mixer = Mixer(),
}

pub fn Bank.new(sample_rate: SampleRate, parts: [Parts; voice_count]) -> Bank {
  claim result.now == 0

  var ladders = Ladders(sample_rate), gain = zeros
  for lane, fitted in parts {
    ladders.fit(lane, fitted.capacitors, fitted.feedback)
    gain[lane] = F32(fitted.gain)
  }

  Bank {
    parts,
    oscillators: Oscillators(sample_rate),
    ladders,
    coupling_speed: F32(tau * coupling_hertz / F64(sample_rate)),
    gain,
  }
}

// Clears what earlier notes left in a voice. That would click if the voice were still sounding.
pub fn Bank.reset(edit self, lane: Lane) {
  @oscillators.rewind(lane)
  @ladders.discharge(lane)
  @coupling_charge[lane] = 0.0
  @brightness.discharge(lane)
  @loudness.discharge(lane)
}

// Makes a note sound from the next sample that's rendered.
pub fn Bank.start(edit self, lane: Lane, note: Note, panel: Panel) {
  proved require note.start == @now

  parts = @parts[lane]
  @oscillators.tune(lane, pitch(note, parts.saw_cents), pitch(note, parts.pulse_cents))
  @key_octaves[lane] = F32(note.key - 60) / 12.0

  peak = F32(note.velocity) / 127.0
  @loudness.start(lane, peak, panel.stage_length(:attack, @now), panel.stage_length(:decay, @now))
  filter_attack = panel.stage_length(:filter_attack, @now)
  @brightness.start(lane, peak, filter_attack, panel.stage_length(:filter_decay, @now))
}

fn pitch(note: Note, cents: F64) -> F64 {
  440.0 * (F64(note.key - 69) / 12.0 + cents / 1200.0).exp2()
}

pub fn Bank.release(edit self, lane: Lane, panel: Panel) {
  @loudness.release(lane, panel.stage_length(:release, @now))
  @brightness.release(lane, panel.stage_length(:filter_release, @now))
}

// Renders the next block. Silent voices cost as much as sounding ones.
pub fn Bank.render(edit self, panel: Panel, edit left: [F32], edit right: [F32]) {
  require left.size <= block_size, right.size == left.size
  claim @now == old @now + left.size
  claim never allocates

  @waveform.prepare(panel, @now, left.size)
  @run_voices(panel, left.size)
  @mixer.mix(panel, @now, edit left, edit right)
  @now = Time.of(@now + left.size) else panic("nobody renders 2^56 samples, or 6,000 years")
}

simd fn Bank.run_voices(edit self, panel: Panel, size: BlockSize) {
  var tracks = [[F32(0); block_size]; 6]
  for index, knob in [Knob.filter_sustain, :tracking, :cutoff, :sweep, :resonance, :sustain] {
    panel.record(knob, @now, size, edit tracks[index])
  }

  @oscillators.begin_block(panel.control(:detune, @now))

  // A filter's Newton steps each wait for the last, and they set the pace. The gains take a long
  // chain of work too, which would add to that wait if it were in the same loop. The rest is short
  // enough to be done while the filters wait.
  for at in 0..size {
    brightness = @brightness.tick(tracks[0][at])
    var cutoff = zeros
    for k in 0..voice_count {
      tracked = @key_octaves[k].mul_add(tracks[1][at], tracks[2][at])
      cutoff[k] = brightness[k].mul_add(tracks[3][at], tracked)
    }

    @stage_gains[at] = @ladders.stage_gains(cutoff)
  }

  for at in 0..size {
    if @waveform.is_detuning { @oscillators.detune(@waveform.detunes[at]) }
    input = @oscillators.tick(@waveform, at)
    filtered = @ladders.tick(input, @stage_gains[at], tracks[4][at])
    loudness = @loudness.tick(tracks[5][at])
    var voices = zeros
    for k in 0..voice_count {
      coupled = filtered[k] - @coupling_charge[k]
      @coupling_charge[k] = coupled.mul_add(@coupling_speed, @coupling_charge[k])
      voices[k] = coupled * (loudness[k] * @gain[k])
    }

    @mixer.voices[at] = voices
  }
}
