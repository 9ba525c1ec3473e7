// The sixteen voices, side by side in the lanes of a vector. Each is wired like this:
//
//     oscillators ── drive ── ladder ── coupling capacitor ── amplifier ── pan
//                               │                                 │
//                       brightness envelope               loudness envelope
import math { tau }
import ./allocator { Note }
import ./curves { Curves, Walk }
import ./knobs { Knob, Panel }
import ./ladder { Charges, Ladders, Position, Tuning }
import ./mixer { Mixer }
import ./modulation { Modulation }
import ./newton { Solver }
import ./oscillators { Oscillators, Waveform }
import ./parts { Parts }
import ./rows { Row, at_least, greatest, zeros }
import ./turns { Turn }
import ./units { BlockSize, Elapsed, Lane, SampleRate, Time, block_size, voice_count }

// A lopsided pulse comes out of the tanh with a steady offset, which the amplifier would turn into
// a thump. The coupling capacitor blocks what's below this.
const coupling_hertz = 5.0

// The filters' tuning and the amplifiers' gain, as plain rows that can be interpolated.
const setting_count = 12

type Settings = [Row; setting_count]

inline fn pack(tuning: Tuning, amplifier: Row) -> Settings {
  (gains, weights) = (tuning.gains, tuning.late_weights)
  [
    gains[0],
    gains[1],
    gains[2],
    gains[3],
    tuning.next_loop_gain,
    tuning.echo,
    tuning.late_echo,
    weights[0],
    weights[1],
    weights[2],
    weights[3],
    amplifier,
  ]
}

inline fn unpack(rows: Settings) -> (Tuning, Row) {
  tuning = Tuning {
    gains: [rows[0], rows[1], rows[2], rows[3]],
    next_loop_gain: rows[4],
    echo: rows[5],
    late_echo: rows[6],
    late_weights: [rows[7], rows[8], rows[9], rows[10]],
  }

  (tuning, rows[11])
}

pub type Bank {
  pub readonly now: Elapsed = 0,  // How many samples have been rendered.
  pub readonly parts: [Parts; voice_count],
  pub readonly panel: Panel,
  oscillators: Oscillators,
  ladders: Ladders,
  charges: Charges = Charges(),
  coupling_speed: F32,
  coupling_charge: Row = zeros,
  modulation: Modulation,
  gain: Row,

  // The plan for the present span, and how far it has got.
  walk: Walk<setting_count> = Walk(),
  solver: Solver = :four_steps,

  // Scratch space for a block.
  waveform: Waveform = Waveform(),
  mixer: Mixer = Mixer(),
}

pub fn Bank.new(sample_rate: SampleRate, parts: [Parts; voice_count]) -> Bank {
  claim result.now == 0

  var ladders = Ladders(sample_rate), gain = zeros
  for lane, fitted in parts {
    ladders.fit(lane, fitted.capacitors, fitted.feedback)
    gain[lane] = F32(fitted.gain)
  }

  Bank {
    parts,
    panel: Panel(sample_rate),
    oscillators: Oscillators(sample_rate),
    ladders,
    coupling_speed: F32(tau * coupling_hertz / F64(sample_rate)),
    modulation: Modulation(ladders.lowest_cutoff),
    gain,
  }
}

// Starts a knob moving, from the next sample that's rendered.
pub fn Bank.turn(edit self, knob: Knob, turn: Turn) {
  proved require turn.start == @now

  @panel.turn(knob, turn.value, @now, turn.length)
  if modulation.follows(knob) { @walk.abandon() }
}

// Clears what earlier notes left in a voice. That would click if the voice were still sounding.
pub fn Bank.reset(edit self, lane: Lane) {
  @oscillators.rewind(lane)
  @charges.discharge(lane)
  @coupling_charge[lane] = 0.0
  @modulation.discharge(lane)
  @walk.abandon()
}

// Makes a note sound from the next sample that's rendered.
pub fn Bank.start(edit self, lane: Lane, note: Note) {
  proved require note.start == @now

  parts = @parts[lane]
  @oscillators.tune(lane, pitch(note, parts.saw_cents), pitch(note, parts.pulse_cents))
  @modulation.start(lane, note, @panel)
  @walk.abandon()
}

fn pitch(note: Note, cents: F64) -> F64 {
  440.0 * (F64(note.key - 69) / 12.0 + cents / 1200.0).exp2()
}

pub fn Bank.release(edit self, lane: Lane) {
  @modulation.release(lane, @panel, @now)
  @walk.abandon()
}

// Renders the next block. Silent voices cost as much as sounding ones.
pub fn Bank.render(edit self, edit left: [F32], edit right: [F32]) {
  require left.size <= block_size, right.size == left.size
  claim @now == old @now + left.size
  claim never allocates

  end = Elapsed.of(@now + left.size) else panic("nobody renders 2^52 samples, or 370 years")
  @waveform.prepare(@panel, @now, left.size)
  var done: BlockSize = 0
  while done < left.size {
    decreases left.size - done

    if @walk.samples_left == 0 { @plan(@now + done) }
    until = min(left.size, done + @walk.samples_left)
    @run_voices(done, until)
    done = until
  }

  @mixer.mix(@panel, @now, edit left, edit right)
  @now = end
}

// Begins a new span. Where spans end depends only on what has been played and turned so far, and
// never on the buffers, so neither does the sound.
simd fn Bank.plan(edit self, now: Time) {
  claim @walk.samples_left > 0

  course = modulation.Course(@panel, now)
  span = @modulation.next_span(course)
  times = span.times()
  var exact_gains = [[zeros; 4]; 3]
  for i in 0..3 {
    exact_gains[i] = @ladders.stage_gains(@modulation.cutoff_at(course, times[i]))
  }

  gains = Curves.through(exact_gains, span)

  var points = [[zeros; setting_count]; 3], demand = zeros
  for i in 0..3 {
    time = times[i]
    first = Position { gains: exact_gains[i], resonance: course.resonance.at(time) }
    second = Position { gains: gains.at(time + 1.0), resonance: course.resonance.at(time + 1.0) }
    third = Position { gains: gains.at(time + 2.0), resonance: course.resonance.at(time + 2.0) }
    if i == 0 {
      @charges.forecast(@ladders, first, second)
      demand = copy @charges.loop_gain
    }

    tuning = @ladders.tuning([first, second, third])
    var amplifier = @modulation.loudness_at(course, time)
    for k in 0..voice_count {
      amplifier[k] *= @gain[k]
      demand[k] = at_least(demand[k], tuning.demand(k))
    }

    points[i] = pack(tuning, amplifier)
  }

  @walk.begin(span, points)
  @solver = Solver.for_gain(greatest(demand))
}

// Runs the voices for part of a block, all in one span. Each case gets a loop of its own.
simd fn Bank.run_voices(edit self, from: BlockSize, to: BlockSize) {
  require from < to <= from + @walk.samples_left, @now + to <= 1 << 56

  match @solver {
    :overlapped => @run_with(:overlapped, from, to)
    :two_steps => @run_with(:two_steps, from, to)
    :three_steps => @run_with(:three_steps, from, to)
    :four_steps => @run_with(:four_steps, from, to)
  }

  @modulation.advance(to - from, @panel, @now + to - 1)
}

// The processor can only look so far ahead for work that isn't waiting, so the loop is staggered.
// Each pass outputs one sample, solves the next, and runs the oscillators for the one after that.
// The last pass's solution is thrown away, since the next input isn't known yet.
inline fn Bank.run_with(edit self, solver: Solver, from: BlockSize, to: BlockSize) {
  require from < to <= from + @walk.samples_left, @now + to <= 1 << 56

  // These copies stay in registers.
  var settings = @walk.resume(), charges = copy @charges
  var coupling_charge = copy @coupling_charge
  var waves = @oscillators.resume(@panel.control(:detune, @now + from))
  var input = waves.tick(@waveform.shape(from))
  var solved = charges.begin(input, solver).finish()
  if from + 1 < to {
    if @waveform.is_detuning { waves.detune(@waveform.detunes[from + 1]) }
    input = waves.tick(@waveform.shape(from + 1))
  }

  for at in from..to {
    @walk.arrive(edit settings)
    (tuning, amplifier) = unpack(settings)
    charges.echo(solved, tuning)
    tangent = charges.begin(input, solver)
    if at + 2 < to {
      if @waveform.is_detuning { waves.detune(@waveform.detunes[at + 2]) }
      input = waves.tick(@waveform.shape(at + 2))
    }

    filtered = charges.pass(solved, tuning)
    var voices = zeros
    for k in 0..voice_count {
      coupled = filtered[k] - coupling_charge[k]
      coupling_charge[k] = coupled.mul_add(@coupling_speed, coupling_charge[k])
      voices[k] = coupled * amplifier[k]
    }

    @mixer.voices[at] = voices
    solved = tangent.finish()
    @walk.depart(edit settings)
  }

  @walk.pause(settings, to - from)
  @charges.copy_from(charges)
  @oscillators.pause(waves)
  @coupling_charge = coupling_charge
}
