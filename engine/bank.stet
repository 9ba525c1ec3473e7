// The sixteen voices, side by side in the lanes of a vector. Each is wired like this:
//
//     oscillators ── drive ── ladder ── coupling capacitor ── amplifier ── pan
//                               │                                 │
//                       brightness envelope               loudness envelope
part proofs/bank

import math { tau }
import ./allocator { Key, Note }
import ./curves { Curves, Walk, inner }
import ./knobs { Knob, Panel }
import ./ladder { Charges, Ladders, Position, highest_output, safe_gains, stage_count }
import ./mixer { Mixer, loudest_voice }
import ./modulation { Modulation }
import ./newton { Solution, Solver, safe_loop_gains }
import ./oscillators { Oscillators, Paused, Waveform }
import ./packing {
  Settings, amplifier_row, echo_row, gain_row, loop_gain_row, pack, setting_count, unpack,
}
import ./parts { Parts }
import ./rows { Limits, Row, at_least, greatest, is_within, lowered, zeros }
import ./tiny { as_heard, lifted }
import ./turns { Turn }
import ./units { BlockSize, Elapsed, Lane, SampleRate, Time, block_size, last_sample, voice_count }

// A lopsided pulse comes out of the tanh with a steady offset, which the amplifier would turn into
// a thump. The coupling capacitor blocks what's below this.
const coupling_hertz = 5.0

// Only small capacitors with a lot of feedback can take a loop gain past this, and then only with
// the cutoff near its stop. There each sample gets exact settings.
const interpolated_loop_gains = Limits { low: safe_loop_gains.low, high: 4.6 }

// The exact ones go from 0 to 1.5.
const safe_amplifiers = Limits { low: -2.0, high: 2.0 }

pub type Bank {
  pub readonly now: Elapsed = 0,  // How many samples have been rendered.
  pub readonly parts: [Parts; voice_count],
  pub readonly panel: Panel,
  keys: [Key; voice_count] = [69; voice_count],  // Each voice's latest, for when it's retuned.
  oscillators: Oscillators,
  ladders: Ladders,
  charges: Charges = Charges(),
  coupling_speed: F32,
  coupling_charge: Row = zeros,  // It's measured from the filter's baseline, as its input is.
  modulation: Modulation,
  gain: Row = zeros,

  // The plan for the present span, and how far it has got.
  walk: Walk<setting_count> = Walk(),
  solver: Solver = :four_steps,
}

// Room to work on a block. Nothing in it carries over to the next, so it's kept apart from the
// bank.
pub type Scratch { waveform: Waveform = Waveform(), mixer: Mixer = Mixer() }

pub fn Scratch.new() -> Scratch { Scratch {} }

pub fn Bank.new(sample_rate: SampleRate, parts: [Parts; voice_count]) -> Bank {
  claim result.now == 0 and result.is_tame()
  claim every lane in 0..voice_count { result.tail(lane) == 0 }

  ladders = Ladders(sample_rate)
  var bank = Bank {
    parts,
    panel: Panel(sample_rate),
    oscillators: Oscillators(sample_rate),
    modulation: Modulation(ladders.lowest_cutoff),
    ladders,
    coupling_speed: F32(tau * coupling_hertz / F64(sample_rate)),
  }

  // The oscillators are tuned when a note starts.
  for lane in 0..voice_count { bank.build_circuit(lane) }
  bank
}

// Starts a knob moving, from the next sample that's rendered.
pub fn Bank.turn(edit self, knob: Knob, turn: Turn) {
  proved require turn.start == @now
  claim Panel.turn(knob: knob, value: turn.value, now: turn.start, length: turn.length) called
  claim @has_tails_of(old self)
  claim if (old self).is_tame() and knob.is_safe_at(turn.value) { @is_tame() }

  @panel.turn(knob, turn.value, @now, turn.length)
  if modulation.follows(knob) { @walk.abandon() }
}

// Changes a voice's parts from the next sample. Its phases, charges and envelopes carry on.
pub fn Bank.fit(edit self, lane: Lane, parts: Parts) {
  claim identical(@parts[lane], parts)
  claim every other in 0..voice_count {
    other == lane or identical(@parts[other], (old @parts)[other])
  }

  claim @has_tails_of(old self) and @has_envelopes_of(old self)
  claim if (old self).is_tame() { @is_tame() }

  @parts[lane] = parts
  @build_circuit(lane)
  @tune(lane)
  @walk.abandon()
}

// Sets a voice's filter and amplifier by its parts.
inline fn Bank.build_circuit(edit self, lane: Lane) {
  parts = @parts[lane]
  @ladders.fit(lane, parts.capacitors, parts.feedback)
  @gain[lane] = as_heard(parts.gain)
}

// Clears what earlier notes left in a voice. That would click if the voice were still sounding.
pub fn Bank.reset(edit self, lane: Lane) {
  proved require @tail(lane) == 0
  claim @has_tails_of(old self)
  claim if (old self).is_tame() { @is_tame() }

  @oscillators.rewind(lane)
  @charges.discharge(lane)
  @coupling_charge[lane] = 0.0
  @modulation.discharge(lane)
  @walk.abandon()
}

// Makes a note sound from the next sample that's rendered.
pub fn Bank.start(edit self, lane: Lane, note: Note) {
  proved require note.start == @now
  claim @has_changed_tail(old self, lane, none)
  claim if (old self).is_tame() { @is_tame() }

  @keys[lane] = note.key
  @tune(lane)
  @modulation.start(lane, note, @panel)
  @walk.abandon()
}

fn Bank.tune(edit self, lane: Lane) {
  (key, parts) = (@keys[lane], @parts[lane])
  @oscillators.tune(lane, pitch(key, parts.saw_cents), pitch(key, parts.pulse_cents))
}

fn pitch(key: Key, cents: F64) -> F64 {
  440.0 * (F64(key - 69) / 12.0 + lifted(cents) / 1200.0).exp2()
}

pub fn Bank.stands_at_zero(self, lane: Lane) -> Bool { @modulation.stands_at_zero[lane] }

// How many samples a voice would sound for if its tail began now. A release's last sample is
// already 0, so an instant one has no tail.
pub fn Bank.tail_length(self, lane: Lane) -> Size {
  @modulation.release_length(lane, @panel, @now) - 1
}

pub fn Bank.begin_tail(edit self, lane: Lane) {
  claim @has_changed_tail(old self, lane, (old self).tail_length(lane))
  claim if (old self).is_tame() { @is_tame() }

  @modulation.begin_tail(lane, @panel, @now)
  @walk.abandon()
}

// Renders the next block. Silent voices cost as much as sounding ones.
pub fn Bank.render(edit self, edit left: [F32], edit right: [F32], edit scratch: Scratch) {
  require left.size <= block_size, right.size == left.size
  claim @now == old @now + left.size
  claim never allocates

  // It does just what that many single samples would.
  claim identical(self, (old self).after(left.size))
  claim every at in 0..left.size {
    identical((left[at], right[at]), (old self).after(at).sound())
  }

  claim if (old self).is_tame() {
    every at in 0..left.size { left[at].is_finite() and right[at].is_finite() }
  } by {
    prove every at in 0..left.size { left[at].is_finite() and right[at].is_finite() } by {
      stays_tame(old self, at)
      sound_is_finite((old self).after(at))
    }
  }

  start = @now
  if start + left.size > last_sample { panic("nobody renders 2^52 samples, or 370 years") }
  scratch.waveform.prepare(@panel, start, left.size)
  var done: BlockSize = 0
  while done < left.size {
    invariant identical(self, (old self).after(done))
    invariant every at in 0..done {
      identical(scratch.mixer.voices[at], (old self).after(at).voices())
    }

    decreases left.size - done

    if @walk.samples_left == 0 { @plan() }
    until = min(left.size, done + @walk.samples_left)
    proof stays_in_span(old self, done, until - done)
    @run_voices(done, until, scratch.waveform, edit scratch.mixer)
    done = until
  }

  scratch.mixer.mix(@panel, start, edit left, edit right)
}

// Begins a new span. Where spans end depends only on what has been played and turned so far, and
// never on the buffers, so neither does the sound.
simd fn Bank.plan(edit self) {
  claim @walk.samples_left > 0 and @ends_tails()
  claim @has_safe_plan() and @charges.has_tame_stages()
  claim is_within(@coupling_charge, highest_coupling)

  moved = @charges.recenter()
  @coupling_charge = lowered(@coupling_charge, moved, highest_coupling)

  course = modulation.Course(@panel, @now)
  span = @modulation.next_span(course, @ladders.pace_factors)
  times = span.times()
  var exact_gains = [[zeros; stage_count]; 3]
  for i in 0..3 {
    exact_gains[i] = @ladders.stage_gains(@modulation.cutoff_at(course, times[i]))
  }

  gains = Curves.through(exact_gains, span)

  var points = [[zeros; setting_count]; 3], demand = zeros
  for i in 0..3 {
    invariant every j in 0..i {
      every lane in 0..voice_count {
        if @is_silent(lane) { points[j][amplifier_row][lane] == 0.0 }
      }
    }

    time = times[i]
    first = Position { gains: exact_gains[i], resonance: course.resonance.at(time) }
    second = Position { gains: gains.at(time + 1.0), resonance: course.resonance.at(time + 1.0) }
    third = Position { gains: gains.at(time + 2.0), resonance: course.resonance.at(time + 2.0) }
    if i == 0 {
      @charges.forecast(@ladders, first, second)
      demand = copy @charges.loop_gain
    }

    tuning = @ladders.tuning([first, second, third])
    for k in 0..voice_count { demand[k] = at_least(demand[k], tuning.demand(k)) }
    points[i] = pack(tuning, @modulation.loudness_at(course, time, @gain))
  }

  @walk.begin(span, points)
  @solver = Solver.for_gain(greatest(demand))
  if not @is_plan_safe() { @hold(points[0]) }
}

// Whether the span that has just begun is sure to keep the voices finite.
inline fn Bank.is_plan_safe(self) -> Bool {
  proved require @walk.has_just_begun()
  claim if result { @has_safe_settings() }

  for stage in 0..stage_count {
    if not @walk.keeps_within(gain_row(stage), safe_gains) { return false }
  }

  @walk.keeps_within(loop_gain_row, interpolated_loop_gains)
    and (not @solver.minds_echo() or @walk.keeps_within(echo_row, @solver.safe_echoes()))
    and @walk.keeps_within(amplifier_row, safe_amplifiers)
}

// Does without interpolation for one sample. That's only needed when a knob leaps, or at the
// extremes of fitted parts. Exact settings are within their limits anyway, but keeping them there
// is what the proof rests on.
inline fn Bank.hold(edit self, exact: Settings) {
  claim @has_safe_settings() and @walk.samples_left == 1
  claim every lane in 0..voice_count {
    if exact[amplifier_row][lane] == 0.0 { @walk.stays_zero(amplifier_row, lane) }
  }

  // The other settings look ahead to later samples, which the next span forecasts afresh.
  var settings = [zeros; setting_count]
  for stage in 0..stage_count {
    settings[gain_row(stage)] = inner(safe_gains).nearest(exact[gain_row(stage)])
  }

  settings[amplifier_row] = inner(safe_amplifiers).nearest(exact[amplifier_row])

  // A setting that stands still stays within any limits that it starts in.
  proof {
    prove every stage in 0..stage_count {
      @walk.holding(settings).stays_within(gain_row(stage), safe_gains)
    } by {
      curves.holds_within(@walk, settings, gain_row(stage), safe_gains)
    }

    curves.holds_within(@walk, settings, loop_gain_row, interpolated_loop_gains)
    curves.holds_within(@walk, settings, echo_row, @solver.safe_echoes())
    curves.holds_within(@walk, settings, amplifier_row, safe_amplifiers)
  }

  @walk.hold(settings)
}

// Runs the voices for part of a block, all in one span. Each case gets a loop of its own.
simd fn Bank.run_voices(
  edit self,
  from: BlockSize,
  to: BlockSize,
  waveform: Waveform,
  edit mixer: Mixer,
) {
  require from < to <= from + @walk.samples_left, from <= @now, @now + to - from <= last_sample
  proved require waveform.follows(@panel, @now - from, to)
  claim @now == old @now + to - from and identical(@panel, old @panel)
  claim identical(self, (old self).ticked(to - from))
  claim (old self).has_filled(mixer, old mixer, from, to)

  match @solver {
    :overlapped => @run_with(:overlapped, from, to, waveform, edit mixer)
    :two_steps => @run_with(:two_steps, from, to, waveform, edit mixer)
    :three_steps => @run_with(:three_steps, from, to, waveform, edit mixer)
    :four_steps => @run_with(:four_steps, from, to, waveform, edit mixer)
  }

  proof ticks_in_span(old self, to - from)
  @now += to - from
  @modulation.advance(to - from, @panel, @now - 1)
}

// The processor can only look so far ahead for work that isn't waiting, so the loop is staggered.
// Each pass outputs one sample, solves the next, and runs the oscillators for the one after that.
// The last pass's solution is thrown away, since the next input isn't known yet.
inline fn Bank.run_with(
  edit self,
  solver: Solver,
  from: BlockSize,
  to: BlockSize,
  waveform: Waveform,
  edit mixer: Mixer,
) {
  require from < to <= from + @walk.samples_left, from <= @now, @now + to - from <= last_sample
  proved require solver == @solver, waveform.follows(@panel, @now - from, to)
  claim identical(self, Bank {
    ..(old self).ticked(to - from),
    now: old @now,
    modulation: old @modulation,
  })

  claim (old self).has_filled(mixer, old mixer, from, to)

  spec first = self

  // These copies stay in registers.
  var settings = @walk.resume(), charges = copy @charges
  var coupling_charge = copy @coupling_charge
  var waves = @oscillators.resume(@panel.control(:detune, @now))
  var input = waves.tick(waveform.shape(from))
  var solved = charges.begin(input, solver).finish()
  if from + 1 < to {
    input = waves.next(waveform, from + 1, proof_only(first.ticked(1).paused()))
  }

  for at in from..to {
    spec plain = first.ticked(at - from)
    spec made = min(at + 2, to) - from

    invariant identical(self, Bank { ..first, walk: @walk })
      and @walk.samples_left == first.walk.samples_left
    invariant identical(@walk.paused(settings, at - from), plain.walk)
    invariant identical(charges, plain.charges)
      and identical(coupling_charge, plain.coupling_charge)
    invariant if at < to { identical(solved, plain.solution()) }
    invariant if at + 1 < to { identical(input, first.ticked(at + 1 - from).input()) }
    invariant identical(
      waves,
      first.ticked(made).oscillators.resume(first.panel.control(:detune, first.now + made - 1)),
    )
    invariant first.has_filled(mixer, old mixer, from, at)

    @walk.arrive(edit settings)
    (tuning, amplifier) = unpack(settings)
    charges.echo(solved, tuning)
    tangent = charges.begin(input, solver)
    if at + 2 < to {
      input = waves.next(waveform, at + 2, proof_only(first.ticked(at + 2 - from).paused()))
    }

    filtered = charges.pass(solved, tuning)
    mixer.voices[at] = amplify(filtered, amplifier, @coupling_speed, edit coupling_charge)
    solved = tangent.finish()
    @walk.depart(edit settings)
  }

  @walk.pause(settings, to - from)
  @charges.copy_from(charges)
  @oscillators.pause(waves)
  @coupling_charge = coupling_charge
}

// Takes the filters' output through the coupling capacitors and the amplifiers.
inline fn amplify(filtered: Row, amplifier: Row, speed: F32, edit charge: Row) -> Row {
  claim if is_within(filtered, highest_output)
      and safe_amplifiers.has_all(amplifier)
      and is_coupling(speed, old charge) {
    is_within(result, loudest_voice)
      and is_coupling(speed, charge)
      and every k in 0..voice_count { amplifier[k] != 0.0 or result[k] == 0.0 }
  }

  var voices = zeros
  for k in 0..voice_count {
    (voices[k], charge[k]) = amplify_one(filtered[k], amplifier[k], speed, charge[k])
  }

  voices
}

inline fn amplify_one(filtered: F32, amplifier: F32, speed: F32, charge: F32) -> (F32, F32) {
  claim if filtered.abs() <= highest_output
      and safe_amplifiers.has(amplifier)
      and coupling_speeds.has(speed)
      and charge.abs() <= highest_coupling {
    result.0.abs() <= loudest_voice
      and result.1.abs() <= highest_coupling
      and (amplifier != 0.0 or result.0 == 0.0)
  }

  coupled = filtered - charge
  (coupled * amplifier, coupled.mul_add(speed, charge))
}
