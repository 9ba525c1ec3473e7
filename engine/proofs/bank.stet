// The bank as it would be if it made one sample at a time, with no blocks and no staggering.
part of bank

// The bank some samples later.
pub spec fn Bank.after(self, samples: Int) -> Bank {
  claim result.now == min(@now + max(samples, 0), last_sample) and identical(result.panel, @panel)
  decreases samples

  if samples <= 0 { self } else { @after(samples - 1).planned().tick().0 }
}

// The left and right of the next sample.
pub spec fn Bank.sound(self) -> (F32, F32) { mixer.mixed(@voices(), @panel, @now) }

// What each voice adds to it.
spec fn Bank.voices(self) -> Row { @planned().tick().1 }

// A span begins only where the last one has ended.
spec fn Bank.planned(self) -> Bank {
  opaque

  claim result.now == @now
    and identical(result.panel, @panel)
    and identical(result.modulation, @modulation)
  claim if @walk.samples_left > 0 { identical(result, self) }
  claim result.walk.samples_left > 0 and (not @is_tame() or result.is_tame())

  var next = self
  if @walk.samples_left == 0 { next.plan() }
  next
}

spec fn Bank.input(self) -> Row { @oscillators.sample(@panel, @now) }

spec fn Bank.solution(self) -> Solution { @charges.solution(@input(), @solver) }

// One sample of a span: the bank after it, and what each voice sounds.
spec fn Bank.tick(self) -> (Bank, Row) {
  (tuning, amplifier) = unpack(@walk.settings())
  (charges, filtered) = @charges.echoed(@solution(), tuning).passed(@solution(), tuning)
  var coupling_charge = @coupling_charge
  voices = amplify(filtered, amplifier, @coupling_speed, edit coupling_charge)
  next = Bank {
    ..self,
    now: min(@now + 1, last_sample),
    oscillators: @oscillators.stepped(@panel, @now),
    charges,
    coupling_charge,
    modulation: @modulation.advanced(1, @panel, @now),
    walk: @walk.stepped(),
  }

  (next, voices)
}

// The bank some samples further along its span.
spec fn Bank.ticked(self, samples: Int) -> Bank {
  claim result.now == min(@now + max(samples, 0), last_sample)
  claim result.walk.samples_left == max(@walk.samples_left - max(samples, 0), 0)
  claim identical(result.panel, @panel)
    and identical(result.parts, @parts)
    and identical(result.keys, @keys)
    and identical(result.ladders, @ladders)
  claim identical(result.gain, @gain)
    and identical(result.coupling_speed, @coupling_speed)
    and result.solver == @solver
  claim result.oscillators.is_tuned_like(@oscillators)
  decreases samples

  if samples <= 0 { self } else { @ticked(samples - 1).tick().0 }
}

spec fn Bank.paused(self) -> Paused {
  Paused { oscillators: @oscillators, panel: @panel, now: @now }
}

// Whether the mixer has this span's next samples at `from..to`, and has kept those before them.
spec fn Bank.has_filled(self, mixer: Mixer, before: Mixer, from: BlockSize, to: BlockSize) -> Bool {
  every at in 0..to {
    identical(
      mixer.voices[at],
      if at < from { before.voices[at] } else { @ticked(at - from).tick().1 },
    )
  }
}

proof fn ticks_in_span(bank: Bank, samples: BlockSize) {
  require samples >= 1, bank.now + samples <= last_sample
  claim identical(
    bank.ticked(samples).modulation,
    bank.modulation.advanced(samples, bank.panel, bank.now + samples - 1),
  )
  decreases samples

  if samples > 1 {
    ticks_in_span(bank, samples - 1)
    modulation.advances_add_up(bank.modulation, samples - 1, bank.panel, bank.now + samples - 2)
  }
}

proof fn stays_in_span(bank: Bank, done: Int, samples: Int) {
  spec start = bank.after(done).planned()

  require done >= 0, 1 <= samples <= bank.after(done).planned().walk.samples_left

  claim identical(bank.after(done + samples), start.ticked(samples))
  claim every at in done..done + samples {
    identical(bank.after(at).voices(), start.ticked(at - done).tick().1)
  }

  decreases samples

  if samples > 1 { stays_in_span(bank, done, samples - 1) }
}

// Whether the settings will stay in their limits on every sample that's left in the span.
spec fn Bank.has_safe_settings(self) -> Bool {
  (every stage in 0..stage_count { @walk.stays_within(gain_row(stage), safe_gains) })
    and @walk.stays_within(loop_gain_row, interpolated_loop_gains)
    and (not @solver.minds_echo() or @walk.stays_within(echo_row, @solver.safe_echoes()))
    and @walk.stays_within(amplifier_row, safe_amplifiers)
}

spec fn Bank.has_safe_plan(self) -> Bool { @has_safe_settings() and @charges.is_ready_for(@solver) }

// The next sample's settings are in their limits, and so are the rest of the span's.
proof fn settings_stay_safe(bank: Bank) {
  spec settings = unpack(bank.walk.settings())

  require bank.walk.samples_left > 0, bank.has_safe_settings()

  claim settings.0.is_safe(bank.solver) and safe_amplifiers.has_all(settings.1)
  claim Bank { ..bank, walk: bank.walk.stepped() }.has_safe_settings()

  prove every stage in 0..stage_count {
    safe_gains.has_all(bank.walk.settings()[gain_row(stage)])
      and bank.walk.stepped().stays_within(gain_row(stage), safe_gains)
  } by {
    curves.steps_within(bank.walk, gain_row(stage), safe_gains)
  }

  curves.steps_within(bank.walk, loop_gain_row, interpolated_loop_gains)
  curves.steps_within(bank.walk, amplifier_row, safe_amplifiers)
  if bank.solver.minds_echo() {
    curves.steps_within(bank.walk, echo_row, bank.solver.safe_echoes())
  }
}

const coupling_speeds = Limits { low: 5e-5, high: 2e-3 }
const highest_coupling: F32 = 6e11

spec fn is_coupling(speed: F32, charge: Row) -> Bool {
  coupling_speeds.has(speed) and is_within(charge, highest_coupling)
}

// Whether all that could make the output overflow is within its limits.
pub spec fn Bank.is_tame(self) -> Bool {
  opaque

  @panel.is_tame(@now)
    and @charges.has_tame_stages()
    and is_coupling(@coupling_speed, @coupling_charge)
    and (@walk.samples_left == 0 or (@has_safe_plan() and @ends_tails()))
}

proof fn tick_is_tame(bank: Bank) {
  require bank.is_tame(), bank.walk.samples_left > 0
  claim bank.tick().0.is_tame() and is_within(bank.tick().1, loudest_voice)
  claim every lane in 0..voice_count {
    if bank.is_silent(lane) { bank.tick().1[lane] == 0.0 }
  }

  unfold bank.is_tame()
  settings_stay_safe(bank)
  prove every lane in 0..voice_count {
    if bank.walk.stays_zero(amplifier_row, lane) {
      bank.walk.settings()[amplifier_row][lane] == 0.0
        and bank.walk.stepped().stays_zero(amplifier_row, lane)
    }
  } by {
    curves.steps_at_zero(bank.walk, amplifier_row, lane)
  }

  ladder.stays_tame(bank.charges, bank.input(), bank.solver, unpack(bank.walk.settings()).0)
  next = bank.tick().0
  prove next.ends_tails()
  prove next.has_safe_plan()
  prove next.panel.is_tame(next.now) and is_coupling(next.coupling_speed, next.coupling_charge)
  unfold next.is_tame()
}

pub proof fn stays_tame(bank: Bank, samples: Int) {
  require bank.is_tame()
  claim bank.after(samples).is_tame()
  decreases samples

  if samples > 0 {
    stays_tame(bank, samples - 1)
    tick_is_tame(bank.after(samples - 1).planned())
  }
}

pub proof fn sound_is_finite(bank: Bank) {
  require bank.is_tame()
  claim bank.sound().0.is_finite() and bank.sound().1.is_finite()

  tick_is_tame(bank.planned())
  mixer.mix_is_finite(bank.voices(), bank.panel, bank.now)
}

// How many samples of a voice's tail are still to come, or none if it's held or ringing.
pub spec fn Bank.tail(self, lane: Lane) -> Int? { @modulation.tail(lane) }

pub spec fn Bank.is_silent(self, lane: Lane) -> Bool { @tail(lane) == 0 }

pub spec fn Bank.is_at_zero(self, lane: Lane) -> Bool { @modulation.is_at_zero(lane) }

pub spec fn Bank.has_tails_of(self, other: Bank) -> Bool {
  every lane in 0..voice_count { @tail(lane) == other.tail(lane) }
}

// The envelopes and the knobs are all that a tail's length is worked out from.
pub spec fn Bank.has_envelopes_of(self, other: Bank) -> Bool {
  identical(@modulation, other.modulation) and identical(@panel, other.panel)
}

pub spec fn Bank.has_changed_tail(self, before: Bank, lane: Lane, tail: Int?) -> Bool {
  every k in 0..voice_count {
    @tail(k) == if k == lane { tail } else { before.tail(k) }
  }
}

// Whether no tail is interpolated past its end. Either the span stops by then, or the voice is off.
spec fn Bank.ends_tails(self) -> Bool {
  every lane in 0..voice_count {
    if @tail(lane) is some(tail) {
      @walk.samples_left <= tail or @walk.stays_zero(amplifier_row, lane)
    }
  }
}

pub proof fn tails_run_out(bank: Bank, samples: Size) {
  claim every lane in 0..voice_count {
    bank.after(samples).tail(lane) == modulation.shortened(bank.tail(lane), samples)
  }

  decreases samples

  if samples > 0 { tails_run_out(bank, samples - 1) }
}

// A voice adds exactly nothing once its tail has ended.
pub proof fn ended_is_silent(bank: Bank, lane: Lane) {
  require bank.is_tame(), bank.is_silent(lane)
  claim bank.voices()[lane] == 0.0

  tick_is_tame(bank.planned())
}

pub proof fn all_ended_is_silent(bank: Bank, samples: Size) {
  require bank.is_tame(), every lane in 0..voice_count { bank.tail(lane) == 0 }
  claim bank.after(samples).sound() == (0.0, 0.0)

  later = bank.after(samples)
  stays_tame(bank, samples)
  tails_run_out(bank, samples)
  prove every lane in 0..voice_count { later.voices()[lane] == 0.0 } by {
    ended_is_silent(later, lane)
  }

  mixer.silence_mixes_to_zero(later.voices(), later.panel, later.now)
}
