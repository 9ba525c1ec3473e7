// A sixteen-voice synthesizer, whose filters distort when they're driven hard.
//
// Schedule notes and knob turns at the samples where they belong, in any order, and then call
// `render` for as many buffers as you need. The result doesn't depend on the buffers' sizes.

pub module

must only panic explicitly

import ./engine/agenda { Agenda, Event }
import ./engine/allocator { Allocator }
import ./engine/bank { Bank }
import ./engine/knobs
import ./engine/parts { pick_parts }
import ./engine/turns { Turn, Turns }
import ./engine/units { block_size }

pub const voice_count = units.voice_count

// Hertz, from 32,000 to 384,000.
pub type SampleRate = units.SampleRate

// A sample's position, counted from 0, or a number of samples.
pub type Time = units.Time

// From 0 to 127, as in MIDI. Key 60 is middle C, and key 69 is 440 Hz.
pub type Key = allocator.Key

// From 1 to 127. A harder note is louder, and sweeps its filter further.
pub type Velocity = allocator.Velocity

// A note that has been scheduled: its `id`, `key`, `velocity` and `start`.
pub type Note = allocator.Note

// An entry in the log: `note` gave up `voice` to the note `by`, on the sample `by.start`.
// `was_held` is false if it had been released, and only lost the end of its tail.
pub type Steal = allocator.Steal

// Which of the voices, from 0 to 15.
pub type Lane = units.Lane

// Each knob has a `name`, a range from `low` to `high`, and an `initial` value.
pub type Knob = knobs.Knob

// How far a part may be from its nominal value, from 0 to 0.2.
pub type Tolerance = parts.Tolerance

// How one voice's tuning, capacitors, feedback and gain differ from the schematic.
pub type Parts = parts.Parts

// Why something wasn't scheduled.
pub type Refusal = already_rendered(Time) | release_before_start(Note) | out_of_range(Knob, F64)

Refusal is Shown {
  fn text(self) -> Text {
    match self {
      :already_rendered(at) => "sample {at} has already been rendered"
      :release_before_start(note) => "the note can't be released before sample {note.start}"
      :out_of_range(knob, value) => "{knob.name} goes from {knob.low} to {knob.high}, not {value}"
    }
  }
}

pub type Synth { agenda: Agenda, turns: Turns, allocator: Allocator, bank: Bank, next_id: Int = 0 }
  // Nothing is ever overdue.
  claim every event in @agenda.events() { event.at() >= @bank.now }
  claim @turns.are_all_from(@bank.now)
  // No note or turn is dropped before its sample comes.
  claim every pub method {
    @has_kept_notes_of(old self) and @has_kept_turns_of(old self)
  }

spec fn Synth.has_kept_notes_of(self, before: Synth) -> Bool {
  every note: Note {
    if before.is_waiting(note) and note.start >= @now() { @is_waiting(note) }
  }
}

spec fn Synth.has_kept_turns_of(self, before: Synth) -> Bool {
  every knob: Knob, turn: Turn {
    if turn.start >= @now() { @turns.count(knob, turn) >= before.turns.count(knob, turn) }
  }
}

spec fn Synth.is_waiting(self, note: Note) -> Bool {
  any event in @agenda.events() { not event.is_release() and event.note() == note }
}

// Builds an instrument. The seed picks its parts, so the same seed always gives the same sound.
pub fn Synth.new(sample_rate: SampleRate, seed: u64 = 0, tolerance: Tolerance = 0.02) -> Synth {
  Synth {
    agenda: Agenda(),
    turns: Turns(),
    allocator: Allocator(),
    bank: Bank(sample_rate, pick_parts(seed, tolerance)),
  }
}

// The sample that will be rendered next, which is the earliest that anything can be scheduled.
pub fn Synth.now(self) -> Time { @bank.now }

pub fn Synth.parts(self) -> [Parts; voice_count] { @bank.parts }

// Schedules a note that's held for `length` samples, and then released.
pub fn Synth.play(edit self, key: Key, velocity: Velocity, at: Time, length: Time) -> ignorable Note
    fails Refusal {
  claim fails == (at < old @now())
  claim if fails { identical(self, old self) }
  claim if succeeds {
    result.key == key and result.velocity == velocity and result.start == at
  }

  claim if succeeds { @is_waiting(result) }

  if at < @now() { fail :already_rendered(at) }
  note = Note { id: @new_id(), key, velocity, start: at }
  @agenda.add(Event(:play, note, at + length))
  note
}

// Schedules a note that's held until `note_off`. Each note gets its own voice, even if another has
// the same key.
pub fn Synth.note_on(edit self, key: Key, velocity: Velocity, at: Time) -> Note fails Refusal {
  claim fails == (at < old @now())
  claim if fails { identical(self, old self) }
  claim if succeeds {
    result.key == key and result.velocity == velocity and result.start == at
  }

  claim if succeeds { @is_waiting(result) }

  if at < @now() { fail :already_rendered(at) }
  note = Note { id: @new_id(), key, velocity, start: at }
  @agenda.add(Event(:start, note, at))
  note
}

// Schedules a note's release. It does nothing if by then the note has been stolen or released.
pub fn Synth.note_off(edit self, note: Note, at: Time) fails Refusal {
  claim fails == (at < old @now() or at < note.start)
  claim if fails { identical(self, old self) }

  if at < @now() { fail :already_rendered(at) }
  if at < note.start { fail :release_before_start(note) }
  @agenda.add(Event(:release, note, at))
}

// Schedules a knob to start moving at a sample, and to reach `to` `over` samples later. A later
// turn takes over from wherever the knob has got to. A jump can click while notes are sounding.
pub fn Synth.turn(edit self, knob: Knob, to: F64, at: Time, over: Time = 0) fails Refusal {
  claim succeeds == (at >= old @now() and knob.low <= to <= knob.high)
  claim if fails { identical(self, old self) }
  claim if succeeds {
    @turns.count(knob, Turn { value: knob.rounded(to), start: at, length: over }) > 0
  }

  if at < @now() { fail :already_rendered(at) }
  if not knob.allows(to) { fail :out_of_range(knob, to) }
  id = @new_id()
  @turns.add(knob, Turn { value: knob.rounded(to), start: at, length: over }, id)
}

fn Synth.new_id(edit self) -> Int {
  @next_id += 1
  @next_id
}

// Overwrites `left` and `right` with the next samples, and appends any thefts of voices to
// `steals`. It doesn't allocate unless that list has to grow.
pub fn Synth.render(edit self, edit left: [F32], edit right: [F32], edit steals: List<Steal>) {
  require right.size == left.size
  claim @now() == old @now() + left.size
  claim terminates

  // Each note that comes due is given to a voice, which accepts it only on its exact sample.
  claim after Agenda.take_due(_, _) returned some(due) {
    due.is_release() or Bank.start(note: due.note()) called
  }

  // The list gains just the thefts that choosing voices reports, and no voice is taken otherwise.
  claim steals == old steals + thefts()
  claim before Bank.start(_, lane, note) {
    last Allocator.start(_, chosen) returned choice and chosen == note and choice.0 == lane
  }

  // The same goes for turns and the panel, and no other turn is made.
  claim every knob: Knob, turn: Turn {
    if (old @turns).count(knob, turn) > 0 and turn.start < @now() {
      Bank.turn(knob: knob, turn: turn) called
    }
  }

  claim before Bank.turn(_, knob, turn) { (old @turns).count(knob, turn) > 0 }

  var done: Size = 0
  while done < left.size {
    invariant steals == old steals + thefts()
    invariant every knob: Knob, turn: Turn {
      @turns.count(knob, turn)
        == if turn.start < @now() { 0 } else { (old @turns).count(knob, turn) }
    }

    invariant every knob: Knob, turn: Turn {
      if (old @turns).count(knob, turn) > 0 and turn.start < @now() {
        Bank.turn(knob: knob, turn: turn) called
      }
    }

    decreases left.size - done

    // Knobs turn first, so that notes on the same sample get the new settings.
    @apply_due_turns()
    @apply_due_events(edit steals)

    // A block stops short of the next event, so that event falls on the start of another.
    var size = min(left.size - done, block_size)
    if @agenda.next_at() is some(next) { size = min(size, next - @now()) }
    if @turns.next_at() is some(next) { size = min(size, next - @now()) }
    @bank.render(edit left[done..done + size], edit right[done..done + size])
    done += size
  }
}

// The thefts so far in a call, in order.
spec fn thefts() -> [Steal] { Allocator.start.calls.filter_map(call => call.result?.1) }

fn Synth.apply_due_turns(edit self) {
  spec waiting = old @turns

  claim @now() == old @now() and @turns.are_all_from(@now() + 1)
  claim every knob: Knob, turn: Turn {
    @turns.count(knob, turn) == if turn.start == @now() { 0 } else { waiting.count(knob, turn) }
  }

  claim every knob: Knob, turn: Turn {
    if waiting.count(knob, turn) > 0 and turn.start == @now() {
      Bank.turn(knob: knob, turn: turn) called
    }
  }

  claim before Bank.turn(_, knob, turn) { (old @turns).count(knob, turn) > 0 }

  loop {
    invariant every knob: Knob, turn: Turn {
      @turns.count(knob, turn) == waiting.count(knob, turn)
        or (turn.start == @now() and @turns.count(knob, turn) < waiting.count(knob, turn))
    }

    invariant every knob: Knob, turn: Turn {
      if @turns.count(knob, turn) < waiting.count(knob, turn) {
        Bank.turn(knob: knob, turn: turn) called
      }
    }

    decreases @turns.size()

    (knob, turn) = @turns.take_due(@now()) else break
    @bank.turn(knob, turn)
  }
}

fn Synth.apply_due_events(edit self, edit steals: List<Steal>) {
  claim @now() == old @now()
  claim every event in @agenda.events() { event.at() > @now() }
  claim every note: Note {
    if (old self).is_waiting(note) and note.start > @now() { @is_waiting(note) }
  }

  claim steals == old steals + thefts()

  now = @now()
  loop {
    invariant steals == old steals + thefts()
    decreases @agenda.work()

    event = @agenda.take_due(now) else break
    note = event.note()
    match event.action {
      :start | :play => {
        (lane, steal) = @allocator.start(note)
        if steal is some(theft) { steals.push(theft) } else { @bank.reset(lane) }
        @bank.start(lane, note)
      }
      :release => {
        silent_from = now + @bank.panel.stage_length(:release, now)
        if @allocator.release(note, silent_from) is some(lane) { @bank.release(lane) }
      }
    }
  }
}

// Whether nothing is scheduled and every tail has ended, so that only silence is left to render.
pub fn Synth.is_finished(self) -> Bool {
  @agenda.next_at() is none
    and @turns.next_at() is none
    and @allocator.voices.all(voice => voice.sounding(@now()) is none)
}
