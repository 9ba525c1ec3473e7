// A sixteen-voice synthesizer, whose filters distort when they're driven hard.
//
// Schedule notes and knob turns at the samples where they belong, in any order, and then call
// `render` for as many buffers as you need. The result doesn't depend on the buffers' sizes.

pub module

must only panic explicitly

import ./engine/agenda { Agenda, Event }
import ./engine/allocator { Allocator }
import ./engine/bank { Bank, Scratch }
import ./engine/knobs
import ./engine/parts { pick_parts }
import ./engine/turns { Turn, Turns }
import ./engine/units { block_size }

pub const voice_count = units.voice_count

// Hertz, from 32,000 to 384,000.
pub type SampleRate = units.SampleRate

// A sample's position, counted from 0, or a number of samples.
pub type Time = units.Time

// From 0 to 127, as in MIDI. Key 60 is middle C, and key 69 is 440 Hz.
pub type Key = allocator.Key

// From 1 to 127. A harder note is louder, and sweeps its filter further.
pub type Velocity = allocator.Velocity

// A note that has been scheduled: its `id`, `key`, `velocity` and `start`.
pub type Note = allocator.Note

// An entry in the log: `note` gave up `voice` to the note `by`, on the sample `by.start`.
// `was_held` is false if it had been released, and only lost the end of its tail.
pub type Steal = allocator.Steal

// Which of the voices, from 0 to 15.
pub type Lane = units.Lane

// Each knob has a `name`, a range from `low` to `high`, and an `initial` value.
pub type Knob = knobs.Knob

// How far a part may be from its nominal value, from 0 to 0.2.
pub type Tolerance = parts.Tolerance

// How one voice's tuning, capacitors, feedback and gain differ from the schematic.
pub type Parts = parts.Parts

// Why something wasn't scheduled.
pub type Refusal = already_rendered(Time) | release_before_start(Note) | out_of_range(Knob, F64)

Refusal is Shown {
  fn text(self) -> Text {
    match self {
      :already_rendered(at) => "sample {at} has already been rendered"
      :release_before_start(note) => "the note can't be released before sample {note.start}"
      :out_of_range(knob, value) => "{knob.name} goes from {knob.low} to {knob.high}, not {value}"
    }
  }
}

pub type Synth {
  agenda: Agenda,
  turns: Turns,
  allocator: Allocator,
  bank: Bank,
  scratch: Scratch = Scratch(),
  next_id: Int = 0,
}
  // Nothing is ever overdue.
  claim @agenda.is_all_from(@bank.now) and @turns.is_all_from(@bank.now)
  // A note sounds in one voice at most, so one release is enough for it.
  claim every note: Note { @copies(note) <= Int(note.id <= @next_id) }
  // No note, release or turn is dropped before its sample comes.
  claim every pub method {
    @has_kept_notes_of(old self) and @has_kept_turns_of(old self)
  }

spec fn Synth.has_kept_notes_of(self, before: Synth) -> Bool {
  (every note: Note {
    if before.is_waiting(note) and note.start >= @now() { @is_waiting(note) }
  })
    and every note: Note, at: Int {
      if before.agenda.releases(note, at) and at >= @now() { @agenda.releases(note, at) }
    }
}

spec fn Synth.has_kept_turns_of(self, before: Synth) -> Bool {
  every knob: Knob, turn: Turn {
    if turn.start >= @now() { @turns.count(knob, turn) >= before.turns.count(knob, turn) }
  }
}

spec fn Synth.is_waiting(self, note: Note) -> Bool { @agenda.starts(note) > 0 }

spec fn Synth.copies(self, note: Note) -> Int { @agenda.starts(note) + @allocator.holders(note) }

// Whether the releases are those from before, and this one.
spec fn Synth.has_added_release(self, before: Synth, note: Note, at: Int) -> Bool {
  every n: Note, a: Int {
    @agenda.releases(n, a) == (before.agenda.releases(n, a) or (n == note and a == at))
  }
}

// Builds an instrument. The seed picks its parts, so the same seed always gives the same sound.
pub fn Synth.new(sample_rate: SampleRate, seed: u64 = 0, tolerance: Tolerance = 0.02) -> Synth {
  Synth {
    agenda: Agenda(),
    turns: Turns(),
    allocator: Allocator(),
    bank: Bank(sample_rate, pick_parts(seed, tolerance)),
  }
}

// The sample that will be rendered next, which is the earliest that anything can be scheduled.
pub fn Synth.now(self) -> Time { @bank.now }

pub fn Synth.parts(self) -> [Parts; voice_count] { @bank.parts }

// Schedules a note that's held for `length` samples, and then released.
pub fn Synth.play(edit self, key: Key, velocity: Velocity, at: Time, length: Time) -> ignorable Note
    fails Refusal {
  claim fails == (at < old @now())
  claim if fails { identical(self, old self) }
  claim if succeeds {
    result.key == key and result.velocity == velocity and result.start == at
  }

  claim if succeeds {
    @is_waiting(result) and @has_added_release(old self, result, at + length)
  }

  if at < @now() { fail :already_rendered(at) }
  note = Note { id: @new_id(), key, velocity, start: at }
  @agenda.add(Event(:play, note, at + length))
  note
}

// Schedules a note that's held until `note_off`. Each note gets its own voice, even if another has
// the same key.
pub fn Synth.note_on(edit self, key: Key, velocity: Velocity, at: Time) -> Note fails Refusal {
  claim fails == (at < old @now())
  claim if fails { identical(self, old self) }
  claim if succeeds {
    result.key == key and result.velocity == velocity and result.start == at
  }

  claim if succeeds { @is_waiting(result) }
  claim every n: Note, a: Int { @agenda.releases(n, a) == (old @agenda).releases(n, a) }

  if at < @now() { fail :already_rendered(at) }
  note = Note { id: @new_id(), key, velocity, start: at }
  @agenda.add(Event(:start, note, at))
  note
}

// Schedules a note's release. It does nothing if by then the note has been stolen or released.
pub fn Synth.note_off(edit self, note: Note, at: Time) fails Refusal {
  claim fails == (at < old @now() or at < note.start)
  claim if fails { identical(self, old self) } else { @has_added_release(old self, note, at) }

  if at < @now() { fail :already_rendered(at) }
  if at < note.start { fail :release_before_start(note) }
  @agenda.add(Event(:release, note, at))
}

// Schedules a knob to start moving at a sample, and to reach `to` `over` samples later. A later
// turn takes over from wherever the knob has got to. A jump can click while notes are sounding.
pub fn Synth.turn(edit self, knob: Knob, to: F64, at: Time, over: Time = 0) fails Refusal {
  claim succeeds == (at >= old @now() and knob.low <= to <= knob.high)
  claim if fails { identical(self, old self) }
  claim if succeeds {
    @turns.count(knob, Turn { value: knob.rounded(to), start: at, length: over }) > 0
  }

  if at < @now() { fail :already_rendered(at) }
  if not knob.allows(to) { fail :out_of_range(knob, to) }
  id = @new_id()
  @turns.add(knob, Turn { value: knob.rounded(to), start: at, length: over }, id)
}

fn Synth.new_id(edit self) -> Int {
  @next_id += 1
  @next_id
}

// Overwrites `left` and `right` with the next samples, and appends any thefts of voices to
// `steals`. It doesn't allocate unless that list has to grow.
pub fn Synth.render(edit self, edit left: [F32], edit right: [F32], edit steals: List<Steal>) {
  require right.size == left.size
  claim @now() == old @now() + left.size
  claim terminates

  // Each start, release and turn that the buffer passes is made, and no other is. The three
  // functions that are named here accept one only on its exact sample.
  claim has_started_notes_of(old @agenda, @now())
  claim has_made_releases_of(old @agenda, @now())
  claim has_made_turns_of(old @turns, @now())
  claim before Synth.start(_, note, _) { (old @agenda).starts(note) > 0 }
  claim before Synth.release(_, note, at) { (old @agenda).releases(note, at) }
  claim before Bank.turn(_, knob, turn) { (old @turns).count(knob, turn) > 0 }

  // The list gains just the thefts that choosing voices reports, and no voice is taken otherwise.
  claim steals == old steals + thefts()
  claim before Bank.start(_, lane, note) {
    last Allocator.start(_, chosen) returned choice and chosen == note and choice.0 == lane
  }

  var done: Size = 0
  while done < left.size {
    invariant steals == old steals + thefts()
    invariant @agenda.is_rest_of(old @agenda, @now()) and @turns.is_rest_of(old @turns, @now())
    invariant has_started_notes_of(old @agenda, @now())
    invariant has_made_releases_of(old @agenda, @now())
    invariant has_made_turns_of(old @turns, @now())
    decreases left.size - done

    // Knobs turn first, so that notes on the same sample get the new settings.
    @apply_due_turns()
    @apply_due_notes(edit steals)

    // A block stops short of the next event, so that event falls on the start of another.
    var size = min(left.size - done, block_size)
    prove @agenda.is_all_from(@now() + 1)
    if @agenda.next_at() is some(next) { size = min(size, next - @now()) }
    if @turns.next_at() is some(next) { size = min(size, next - @now()) }
    prove @agenda.is_all_from(@now() + size) and @turns.is_all_from(@now() + size)
    prove has_started_notes_of(old @agenda, @now() + 1)
    prove has_started_notes_of(old @agenda, @now() + size)
    @bank.render(edit left[done..done + size], edit right[done..done + size], edit @scratch)
    done += size
  }
}

// These four are about the calls that have been made so far.
spec fn has_started_notes_of(agenda: Agenda, end: Int) -> Bool {
  every note: Note {
    if agenda.starts(note) > 0 and note.start < end { Synth.start(note: note) called }
  }
}

spec fn has_made_releases_of(agenda: Agenda, end: Int) -> Bool {
  every note: Note, at: Time {
    if agenda.releases(note, at) and at < end { Synth.release(note: note, at: at) called }
  }
}

spec fn has_made_turns_of(turns: Turns, end: Int) -> Bool {
  every knob: Knob, turn: Turn {
    if turns.count(knob, turn) > 0 and turn.start < end { Bank.turn(knob: knob, turn: turn) called }
  }
}

spec fn thefts() -> [Steal] { Allocator.start.calls.filter_map(call => call.result?.1) }

fn Synth.apply_due_turns(edit self) {
  spec waiting = old @turns

  claim @now() == old @now() and @turns.is_all_from(@now() + 1)
  claim @turns.is_rest_of(waiting, @now() + 1)
  claim has_made_turns_of(waiting, @now() + 1)
  claim before Bank.turn(_, knob, turn) { (old @turns).count(knob, turn) > 0 }

  loop {
    invariant every knob: Knob, turn: Turn {
      @turns.count(knob, turn) == waiting.count(knob, turn)
        or (turn.start == @now() and @turns.count(knob, turn) < waiting.count(knob, turn))
    }

    invariant every knob: Knob, turn: Turn {
      if @turns.count(knob, turn) < waiting.count(knob, turn) {
        Bank.turn(knob: knob, turn: turn) called
      }
    }

    decreases @turns.size()

    (knob, turn) = @turns.take_due(@now()) else break
    @bank.turn(knob, turn)
  }
}

fn Synth.apply_due_notes(edit self, edit steals: List<Steal>) {
  spec waiting = old @agenda

  claim @now() == old @now() and @agenda.is_all_from(@now() + 1)
  claim @agenda.is_rest_of(waiting, @now() + 1)
  claim has_started_notes_of(waiting, @now() + 1)
  claim has_made_releases_of(waiting, @now() + 1)
  claim before Synth.start(_, note, _) { (old @agenda).starts(note) > 0 }
  claim before Synth.release(_, note, at) { (old @agenda).releases(note, at) }
  claim steals == old steals + thefts()

  now = @now()
  loop {
    invariant @now() == now
    invariant steals == old steals + thefts()
    invariant every note: Note {
      @agenda.starts(note) == waiting.starts(note)
        or (note.start == now and @agenda.starts(note) < waiting.starts(note))
    }

    invariant every note: Note, at: Int {
      @agenda.releases(note, at) == waiting.releases(note, at)
        or (at == now and waiting.releases(note, at))
    }

    invariant every note: Note {
      if @agenda.starts(note) < waiting.starts(note) { Synth.start(note: note) called }
    }

    invariant every note: Note {
      if waiting.releases(note, now) and not @agenda.releases(note, now) {
        Synth.release(note: note, at: now) called
      }
    }

    decreases @agenda.work()

    event = @agenda.take_due(now) else break
    match event.action {
      :start | :play => @start(event.note(), edit steals)
      :release => @release(event.note(), now)
    }
  }
}

fn Synth.start(edit self, note: Note, edit steals: List<Steal>) {
  proved require note.start == @now(), @copies(note) == 0, note.id <= @next_id
  claim @now() == old @now() and @allocator.holders(note) == 1
  claim Bank.start(note: note) called
  claim steals == old steals + thefts()

  (lane, steal) = @allocator.start(note)
  if steal is some(theft) { steals.push(theft) } else { @bank.reset(lane) }
  @bank.start(lane, note)
}

// Afterward no voice holds the note, and it isn't waiting for one.
fn Synth.release(edit self, note: Note, at: Time) {
  proved require at == @now(), not @is_waiting(note)
  claim @now() == old @now() and @copies(note) == 0

  silent_from = at + @bank.panel.stage_length(:release, at)
  if @allocator.release(note, silent_from) is some(lane) { @bank.release(lane) }
}

// Whether nothing is scheduled and every tail has ended, so that only silence is left to render.
pub fn Synth.is_finished(self) -> Bool {
  @agenda.next_at() is none
    and @turns.next_at() is none
    and @allocator.voices.all(voice => voice.sounding(@now()) is none)
}
