// A sixteen-voice synthesizer, whose filters distort when they're driven hard.
//
// Schedule notes and knob turns at the samples where they belong, in any order, and then call
// `render` for as many buffers as you need. The result doesn't depend on the buffers' sizes.

pub module

must only panic explicitly

part proofs/buffers

import ./engine/allocator { choice_of }
import ./engine/bank { Scratch }
import ./engine/changes { Change }
import ./engine/knobs
import ./engine/parts { pick_parts }
import ./engine/player { Player, Session }
import ./engine/turns { Turn }
import ./engine/units

pub const voice_count = units.voice_count

// Hertz, from 32,000 to 384,000.
pub type SampleRate = units.SampleRate

// A sample's position, counted from 0, or a number of samples.
pub type Time = units.Time

// From 0 to 127, as in MIDI. Key 60 is middle C, and key 69 is 440 Hz.
pub type Key = allocator.Key

// From 1 to 127. A harder note is louder, and sweeps its filter further.
pub type Velocity = allocator.Velocity

// A note that has been scheduled: its `id`, `key`, `velocity` and `start`.
pub type Note = allocator.Note

// An entry in the log: `note` gave up `voice` to the note `by`, on the sample `by.start`.
// `state` is what the note was doing then, and `was_held` is whether that's `held`.
pub type Steal = allocator.Steal

// A note is `held` until it's released, `ringing` while the pedal keeps it on, and then `in_tail`.
pub type NoteState = allocator.NoteState

// Which of the voices, from 0 to 15.
pub type Lane = units.Lane

// Each knob has a `name`, a range from `low` to `high`, and an `initial` value.
pub type Knob = knobs.Knob

// How far a part may be from its nominal value, from 0 to 0.2.
pub type Tolerance = parts.Tolerance

// How one voice's tuning, capacitors, feedback and gain differ from the schematic.
pub type Parts = parts.Parts

// One of the values in `Parts`. Each has a `name`, and can be fitted from `low` to `high`.
pub type Part = parts.Part

// Where the sustain pedal is: `up` or `down`.
pub type Pedal = changes.Pedal

// Why something wasn't scheduled.
pub type Refusal =
  | already_rendered(Time)
  | release_before_start(Note)
  | out_of_range(Knob, F64)
  | bad_part(Part, F64)
  | no_voices

Refusal is Shown {
  fn text(self) -> Text {
    match self {
      :already_rendered(at) => "sample {at} has already been rendered"
      :release_before_start(note) => "the note can't be released before sample {note.start}"
      :out_of_range(knob, value) => "{knob.name} goes from {knob.low} to {knob.high}, not {value}"
      :bad_part(part, value) => "{part.name} goes from {part.low} to {part.high}, not {value}"
      :no_voices => "at least one voice has to be in use"
    }
  }
}

pub type Synth { player: Player, scratch: Scratch = Scratch() }
  // No note, release, turn, fitting, choice or move of the pedal is dropped before its sample
  // comes.
  claim every pub method { @player.has_kept_all_of(old @player) }
  // Scheduling never touches what's sounding.
  claim every pub method except [render] {
    identical(@player.bank, old @player.bank)
      and identical(@player.allocator, old @player.allocator)
  }
  claim every pub method except [render, fit, use_voices, pedal] {
    identical(@player.changes, old @player.changes)
  }

// Whether the notes that are waiting are those from before, and this one.
spec fn Synth.has_added_note(self, before: Synth, note: Note) -> Bool {
  every n: Note {
    @player.agenda.starts(n) == before.player.agenda.starts(n) + Int(n == note)
  }
}

spec fn Synth.has_added_turn(self, before: Synth, knob: Knob, turn: Turn) -> Bool {
  every k: Knob, t: Turn {
    @player.turns.count(k, t)
      == before.player.turns.count(k, t) + Int(k == knob and identical(t, turn))
  }
}

spec fn Synth.releases(self, note: Note, at: Int) -> Bool { @player.agenda.releases(note, at) }

// Whether the releases are those from before, and this one.
spec fn Synth.has_added_release(self, before: Synth, note: Note, at: Int) -> Bool {
  every n: Note, a: Int {
    @releases(n, a) == (before.releases(n, a) or (n == note and a == at))
  }
}

// Whether this change has been added, and all else that's waiting is as it was.
spec fn Synth.has_added_change(self, before: Synth, change: Change, at: Int) -> Bool {
  identical(@player.agenda, before.player.agenda)
    and identical(@player.turns, before.player.turns)
    and every c: Change, a: Int {
      @player.changes.count(c, a)
        == before.player.changes.count(c, a) + Int(identical(c, change) and a == at)
    }
}

// Builds an instrument. The seed picks its parts, so the same seed always gives the same sound.
pub fn Synth.new(sample_rate: SampleRate, seed: u64 = 0, tolerance: Tolerance = 0.02) -> Synth {
  Synth { player: Player(sample_rate, pick_parts(seed, tolerance)) }
}

// The sample that will be rendered next, which is the earliest that anything can be scheduled.
pub fn Synth.now(self) -> Time { @player.now() }

// Each voice's parts on the last sample that was rendered, or the drawn ones before the first.
pub fn Synth.parts(self) -> [Parts; voice_count] { @player.bank.parts }

// Schedules a note that's held for `length` samples, and then released.
pub fn Synth.play(edit self, key: Key, velocity: Velocity, at: Time, length: Time) -> ignorable Note
    fails Refusal {
  claim fails == (at < old @now())
  claim if fails { identical(self, old self) }
  claim if succeeds {
    result.key == key and result.velocity == velocity and result.start == at
  }

  claim if succeeds {
    @has_added_note(old self, result) and @has_added_release(old self, result, at + length)
  }

  claim identical(@player.turns, old @player.turns)

  if at < @now() { fail :already_rendered(at) }
  @player.add_note(key, velocity, at, length)
}

// Schedules a note that's held until `note_off`. Each note gets its own voice, even if another has
// the same key.
pub fn Synth.note_on(edit self, key: Key, velocity: Velocity, at: Time) -> Note fails Refusal {
  claim fails == (at < old @now())
  claim if fails { identical(self, old self) }
  claim if succeeds {
    result.key == key and result.velocity == velocity and result.start == at
  }

  claim if succeeds { @has_added_note(old self, result) }
  claim every n: Note, a: Int { @releases(n, a) == (old self).releases(n, a) }
  claim identical(@player.turns, old @player.turns)

  if at < @now() { fail :already_rendered(at) }
  @player.add_note(key, velocity, at, none)
}

// Schedules a note's release. It does nothing if by then the note has been stolen or released. A
// note that has decayed to a sustain of 0 has no tail, and its voice is free at once. Any other
// rings on if the pedal is down.
pub fn Synth.note_off(edit self, note: Note, at: Time) fails Refusal {
  claim fails == (at < old @now() or at < note.start)
  claim if fails { identical(self, old self) } else { @has_added_release(old self, note, at) }
  claim every n: Note { @player.agenda.starts(n) == (old @player).agenda.starts(n) }
  claim identical(@player.turns, old @player.turns)

  if at < @now() { fail :already_rendered(at) }
  if at < note.start { fail :release_before_start(note) }
  @player.add_release(note, at)
}

// Schedules a knob to start moving at a sample, and to reach `to` `over` samples later. A later
// turn takes over from wherever the knob has got to. A jump can click while notes are sounding, and
// one down from a wide-open cutoff can pop loudly.
pub fn Synth.turn(edit self, knob: Knob, to: F64, at: Time, over: Time = 0) fails Refusal {
  claim succeeds == (at >= old @now() and knob.low <= to <= knob.high)
  claim if fails { identical(self, old self) }
  claim if succeeds {
    @has_added_turn(old self, knob, Turn { value: knob.rounded(to), start: at, length: over })
  }

  claim identical(@player.agenda, old @player.agenda)

  if at < @now() { fail :already_rendered(at) }
  if not knob.allows(to) { fail :out_of_range(knob, to) }
  @player.add_turn(knob, Turn { value: knob.rounded(to), start: at, length: over })
}

// Schedules a whole set of parts for one voice, whatever the tolerance. They act at once, as a knob
// that jumps does, and later notes on that voice keep them.
pub fn Synth.fit(edit self, voice: Lane, parts: Parts, at: Time) fails Refusal {
  spec is_in_range = -100.0 <= parts.saw_cents <= 100.0
    and -100.0 <= parts.pulse_cents <= 100.0
    and (every capacitor in parts.capacitors { 0.5 <= capacitor <= 2.0 })
    and 0.0 <= parts.feedback <= 1.5
    and 0.0 <= parts.gain <= 1.5

  claim succeeds == (at >= old @now() and is_in_range)
  claim if fails { identical(self, old self) }
  claim if succeeds { @has_added_change(old self, :fit(voice, parts), at) }

  if parts.bad_part() is some(part) { fail :bad_part(part, parts.value(part)) }
  if at < @now() { fail :already_rendered(at) }
  @player.add_change(:fit(voice, parts), at)
}

// Schedules a choice of the voices that may take new notes, which replaces the choice before it. A
// voice that's taken out plays its note to the end, and can't be stolen.
pub fn Synth.use_voices(edit self, voices: [Lane], at: Time) fails Refusal {
  claim fails == (at < old @now() or voices.is_empty())
  claim if fails { identical(self, old self) }
  claim if succeeds { @has_added_change(old self, :choose(choice_of(voices)), at) }

  if at < @now() { fail :already_rendered(at) }
  if voices.is_empty() { fail :no_voices }
  @player.add_change(:choose(choice_of(voices)), at)
}

// Schedules a move of the sustain pedal, which starts up. A note that's released while it's down
// rings on, and begins its tail when the pedal comes up.
pub fn Synth.pedal(edit self, to: Pedal, at: Time) fails Refusal {
  claim fails == (at < old @now())
  claim if fails { identical(self, old self) } else { @has_added_change(old self, :pedal(to), at) }

  if at < @now() { fail :already_rendered(at) }
  @player.add_change(:pedal(to), at)
}

// Overwrites `left` and `right` with the next samples, and appends any thefts of voices to
// `steals`. It doesn't allocate unless that list has to grow.
pub fn Synth.render(edit self, edit left: [F32], edit right: [F32], edit steals: List<Steal>) {
  spec first = Session { player: old @player, steals: old steals }

  require right.size == left.size
  claim @now() == old @now() + left.size
  claim every at in 0..left.size { left[at].is_finite() and right[at].is_finite() }
  claim if (old self).is_finished() {
    every at in 0..left.size { left[at] == 0.0 and right[at] == 0.0 }
  }

  claim terminates

  // It does just what that many single samples would, so the buffers' sizes make no difference.
  claim identical(Session { player: @player, steals }, first.after(left.size))
  claim every at in 0..left.size { identical((left[at], right[at]), first.after(at).sound()) }

  @player.render(edit left, edit right, edit steals, edit @scratch)
  proof if first.player.is_finished() { player.finished_is_silent(first, left.size) }
}

// Whether nothing is scheduled, no note is held or ringing, and every tail has ended, so that only
// silence is left to render. The pedal may still be down.
pub fn Synth.is_finished(self) -> Bool { @player.is_finished() }
