// Decides which voice plays each note. It works only with whole samples, and never listens to the
// sound, so its choices can't depend on rounding.
import ./units { Lane, Time, voice_count }

// MIDI's numbers. Key 60 is middle C, and key 69 is 440 Hz.
pub type Key = Int where 0 <= it <= 127
pub type Velocity = Int where 1 <= it <= 127

// The id tells apart two notes that are otherwise alike. Later calls get larger ids.
pub data Note { id: Int, key: Key, velocity: Velocity, start: Time }

fn Note.is_older(self, other: Note) -> Bool {
  @start < other.start or (@start == other.start and @id < other.id)
}

// What a note is doing while it sounds.
pub type NoteState = held | ringing | in_tail

// A note that was still sounding when it had to give up its voice, on the sample `by.start`.
// `was_held` is false if it had been released, and was ringing or in its tail.
pub data Steal { note: Note, by: Note, voice: Lane, was_held: Bool, state: NoteState }

// A note is released when its key comes up. It's then `ringing` for as long as the pedal puts off
// its tail. Once that has begun, it's `fading_until` some sample, and silent from there on.
pub type Voice = unused | held(Note) | ringing(Note) | fading_until(Note, Int)

// The note that a voice is sounding, if there is one, and what it's doing.
pub fn Voice.sounding(self, now: Time) -> (Note, NoteState)? {
  match self {
    :unused => none
    :held(note) => (note, :held)
    :ringing(note) => (note, :ringing)
    :fading_until(note, silent_from) => if now < silent_from { (note, :in_tail) } else { none }
  }
}

// How many samples of its tail are still to come, or none if it's held or ringing.
pub spec fn Voice.tail(self, now: Int) -> Int? {
  match self {
    :unused => 0
    :held(_) | :ringing(_) => none
    :fading_until(_, silent_from) => max(silent_from - now, 0)
  }
}

// Whether this voice should be reused before the other one. Taking the voice that has been silent
// longest makes a melody visit all sixteen, so that their differences are heard.
fn Voice.is_more_expendable(self, other: Voice) -> Bool {
  match (self, other) {
    (:held(a), :held(b)) => a.is_older(b)
    (:held(_), _) => false
    (:fading_until(_, ends), :fading_until(_, other_ends)) => ends < other_ends
    (_, :unused) => false
    (:ringing(a), :ringing(b)) => a.is_older(b)
    (:ringing(_), :fading_until(_, _)) => false
    else => true
  }
}

// For each voice, whether it may take new notes. At least one may.
pub type Choice = [Bool; voice_count] where it.has(true)

pub fn choice_of(lanes: [Lane]) -> Choice {
  require lanes.size > 0
  claim every lane in 0..voice_count { result[lane] == lanes.has(lane) }

  var in_use = [false; voice_count]
  for lane in lanes { in_use[lane] = true }
  in_use
}

pub type Allocator {
  pub readonly voices: [Voice; voice_count],
  pub readonly in_use: Choice = [true; voice_count],
}
  claim every method except [choose] { @in_use == old @in_use }

// How many voices are holding this note.
pub spec fn Allocator.holders(self, note: Note) -> Int {
  opaque

  claim result >= 0

  @voices.count_of(:held(note))
}

pub fn Allocator.new() -> Allocator {
  claim every note: Note { result.holders(note) == 0 }
  claim every is_in_use in result.in_use { is_in_use }

  Allocator { voices: [Voice.unused; voice_count] }
}

// A voice that's taken out keeps its note and its history. It's just never picked.
pub fn Allocator.choose(edit self, in_use: Choice) {
  claim @in_use == in_use and @voices == old @voices
  claim every note: Note { @holders(note) == (old self).holders(note) }

  @in_use = in_use
}

// Gives a note a voice. Returns that voice, and the theft if another note was sounding there.
pub fn Allocator.start(edit self, note: Note) -> (Lane, Steal?) {
  spec before = old @voices

  // The note gets a voice that's in use, and no other voice is disturbed.
  claim @voices[result.0] == :held(note)
  claim @in_use[result.0]
  claim every lane in 0..voice_count { lane == result.0 or @voices[lane] == before[lane] }
  claim @holders(note) > 0
  claim every other: Note {
    @holders(other) <= (old self).holders(other) + Int(other == note)
  }

  // A held note is stolen only if all the voices in use are held, and then none is older.
  claim if before[result.0] is :held(victim) {
    every lane in 0..voice_count {
      not @in_use[lane] or (before[lane] is :held(other) and victim.start <= other.start)
    }
  }

  // A ringing note is stolen only if all the voices in use are held or ringing, and then none of
  // the ringing ones is older.
  claim if before[result.0] is :ringing(victim) {
    every lane in 0..voice_count {
      not @in_use[lane]
        or before[lane] is :held(_)
        or (before[lane] is :ringing(other) and victim.start <= other.start)
    }
  }

  // A tail is cut short only if no voice in use is silent, and then none of theirs would end
  // sooner.
  claim if before[result.0] is :fading_until(_, ends) and note.start < ends {
    every lane in 0..voice_count {
      not @in_use[lane]
        or before[lane] is :held(_) | :ringing(_)
        or (before[lane] is :fading_until(_, other_ends) and ends <= other_ends)
    }
  }

  // A tie goes to the lowest voice: every lower one that's in use had more to lose.
  claim every lane in 0..result.0 {
    not @in_use[lane] or before[result.0].is_more_expendable(before[lane])
  }

  // The theft is reported exactly when there is one, and says what its note was doing.
  claim result.1 == match before[result.0] {
    :held(victim) =>
      some(Steal { note: victim, by: note, voice: result.0, was_held: true, state: :held })
    :ringing(victim) =>
      some(Steal { note: victim, by: note, voice: result.0, was_held: false, state: :ringing })
    :fading_until(victim, ends) if note.start < ends =>
      some(Steal { note: victim, by: note, voice: result.0, was_held: false, state: :in_tail })
    else => none
  }

  lane = @most_expendable()
  previous = @voices[lane]
  @voices[lane] = :held(note)
  (victim, state) = previous.sounding(note.start) else return (lane, none)
  (lane, Steal { note: victim, by: note, voice: lane, was_held: state == :held, state })
}

fn Allocator.most_expendable(self) -> Lane {
  claim @in_use[result]
  claim every lane in 0..voice_count {
    not (@in_use[lane] and @voices[lane].is_more_expendable(@voices[result]))
  }

  claim every lane in 0..result {
    not @in_use[lane] or @voices[result].is_more_expendable(@voices[lane])
  }

  var best: Lane = @in_use.find(true) else never
  for lane in 1..voice_count {
    if @in_use[lane] and @voices[lane].is_more_expendable(@voices[best]) { best = lane }
  }

  best
}

// The voice that's holding a note. There's none if the note was stolen or has been released.
pub fn Allocator.holder(self, note: Note) -> Lane? {
  claim (result is none) == every voice in @voices { voice != :held(note) }
  claim if result is some(lane) { @voices[lane] == :held(note) } else { @holders(note) == 0 }

  try @voices.find(:held(note))
}

// Leaves the note that a voice is holding to ring on.
pub fn Allocator.let_ring(edit self, lane: Lane, note: Note) {
  proved require @voices[lane] == :held(note)
  claim @voices[lane] == :ringing(note)
  claim every other in 0..voice_count { other == lane or @voices[other] == (old @voices)[other] }
  claim every other: Note {
    @holders(other) == (old self).holders(other) - Int(other == note)
  }

  @voices[lane] = :ringing(note)
}

// Records that a note that was held or ringing has begun its tail.
pub fn Allocator.begin_tail(edit self, lane: Lane, note: Note, silent_from: Int) {
  proved require @voices[lane] == :held(note) or @voices[lane] == :ringing(note)
  claim @voices[lane] == :fading_until(note, silent_from)
  claim every other in 0..voice_count { other == lane or @voices[other] == (old @voices)[other] }
  claim every other: Note {
    @holders(other) == (old self).holders(other) - Int((old @voices)[lane] == :held(other))
  }

  @voices[lane] = :fading_until(note, silent_from)
}
