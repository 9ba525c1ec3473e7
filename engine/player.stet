// Plays the notes, turns and changes that are waiting, each on its own sample. This is all that a
// synthesizer carries from one buffer to the next.
part proofs/player

import ./agenda { Agenda, Event }
import ./allocator { Allocator, Key, Note, Steal, Velocity }
import ./bank { Bank, Scratch }
import ./changes { Change, Changes, Pedal }
import ./knobs { Knob }
import ./parts { Parts }
import ./turns { Turn, Turns }
import ./units { Lane, SampleRate, Time, block_size, last_sample, no_time, voice_count }

pub type Player {
  pub readonly agenda: Agenda,
  pub readonly turns: Turns,
  pub readonly changes: Changes,
  pub readonly allocator: Allocator,
  pub readonly bank: Bank,
  pedal: Pedal = :up,
  last_note_id: Int = 0,
}
  // Nothing is ever overdue.
  claim @agenda.is_all_from(@bank.now) and @turns.is_all_from(@bank.now)
  claim @changes.is_all_from(@bank.now)
  // A note sounds in one voice at most, so one release is enough for it.
  claim every note: Note { @copies(note) <= Int(note.id <= @last_note_id) }
  // Each voice's tail really begins and ends when the allocator thinks so, to the sample.
  claim every lane in 0..voice_count { @bank.tail(lane) == @allocator.voices[lane].tail(@bank.now) }
  // No note is left ringing once the pedal is up.
  claim @pedal == :down or every voice in @allocator.voices { voice is not :ringing(_) }
  // Only a move shifts the pedal.
  claim every method except [render, catch_up, apply_due_changes, change, lift_pedal] {
    @pedal == old @pedal
  }
  // Nothing is on its way to overflowing.
  claim @bank.is_tame()
  claim every knob: Knob, turn: Turn {
    if @turns.count(knob, turn) > 0 { knob.is_safe_at(turn.value) }
  }

pub fn Player.new(sample_rate: SampleRate, parts: [Parts; voice_count]) -> Player {
  claim result.pedal == :up

  Player {
    agenda: Agenda(),
    turns: Turns(),
    changes: Changes(),
    allocator: Allocator(),
    bank: Bank(sample_rate, parts),
  }
}

pub fn Player.now(self) -> Time { @bank.now }

// With no length, the note is held until a release is added for it.
pub fn Player.add_note(edit self, key: Key, velocity: Velocity, at: Time, length: Time?) -> Note {
  proved require at >= @now()

  @last_note_id += 1
  note = Note { id: @last_note_id, key, velocity, start: at }
  @agenda.add(
    if length is some(held) { Event(:play, note, at + held) } else { Event(:start, note, at) }
  )
  note
}

pub fn Player.add_release(edit self, note: Note, at: Time) {
  require at >= note.start
  proved require at >= @now()

  @agenda.add(Event(:release, note, at))
}

pub fn Player.add_turn(edit self, knob: Knob, turn: Turn) {
  proved require turn.start >= @now(), knob.is_safe_at(turn.value)

  // A turn has no use for a note's id. But each has always used one up, and callers see the ids in
  // their notes and in the log, so those have to stay as they are.
  @last_note_id += 1
  @turns.add(knob, turn)
}

pub fn Player.add_change(edit self, change: Change, at: Time) {
  proved require at >= @now()
  claim identical(self, Player { ..old self, changes: @changes })

  @changes.add(change, at)
}

// Renders in blocks, each of which ends where something is due.
pub fn Player.render(
  edit self,
  edit left: [F32],
  edit right: [F32],
  edit steals: List<Steal>,
  edit scratch: Scratch,
) {
  spec first = Session { player: old self, steals: old steals }

  require right.size == left.size
  claim @now() == old @now() + left.size
  claim @has_kept_all_of(old self)
  claim every at in 0..left.size { left[at].is_finite() and right[at].is_finite() }
  claim terminates

  // Each start, release, turn and change that the buffer passes is made, and no other is. The four
  // functions that are named here accept one only on its exact sample.
  claim has_started_notes_of(old @agenda, @now())
  claim has_made_releases_of(old @agenda, @now())
  claim has_made_turns_of(old @turns, @now())
  claim has_made_changes_of(old @changes, @now())
  claim before Player.start(_, note, _) { (old @agenda).starts(note) > 0 }
  claim before Player.release(_, note, at) { (old @agenda).releases(note, at) }
  claim before Bank.turn(_, knob, turn) { (old @turns).count(knob, turn) > 0 }
  claim before Player.change(_, change, at) { (old @changes).count(change, at) > 0 }
  claim never uses Allocator.begin_tail except [Player.release, Player.lift_pedal]
  claim never uses Allocator.choose except [Player.change]
  claim never uses Bank.fit except [Player.change]
  claim never uses Player.lift_pedal except [Player.change]

  // No tail begins while the pedal is down.
  claim if (old self).is_pedalled_until(@now()) { @pedal == :down and @has_only_tails_of(old self) }

  // The list gains just the thefts that choosing voices reports, and no voice is taken otherwise.
  claim steals == old steals + thefts()
  claim before Bank.start(_, lane, note) {
    last Allocator.start(_, chosen) returned choice and chosen == note and choice.0 == lane
  }

  // It does just what that many single samples would.
  claim identical(Session { player: self, steals }, first.after(left.size))
  claim every at in 0..left.size { identical((left[at], right[at]), first.after(at).sound()) }

  var done: Size = 0
  while done < left.size {
    invariant identical(Session { player: self, steals }, first.after(done))
    invariant every at in 0..done { identical((left[at], right[at]), first.after(at).sound()) }
    invariant every at in 0..done { left[at].is_finite() and right[at].is_finite() }
    invariant steals == old steals + thefts()
    invariant @agenda.is_rest_of(old @agenda, @now()) and @turns.is_rest_of(old @turns, @now())
    invariant has_started_notes_of(old @agenda, @now())
    invariant has_made_releases_of(old @agenda, @now())
    invariant has_made_turns_of(old @turns, @now())
    invariant @changes.is_rest_of(old @changes, @now())
      and has_made_changes_of(old @changes, @now())
    invariant if (old self).is_pedalled_until(@now()) {
      @pedal == :down and @has_only_tails_of(old self)
    }

    decreases left.size - done

    var next_due = @next_at()
    if next_due == @now() {
      @catch_up(edit steals)
      next_due = @next_at()
    }

    prove identical(Session { player: self, steals }, first.after(done).caught_up())

    // A block stops short of the next event, so that event falls on the start of another.
    size = min(min(left.size - done, block_size), next_due - @now())
    prove @is_clear_for(size)
    proof bank.tails_run_out(@bank, size)
    proof bank.stays_tame(@bank, size)
    @bank.render(edit left[done..done + size], edit right[done..done + size], edit scratch)
    proof plays_on(first, done, size)
    done += size
  }
}

// The sample of the next start, release, turn or change, or `no_time` if nothing is waiting.
inline fn Player.next_at(self) -> Int {
  claim (result == @now()) == not @is_clear_for(1)
  claim result >= @now() and @is_clear_for(result - @now())

  next_change = @changes.next_at() else no_time
  min(@agenda.next_at() else no_time, min(@turns.next_at() else no_time, next_change))
}

// Knobs turn first, and then boards change and the pedal moves, so that notes on the same sample
// get the new settings.
fn Player.catch_up(edit self, edit steals: List<Steal>) {
  claim @now() == old @now() and @is_clear_for(1)
  claim if (old self).is_pedalled_until(@now() + 1) {
    @pedal == :down and @has_only_tails_of(old self)
  }

  @apply_due_turns()
  @apply_due_changes()
  @apply_due_notes(edit steals)
}

fn Player.apply_due_turns(edit self) {
  spec waiting = old @turns

  claim @now() == old @now() and @turns.is_all_from(@now() + 1)
  claim @turns.is_rest_of(waiting, @now() + 1)
  claim has_made_turns_of(waiting, @now() + 1)
  claim before Bank.turn(_, knob, turn) { (old @turns).count(knob, turn) > 0 }

  loop {
    invariant every knob: Knob, turn: Turn {
      @turns.count(knob, turn) == waiting.count(knob, turn)
        or (turn.start == @now() and @turns.count(knob, turn) < waiting.count(knob, turn))
    }

    invariant every knob: Knob, turn: Turn {
      if @turns.count(knob, turn) < waiting.count(knob, turn) {
        Bank.turn(knob: knob, turn: turn) called
      }
    }

    decreases @turns.size()

    (knob, turn) = @turns.take_due(@now()) else break
    @bank.turn(knob, turn)
  }
}

fn Player.apply_due_changes(edit self) {
  spec waiting = old @changes
  spec stays_down = old @pedal == :down and waiting.count(:pedal(:up), old @now()) == 0

  proved require @turns.is_all_from(@now() + 1)
  claim if stays_down {
    @pedal == :down and @allocator.voices == (old @allocator).voices
  }

  claim @now() == old @now() and @changes.is_all_from(@now() + 1)
  claim @changes.is_rest_of(waiting, @now() + 1)
  claim has_made_changes_of(waiting, @now() + 1)
  claim before Player.change(_, change, at) { (old @changes).count(change, at) > 0 }

  now = @now()
  loop {
    invariant every change: Change, at: Int {
      @changes.count(change, at) == waiting.count(change, at)
        or (at == now and @changes.count(change, at) < waiting.count(change, at))
    }

    invariant every change: Change {
      if @changes.count(change, now) < waiting.count(change, now) {
        Player.change(change: change, at: now) called
      }
    }

    decreases @changes.size()

    change = @changes.take_due(now) else break
    @change(change, now)
  }
}

fn Player.change(edit self, change: Change, at: Time) {
  proved require at == @now(), @turns.is_all_from(at + 1)
  claim @now() == at

  // A fitting doesn't touch the allocator, and a choice doesn't touch the sound.
  claim match change {
    :fit(lane, parts) =>
      identical(@bank.parts[lane], parts) and identical(self, Player { ..old self, bank: @bank })
    :choose(in_use) =>
      @allocator.in_use == in_use and identical(self, Player { ..old self, allocator: @allocator })
    :pedal(:down) => identical(self, Player { ..old self, pedal: :down })
    :pedal(:up) => @pedal == :up and @has_let_go_of(old self, voice_count)
  }

  // Unless the pedal comes up, no note is lost or cut short, and none will get a different tail.
  claim if change is not :pedal(:up) {
    @allocator.voices == (old @allocator).voices
      and @bank.has_tails_of(old @bank)
      and @bank.has_envelopes_of(old @bank)
  }

  match change {
    :fit(lane, parts) => @bank.fit(lane, parts)
    :choose(in_use) => @allocator.choose(in_use)
    :pedal(:down) => @pedal = :down
    :pedal(:up) => @lift_pedal()
  }
}

fn Player.lift_pedal(edit self) {
  claim @pedal == :up and @has_let_go_of(old self, voice_count)

  for lane in 0..voice_count {
    invariant @has_let_go_of(old self, lane)

    if @allocator.voices[lane] is :ringing(note) { @begin_tail(lane, note) }
  }

  @pedal = :up
}

fn Player.apply_due_notes(edit self, edit steals: List<Steal>) {
  spec waiting = old @agenda

  proved require @changes.is_all_from(@now() + 1)
  claim @now() == old @now() and @agenda.is_all_from(@now() + 1)
  claim @agenda.is_rest_of(waiting, @now() + 1)
  claim has_started_notes_of(waiting, @now() + 1)
  claim has_made_releases_of(waiting, @now() + 1)
  claim before Player.start(_, note, _) { (old @agenda).starts(note) > 0 }
  claim before Player.release(_, note, at) { (old @agenda).releases(note, at) }
  claim steals == old steals + thefts()
  claim if @pedal == :down { @has_only_tails_of(old self) }

  now = @now()
  loop {
    invariant @now() == now
    invariant if @pedal == :down { @has_only_tails_of(old self) }
    invariant steals == old steals + thefts()
    invariant every note: Note {
      @agenda.starts(note) == waiting.starts(note)
        or (note.start == now and @agenda.starts(note) < waiting.starts(note))
    }

    invariant every note: Note, at: Int {
      @agenda.releases(note, at) == waiting.releases(note, at)
        or (at == now and waiting.releases(note, at))
    }

    invariant every note: Note {
      if @agenda.starts(note) < waiting.starts(note) { Player.start(note: note) called }
    }

    invariant every note: Note {
      if waiting.releases(note, now) and not @agenda.releases(note, now) {
        Player.release(note: note, at: now) called
      }
    }

    decreases @agenda.work()

    event = @agenda.take_due(now) else break
    match event.action {
      :start | :play => @start(event.note(), edit steals)
      :release => @release(event.note(), now)
    }
  }
}

fn Player.start(edit self, note: Note, edit steals: List<Steal>) {
  proved require note.start == @now(), @copies(note) == 0, note.id <= @last_note_id
  proved require @changes.is_all_from(@now() + 1)
  claim @now() == old @now() and @allocator.holders(note) == 1
  claim Bank.start(note: note) called
  claim steals == old steals + thefts()

  // A voice that's out of use gets no note, and loses none.
  claim every voice in 0..voice_count {
    (old @allocator).in_use[voice]
      or (@allocator.voices[voice] == (old @allocator).voices[voice]
        and @bank.tail(voice) == (old @bank).tail(voice))
  }

  // Nobody is robbed while some voice in use has nothing left to play.
  claim if any voice in 0..voice_count {
    @allocator.in_use[voice] and (old @bank).is_silent(voice)
  } {
    steals == old steals
  }

  (lane, steal) = @allocator.start(note)
  if steal is some(theft) { steals.push(theft) } else { @bank.reset(lane) }
  @bank.start(lane, note)
}

// A note's key comes up. Afterward no voice holds the note, and it isn't waiting for one. Other
// notes stay held.
fn Player.release(edit self, note: Note, at: Time) {
  spec whole_tail = (old @bank).panel.stage_length(:release, at) - 1

  proved require at == @now(), @agenda.starts(note) == 0, @changes.is_all_from(at + 1)
  claim @now() == old @now() and @copies(note) == 0
  claim if @pedal == :down { @has_only_tails_of(old self) }

  // Releasing a note that's ringing, or that has gone, does nothing.
  claim if not (old @allocator).voices.has(:held(note)) { identical(self, old self) }
  claim every other: Note {
    other == note or @allocator.holders(other) == (old @allocator).holders(other)
  }

  // A note that stands at 0 leaves its voice silent, so `start` robs nobody until that's taken.
  // Any other gets its whole tail, or rings on if the pedal is down.
  claim every voice in 0..voice_count {
    if (old @allocator).voices[voice] == :held(note) {
      if (old @bank).is_at_zero(voice) {
        @bank.tail(voice) == 0
      } else if old @pedal == :up {
        @bank.tail(voice) == whole_tail
      } else {
        @allocator.voices[voice] == :ringing(note) and identical(@bank, old @bank)
      }
    }
  }

  lane = @allocator.holder(note) else return
  if @pedal == :down and not @bank.stands_at_zero(lane) {
    @allocator.let_ring(lane, note)
  } else {
    @begin_tail(lane, note)
  }
}

// A note that stands at 0 gets a tail of no samples.
fn Player.begin_tail(edit self, lane: Lane, note: Note) {
  proved require @allocator.voices[lane] == :held(note) or @allocator.voices[lane] == :ringing(note)

  @allocator.begin_tail(lane, note, silent_from: @now() + @bank.tail_length(lane))
  @bank.begin_tail(lane)
}

pub fn Player.is_finished(self) -> Bool {
  claim if result { @is_clear_for(last_sample) }
  claim result
    == (@agenda.next_at() is none
      and @turns.next_at() is none
      and @changes.next_at() is none
      and every lane in 0..voice_count { @bank.tail(lane) == 0 })

  @next_at() == no_time and @allocator.voices.all(voice => voice.sounding(@now()) is none)
}
