// The terms that the player's claims use, and the player as it would be if it made one sample at a
// time.
part of player

// How many times a note is waiting to start or is held.
spec fn Player.copies(self, note: Note) -> Int { @agenda.starts(note) + @allocator.holders(note) }

// Whether each start, release, turn and change whose sample is still to come is still waiting.
pub spec fn Player.has_kept_all_of(self, before: Player) -> Bool {
  (every note: Note {
    if note.start >= @now() { @agenda.starts(note) >= before.agenda.starts(note) }
  })
    and (every note: Note, at: Int {
      if at >= @now() and before.agenda.releases(note, at) { @agenda.releases(note, at) }
    })
    and (every knob: Knob, turn: Turn {
      if turn.start >= @now() { @turns.count(knob, turn) >= before.turns.count(knob, turn) }
    })
    and every change: Change, at: Int {
      if at >= @now() {
        @changes.count(change, at) >= before.changes.count(change, at)
      }
    }
}

// Whether the pedal is down, and isn't due to come up before this sample.
spec fn Player.is_pedalled_until(self, end: Int) -> Bool {
  @pedal == :down and every at: Int { at >= end or @changes.count(:pedal(:up), at) == 0 }
}

// Whether each tail that's playing had begun already.
spec fn Player.has_only_tails_of(self, before: Player) -> Bool {
  every lane in 0..voice_count {
    if @allocator.voices[lane] is :fading_until(_, silent_from) and silent_from > @now() {
      @allocator.voices[lane] == before.allocator.voices[lane]
    }
  }
}

// Whether each note that was ringing in the first few voices has its whole tail, or none if it
// stood at 0, and all the other voices are as they were.
spec fn Player.has_let_go_of(self, before: Player, voices: Int) -> Bool {
  whole_tail = before.bank.panel.stage_length(:release, before.now()) - 1
  every lane in 0..voice_count {
    if lane < voices and before.allocator.voices[lane] is :ringing(note) {
      tail = if before.bank.is_at_zero(lane) { 0 } else { whole_tail }
      @allocator.voices[lane] == :fading_until(note, before.now() + tail)
    } else {
      @allocator.voices[lane] == before.allocator.voices[lane]
    }
  }
}

// These five are about the calls that have been made so far.
spec fn has_started_notes_of(agenda: Agenda, end: Int) -> Bool {
  every note: Note {
    if agenda.starts(note) > 0 and note.start < end { Player.start(note: note) called }
  }
}

spec fn has_made_releases_of(agenda: Agenda, end: Int) -> Bool {
  every note: Note, at: Time {
    if agenda.releases(note, at) and at < end { Player.release(note: note, at: at) called }
  }
}

spec fn has_made_turns_of(turns: Turns, end: Int) -> Bool {
  every knob: Knob, turn: Turn {
    if turns.count(knob, turn) > 0 and turn.start < end { Bank.turn(knob: knob, turn: turn) called }
  }
}

spec fn has_made_changes_of(changes: Changes, end: Int) -> Bool {
  every change: Change, at: Time {
    if changes.count(change, at) > 0 and at < end { Player.change(change: change, at: at) called }
  }
}

spec fn thefts() -> [Steal] { Allocator.start.calls.filter_map(call => call.result?.1) }

// From here on there are no buffers. A session is a player, and its caller's list of thefts.
pub data Session { player: Player, steals: List<Steal> }

// The session some samples later.
pub spec fn Session.after(self, samples: Int) -> Session {
  decreases samples

  if samples <= 0 { self } else { @after(samples - 1).caught_up().waited(1) }
}

// The left and right of the next sample.
pub spec fn Session.sound(self) -> (F32, F32) { @caught_up().player.bank.sound() }

// The session once whatever is due has happened.
spec fn Session.caught_up(self) -> Session {
  opaque

  claim if @player.is_clear_for(1) { identical(result, self) }

  if @player.is_clear_for(1) { self } else { @after_catch_up() else self }
}

// This is ordinary code with an optional result, since `catch_up` isn't proved to return.
fn Session.after_catch_up(self) -> Session? {
  var player = copy @player, steals = copy @steals
  player.catch_up(edit steals)
  Session { player, steals }
}

// Whether nothing is due on the next few samples.
spec fn Player.is_clear_for(self, samples: Int) -> Bool {
  @agenda.is_all_from(@now() + samples)
    and @turns.is_all_from(@now() + samples)
    and @changes.is_all_from(@now() + samples)
}

// The session after some samples on which nothing is due.
spec fn Session.waited(self, samples: Size) -> Session {
  if not @player.is_clear_for(samples) or @player.now() + samples > last_sample { return self }
  proof bank.tails_run_out(@player.bank, samples)
  proof bank.stays_tame(@player.bank, samples)
  Session { player: Player { ..@player, bank: @player.bank.after(samples) }, steals: @steals }
}

proof fn plays_on(first: Session, done: Size, samples: Size) {
  spec start = first.after(done).caught_up()

  require samples >= 1,
    start.player.is_clear_for(samples),
    start.player.now() + samples <= last_sample

  claim identical(first.after(done + samples), start.waited(samples))
  claim every at in done..done + samples {
    identical(first.after(at).sound(), start.player.bank.after(at - done).sound())
  }

  decreases samples

  if samples > 1 { plays_on(first, done, samples - 1) }
}

pub proof fn sessions_add_up(first: Session, a: Size, b: Size) {
  claim identical(first.after(a).after(b), first.after(a + b))
  decreases b

  if b > 0 { sessions_add_up(first, a, b - 1) }
}

pub proof fn finished_is_silent(first: Session, samples: Size) {
  require first.player.is_finished(), first.player.now() + samples <= last_sample
  claim every at in 0..samples { first.after(at).sound() == (0.0, 0.0) }

  if samples > 0 {
    plays_on(first, 0, samples)
    prove every at in 0..samples { first.player.bank.after(at).sound() == (0.0, 0.0) } by {
      bank.all_ended_is_silent(first.player.bank, at)
    }
  }
}
