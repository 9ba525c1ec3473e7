// The player as it would be if it made one sample at a time. There are no buffers here.
part of player

// A player, and its caller's list of thefts.
pub data Session { player: Player, steals: List<Steal> }

// The session some samples later.
pub spec fn Session.after(self, samples: Int) -> Session {
  decreases samples

  if samples <= 0 { self } else { @after(samples - 1).caught_up().waited(1) }
}

// The left and right of the next sample.
pub spec fn Session.sound(self) -> (F32, F32) { @caught_up().player.bank.sound() }

// The session once whatever is due has happened.
spec fn Session.caught_up(self) -> Session {
  opaque

  claim if @player.is_clear_for(1) { identical(result, self) }

  if @player.is_clear_for(1) { self } else { @after_catch_up() else self }
}

// This is ordinary code with an optional result, since `catch_up` isn't proved to return.
fn Session.after_catch_up(self) -> Session? {
  var player = copy @player, steals = copy @steals
  player.catch_up(edit steals)
  Session { player, steals }
}

// Whether nothing is due on the next few samples.
spec fn Player.is_clear_for(self, samples: Int) -> Bool {
  @agenda.is_all_from(@now() + samples)
    and @turns.is_all_from(@now() + samples)
    and @changes.is_all_from(@now() + samples)
}

// The session after some samples on which nothing is due.
spec fn Session.waited(self, samples: Size) -> Session {
  if not @player.is_clear_for(samples) or @player.now() + samples > last_sample { return self }
  proof bank.tails_run_out(@player.bank, samples)
  proof bank.stays_tame(@player.bank, samples)
  Session { player: Player { ..@player, bank: @player.bank.after(samples) }, steals: @steals }
}

proof fn plays_on(first: Session, done: Size, samples: Size) {
  spec start = first.after(done).caught_up()

  require samples >= 1,
    start.player.is_clear_for(samples),
    start.player.now() + samples <= last_sample

  claim identical(first.after(done + samples), start.waited(samples))
  claim every at in done..done + samples {
    identical(first.after(at).sound(), start.player.bank.after(at - done).sound())
  }

  decreases samples

  if samples > 1 { plays_on(first, done, samples - 1) }
}

pub proof fn sessions_add_up(first: Session, a: Size, b: Size) {
  claim identical(first.after(a).after(b), first.after(a + b))
  decreases b

  if b > 0 { sessions_add_up(first, a, b - 1) }
}

pub proof fn finished_is_silent(first: Session, samples: Size) {
  require first.player.is_finished(), first.player.now() + samples <= last_sample
  claim every at in 0..samples { first.after(at).sound() == (0.0, 0.0) }

  if samples > 0 {
    plays_on(first, 0, samples)
    prove every at in 0..samples { first.player.bank.after(at).sound() == (0.0, 0.0) } by {
      bank.all_ended_is_silent(first.player.bank, at)
    }
  }
}
