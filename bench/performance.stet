// A ten-minute performance: a bass line, chords, two arpeggios, and four knobs that never rest.
//
// In each minute, forty seconds are crowded enough to steal voices and twenty are sparse. The score
// is made up as it's scheduled, so it takes no memory of its own.
import math { pi }
import overdrive { Knob, Refusal, Synth }
import random
import ../plain/ensemble { Cue, Played }
import ../plain/voice { Turn }

pub const seconds = 600

// A track's next entry, in ticks of 10 ms.
type Cursor { rng: random.Rng, tick: Int = 0 }

// Each is one line of the music.
type Role = bass | chords | low_arpeggio | high_arpeggio

// A hand on a knob. It eases from one place to another, each from 0 to 1, and then picks the next.
type Hand {
  knob: Knob,
  cursor: Cursor,
  from: F64 = 0.5,
  to: F64 = 0.5,
  start: Int = 0,
  end: Int = 0,
}

pub type Performance {
  sample_rate: Int,
  is_jumpy: Bool,  // Whether each turn goes anywhere in the range, as no hand could.
  roles: List<(Role, Cursor)>,
  hands: List<Hand>,
}

pub fn Performance.new(sample_rate: Int, is_jumpy: Bool = false) -> Performance {
  knobs = [Knob.cutoff, :resonance, :drive, :pulse_width]
  Performance {
    sample_rate,
    is_jumpy,
    roles: Role.all.map(role => (role, Cursor { rng: random.new(u64(Int(role))) })),
    hands: knobs.map(knob => Hand {
      knob,
      cursor: Cursor { rng: random.new(u64(10 + Int(knob))) },
    }),
  }
}

// Schedules whatever is left that starts before the sample `end`, one track after another.
pub fn Performance.schedule(edit self, edit synth: Synth, end: Int) fails Refusal {
  @read(end, cue => cue.schedule(edit synth))
}

pub fn Performance.read<E>(edit self, end: Int, accept: fn(Cue) fails E) fails E {
  if @roles[0].1.tick == 0 { accept(:turn(Turn { knob: :release, to: 1.0, at: 0 })) }
  tick_size = @sample_rate / 100
  for edit (role, cursor) in @roles {
    while cursor.tick * tick_size < end and cursor.tick < 100 * seconds {
      role.play(edit cursor, tick_size, accept)
    }
  }

  for index, edit hand in @hands {
    // A controller sends one knob after another.
    delay = index * tick_size / 4
    while hand.cursor.tick * tick_size + delay < end and hand.cursor.tick < 100 * seconds {
      at = hand.cursor.tick * tick_size + delay
      accept(:turn(Turn { knob: hand.knob, to: hand.next_value(@is_jumpy), at, over: tick_size }))
    }
  }
}

// A minor, F, C and G, for two seconds each.
const harmony = [[45, 48, 52, 55], [41, 45, 48, 52], [48, 52, 55, 59], [43, 47, 50, 53]]

// Plays one note or chord, and moves on to the next.
fn Role.play<E>(self, edit cursor: Cursor, tick_size: Int, accept: fn(Cue) fails E) fails E {
  is_crowded = cursor.tick % 6000 < 4000
  chord = harmony[cursor.tick / 200 % 4]

  // These are in ticks.
  (gap, shortest, longest) = match self {
    :bass => if is_crowded { (25, 10, 40) } else { (100, 40, 60) }
    :chords => if is_crowded { (100, 100, 400) } else { (400, 200, 300) }
    :low_arpeggio => if is_crowded { (10, 10, 30) } else { (50, 10, 20) }
    :high_arpeggio => if is_crowded { (10, 10, 20) } else { (2000, 10, 20) }
  }

  pick = cursor.rng.below(4)
  (keys, shift) = match self {
    :bass => (chord[..1], -12)
    :chords => (chord[..if is_crowded { 4 } else { 3 }], 12)
    :low_arpeggio => (chord[pick..pick + 1], 12)
    :high_arpeggio => (chord[pick..pick + 1], 24)
  }

  length = cursor.rng.between(shortest * tick_size, longest * tick_size)
  for key in keys {
    // A player is up to 10 ms late.
    at = cursor.tick * tick_size + cursor.rng.below(tick_size)
    accept(:note(Played { key: key + shift, velocity: cursor.rng.between(60, 127), at, length }))
  }

  cursor.tick += gap
}

fn Hand.next_value(edit self, is_jumpy: Bool) -> F64 {
  @cursor.tick += 1
  if @cursor.tick > @end {
    (@from, @to) = (@to, @cursor.rng.float())
    (@start, @end) = (@end, @end + if is_jumpy { 1 } else { @cursor.rng.between(20, 200) })
  }

  progress = F64(@cursor.tick - @start) / F64(@end - @start)
  place = @from + (@to - @from) * (1.0 - (pi * progress).cos()) / 2.0
  match @knob {
    :cutoff => 100.0 * (80.0).pow(place)
    :resonance => 0.3 + 0.8 * place
    :drive => 2.0 + 28.0 * place
    else => 0.1 + 0.8 * place
  }
}
