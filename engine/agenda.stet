// The notes' starts and releases that are still to happen, in the order in which they will.
import ./allocator { Note }
import ./units { Time, no_time }

// A `play` is a start that knows its release, and turns into that release once it has happened. So
// a note that's waiting takes one event and not two.
pub type Action = start | play | release

type KeyByte = u8 where it <= 127
type VelocityByte = u8 where 1 <= it <= 127

// This holds a note's fields and not the note, which packs them into 32 bytes. `end` is the sample
// of the release, and means nothing for a `start`.
pub type Event {
  pub readonly action: Action,
  key: KeyByte,
  velocity: VelocityByte,
  id: Int,
  start: Time,
  end: Int,
} where start <= end < no_time

pub fn Event.new(action: Action, note: Note, end: Int) -> Event {
  require note.start <= end < no_time

  Event {
    action,
    key: u8(note.key),
    velocity: u8(note.velocity),
    id: note.id,
    start: note.start,
    end,
  }
}

pub fn Event.note(self) -> Note {
  Note { id: @id, key: Int(@key), velocity: Int(@velocity), start: @start }
}

pub fn Event.is_release(self) -> Bool { @action is :release }

pub fn Event.at(self) -> Int {
  if @is_release() { @end } else { @start }
}

pub spec fn Event.starts(self, note: Note) -> Bool { @action is :start | :play and @note() == note }

pub spec fn Event.releases(self, note: Note, at: Int) -> Bool {
  @action is :play | :release and @note() == note and @end == at
}

// On one sample, older notes are released first, so that no held note is stolen while another is
// about to be let go. Then notes start. A note with no length is released straight after its own
// start.
fn Event.order(self) -> (Int, Int, Int, Int) { (@at(), @start, @id, Int(@is_release())) }

fn is_earlier(a: Event, b: Event) -> Bool { a.order() < b.order() }

pub type Agenda { heap: Heap<Event> }
  claim is_heap(@heap.items(), is_earlier)

pub spec fn Agenda.events(self) -> [Event] { @heap.items() }

// How many times this note is waiting to start.
pub spec fn Agenda.starts(self, note: Note) -> Int {
  opaque

  claim result >= 0

  @events().count(event => event.starts(note))
}

// Whether this note is to be released on this sample.
pub spec fn Agenda.releases(self, note: Note, at: Int) -> Bool {
  opaque

  any event in @events() { event.releases(note, at) }
}

// Whether nothing that's waiting belongs before this sample.
pub spec fn Agenda.is_all_from(self, sample: Int) -> Bool {
  claim if result {
    (every note: Note {
      if @starts(note) > 0 { note.start >= sample }
    })
      and every note: Note, at: Int {
        if @releases(note, at) { at >= sample }
      }
  }

  every event in @events() { event.at() >= sample }
}

// Whether this holds just what the other one does from this sample on.
pub spec fn Agenda.is_rest_of(self, other: Agenda, sample: Int) -> Bool {
  (every note: Note {
    @starts(note) == if note.start < sample { 0 } else { other.starts(note) }
  })
    and every note: Note, at: Int {
      @releases(note, at) == (other.releases(note, at) and at >= sample)
    }
}

pub fn Agenda.new() -> Agenda {
  claim result.events().size == 0
  claim every note: Note, at: Int { result.starts(note) == 0 and not result.releases(note, at) }

  Agenda { heap: Heap() }
}

pub fn Agenda.add(edit self, event: Event) {
  claim is_permutation(@events(), (old self).events() + [event])
  claim every note: Note {
    @starts(note) == (old self).starts(note) + Int(event.starts(note))
  }

  claim every note: Note, at: Int {
    @releases(note, at) == ((old self).releases(note, at) or event.releases(note, at))
  }

  @heap.push(event, is_earlier)
}

// The sample of the next event.
pub fn Agenda.next_at(self) -> Int? {
  claim (result is none) == (@events().size == 0)
  claim if result is some(at) { @is_all_from(at) and not @is_all_from(at + 1) }

  @heap.peek()?.at()
}

// How many starts and releases are left.
pub spec fn Agenda.work(self) -> Int {
  @events().size + @events().count(event => event.action is :play)
}

// Removes the next event, if it's on this sample. It never allocates.
pub fn Agenda.take_due(edit self, now: Time) -> Event? {
  spec before = (old self).events()

  claim if result is some(due) {
    due.at() == now and @work() < (old self).work()
  } else {
    identical(@events(), before) and @next_at() != now
  }

  claim if result is some(due) {
    if due.action is :play {
      is_permutation(@events() + [due], before + [Event { ..due, action: :release }])
    } else {
      is_permutation(@events() + [due], before)
    }
  }

  // Nothing else is lost or made up.
  claim every note: Note {
    (old self).starts(note) == @starts(note) + Int(result is some(due) and due.starts(note))
  }

  claim every note: Note, at: Int {
    (old self).releases(note, at)
      == (@releases(note, at)
        or (result is some(due) and due.is_release() and due.note() == note and at == now))
  }

  // A release never overtakes its own note's start, which would leave the note stuck.
  claim if result is some(due) and due.is_release() { @starts(due.note()) == 0 }

  // A note doesn't start while an older note's release is still due on that sample.
  claim if result is some(due) and not due.is_release() {
    every event in @events() {
      not (event.is_release() and event.start < now and event.end == now)
    }
  }

  due = try @heap.peek()
  if due.at() != now { return none }
  if due.action is :play {
    return @heap.replace_first(Event { ..due, action: :release }, is_earlier)
  }

  @heap.pop(is_earlier)
}
