// The notes' starts and releases that are still to happen, in the order in which they will.
import ./allocator { Note }
import ./units { Time }

// A release holds its sample.
pub type Event = start(Note) | release(Note, Int)

pub fn Event.at(self) -> Int {
  match self {
    :start(note) => note.start
    :release(_, at) => at
  }
}

// On one sample, older notes are released first, so that no held note is stolen while another is
// about to be let go. Then notes start. A note with no length is released straight after its own
// start.
fn Event.order(self) -> (Int, Int, Int, Int) {
  match self {
    :start(note) => (note.start, note.start, note.id, 0)
    :release(note, at) => (at, note.start, note.id, 1)
  }
}

fn is_earlier(a: Event, b: Event) -> Bool { a.order() < b.order() }

pub type Agenda { heap: Heap<Event> }
  claim is_heap(@heap.items(), is_earlier)

pub spec fn Agenda.events(self) -> [Event] { @heap.items() }

pub fn Agenda.new() -> Agenda {
  claim result.events().size == 0

  Agenda { heap: Heap() }
}

pub fn Agenda.add(edit self, event: Event) {
  claim is_permutation(@events(), (old self).events() + [event])

  @heap.push(event, is_earlier)
}

// The sample of the next event.
pub fn Agenda.next_at(self) -> Int? {
  claim (result is none) == (@events().size == 0)
  claim if result is some(at) {
    every event in @events() { at <= event.at() }
  }

  claim if result is some(at) {
    any event in @events() { at == event.at() }
  }

  @heap.peek()?.at()
}

// Removes the next event, if it's on this sample.
pub fn Agenda.take_due(edit self, now: Time) -> Event? {
  claim if result is some(due) {
    due.at() == now and is_permutation(@events() + [due], (old self).events())
  } else {
    identical(@events(), (old self).events()) and @next_at() != now
  }

  // A note doesn't start while an older note's release is still due on that sample.
  claim if result is some(:start(_)) {
    every event in @events() {
      not (event is :release(note, at) and note.start < at and at == now)
    }
  }

  if @next_at() != now { return none }
  @heap.pop(is_earlier)
}
