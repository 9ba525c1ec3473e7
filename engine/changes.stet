// The changes to the boards and moves of the pedal that are still to come, in order.
import ./allocator { Choice }
import ./parts { Parts }
import ./units { Lane, Time }

pub type Pedal = up | down

pub type Change = fit(Lane, Parts) | choose(Choice) | pedal(Pedal)

// Later calls get larger ids, which keep the changes of one sample in order.
type Entry { change: Change, at: Time, id: Int }

fn is_earlier(a: Entry, b: Entry) -> Bool { (a.at, a.id) < (b.at, b.id) }

pub type Changes { heap: Heap<Entry>, last_id: Int = 0 }
  claim is_heap(@heap.items(), is_earlier)

// How many times this very change is waiting for this sample.
pub spec fn Changes.count(self, change: Change, at: Int) -> Int {
  opaque

  claim result >= 0

  @heap.items().count(entry => identical(entry.change, change) and entry.at == at)
}

pub spec fn Changes.size(self) -> Int { @heap.size }

// Whether nothing that's waiting belongs before this sample.
pub spec fn Changes.is_all_from(self, sample: Int) -> Bool {
  claim if result {
    every change: Change, at: Int {
      if @count(change, at) > 0 { at >= sample }
    }
  }

  every entry in @heap.items() { entry.at >= sample }
}

// Whether this holds just what the other one does from this sample on.
pub spec fn Changes.is_rest_of(self, other: Changes, sample: Int) -> Bool {
  every change: Change, at: Int {
    @count(change, at) == if at < sample { 0 } else { other.count(change, at) }
  }
}

pub fn Changes.new() -> Changes {
  claim result.size() == 0 and every change: Change, at: Int { result.count(change, at) == 0 }

  Changes { heap: Heap() }
}

pub fn Changes.add(edit self, change: Change, at: Time) {
  claim every c: Change, a: Int {
    @count(c, a) == (old self).count(c, a) + Int(identical(c, change) and a == at)
  }

  claim every sample: Int {
    @is_all_from(sample) == ((old self).is_all_from(sample) and at >= sample)
  }

  @last_id += 1
  @heap.push(Entry { change, at, id: @last_id }, is_earlier)
}

// The sample of the next change.
pub fn Changes.next_at(self) -> Int? {
  claim (result is none) == (@size() == 0)
  claim if result is some(at) { @is_all_from(at) and not @is_all_from(at + 1) }

  @heap.peek()?.at
}

// Removes the next change, if it's on this sample. They come in the order they were added.
pub fn Changes.take_due(edit self, now: Time) -> Change? {
  claim if result is some(change) {
    @size() < (old self).size() and @is_all_from(now) and every c: Change, a: Int {
      @count(c, a) == (old self).count(c, a) - Int(identical(c, change) and a == now)
    }
  } else {
    identical(self, old self) and @next_at() != now
  }

  if @next_at() != now { return none }
  @heap.pop(is_earlier)?.change
}
