// The changes to the boards that are still to come, in the order in which they will.
import ./allocator { Choice }
import ./parts { Parts }
import ./units { Lane, Time }

pub type Change = fit(Lane, Parts) | choose(Choice)

// Later calls get larger ids. They're counted apart from the notes' ids, which show in the log.
type Entry { change: Change, at: Time, id: Int }

fn is_earlier(a: Entry, b: Entry) -> Bool { (a.at, a.id) < (b.at, b.id) }

pub type Changes { heap: Heap<Entry>, last_id: Int = 0 }
  claim is_heap(@heap.items(), is_earlier)

pub fn Changes.new() -> Changes { Changes { heap: Heap() } }

pub fn Changes.add(edit self, change: Change, at: Time) {
  @last_id += 1
  @heap.push(Entry { change, at, id: @last_id }, is_earlier)
}

// The sample of the next change.
pub fn Changes.next_at(self) -> Int? { @heap.peek()?.at }

// Removes the next change, if it's on this sample. They come in the order they were added.
pub fn Changes.take_due(edit self, now: Time) -> Change? {
  if @next_at() != now { return none }
  @heap.pop(is_earlier)?.change
}
