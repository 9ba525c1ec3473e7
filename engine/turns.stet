// The knob turns that are still to come.
//
// A recorded controller gives hundreds of thousands of them, and each knob's usually arrive in
// order of time. So each knob has a queue, where a turn takes five bytes or so. A turn that's
// earlier than its queue's last goes into a heap instead.
part proofs/turns

import leb128
import ./knobs { Knob, knob_count }
import ./units { Time, no_time }

pub data Turn { value: F64, start: Time, length: Time }

// What the writer and the reader of a queue each remember of the turn that they saw last.
type Rhythm { start: Time = 0, gap: Time = 0, length: Time = 0 }

// Each turn begins with a varint: its change of gap, shifted up to make room for these two flags.
// Then come its length, if that has changed, and its value, as an F32 if that loses nothing.
const new_length_flag: u64 = 1
const wide_value_flag: u64 = 2

fn Rhythm.write(edit self, turn: Turn, edit bytes: List<u8>) {
  require turn.start >= @start
  claim bytes == old bytes + (old self).encoding(turn)
  claim self == (old self).after(turn)

  gap = turn.start - @start
  needs_f64 = F64(F32(turn.value)).bits() != turn.value.bits()
  var header = leb128.zigzag(gap - @gap) << 2
  if turn.length != @length { header |= new_length_flag }
  if needs_f64 { header |= wide_value_flag }
  prove header == @header(turn)
  leb128.put(edit bytes, header)
  if turn.length != @length { leb128.put(edit bytes, u64(turn.length)) }
  if needs_f64 { bytes.put_le64(turn.value.bits()) } else { bytes.put_le32(F32(turn.value).bits()) }
  self = Rhythm { start: turn.start, gap, length: turn.length }
}

// Returns none only for bytes that `write` didn't write, which the claims rule out.
fn Rhythm.read(edit self, bytes: [u8], edit at: Int, written: ProofOnly<Turn>) -> Turn? {
  proved require written.start >= @start, appears_at(bytes, @encoding(written), at)
  claim result is some(turn) and identical(turn, written)
  claim at == old at + (old self).encoding(written).size
  claim self == (old self).after(written)

  spec before = self
  proof header_reads_back(self, written)
  header = try leb128.read(bytes, edit at)
  prove header == before.header(written)
  @gap = try Time.of(try leb128.from_zigzag(header >> 2).checked_add(@gap))
  @start = try Time.of(@start + @gap)
  if header & new_length_flag != 0 {
    proof varint_reads_back(bytes, at, u64(written.length))
    @length = try Time.of(try leb128.read(bytes, edit at))
  }

  proof value_reads_back(bytes, at, written.value)
  has_f64 = header & wide_value_flag != 0
  value = if has_f64 {
    F64.from_bits(try bytes.le64(at))
  } else {
    F64(F32.from_bits(try bytes.le32(at)))
  }

  at += if has_f64 { 8 } else { 4 }
  Turn { value, start: @start, length: @length }
}

// One knob's turns, in order of time. The first is kept unpacked, and the rest are in
// `bytes[at..]`. `rest` is what those bytes stand for, and takes no memory.
type Queue {
  first: Turn? = none,
  rest: ProofOnly<List<Turn>> = proof_only([]),
  bytes: List<u8> = [],
  at: Size = 0,
  writer: Rhythm = Rhythm {},
  reader: Rhythm = Rhythm {},
} where at <= bytes.size
  claim is_packing(@bytes[@at..], @rest, @reader, @writer)
  claim if @first is some(first) { first.start == @reader.start } else { @rest.size == 0 }

spec fn Queue.turns(self) -> [Turn] {
  if @first is some(first) { [first] + @rest } else { [] }
}

fn Queue.next_at(self) -> Int {
  claim result == if @turns().size == 0 { no_time } else { @turns()[0].start }
  claim every turn in @turns() { result <= turn.start }

  @first?.start else no_time
}

// Returns false if the turn is earlier than the last one here.
fn Queue.push(edit self, turn: Turn) -> Bool {
  claim identical(@turns(), if result { (old self).turns() + [turn] } else { (old self).turns() })

  if @first is none {
    @first = turn
    @writer = Rhythm { start: turn.start, length: turn.length }
    @reader = @writer
    return true
  }

  if turn.start < @writer.start { return false }
  spec packed = @bytes[@at..]
  proof packs_one_more(packed, @rest, @reader, @writer, turn)

  // Reclaiming the space waits until now, so that rendering never has to.
  if @at > @bytes.size / 2 {
    done = replace(edit @at, 0)
    @bytes.remove_range(0, done)
  }

  @writer.write(turn, edit @bytes)
  @rest = proof_only(@rest + [turn])
  true
}

fn Queue.take_due(edit self, now: Time) -> Turn? {
  spec before = (old self).turns()

  claim (result is not none) == ((old self).next_at() <= now)
  claim identical(before, if result is some(due) { [due] + @turns() } else { @turns() })
  claim never panics

  due = try @first
  if due.start > now { return none }
  @first = none
  if @at < @bytes.size {
    var at: Int = @at
    @first =
      @reader.read(@bytes, edit at, proof_only(@rest[0])) else panic("a queue reads what it wrote")
    @at = at
    @rest = proof_only(@rest[1..])
  }

  due
}

// Later calls get larger ids, which keep the turns of one sample in order.
type Straggler { turn: Turn, knob: Knob, id: Int }

fn is_earlier(a: Straggler, b: Straggler) -> Bool { (a.turn.start, a.id) < (b.turn.start, b.id) }

pub type Turns {
  queues: [Queue; knob_count],
  stragglers: Heap<Straggler>,
  soonest: Int = no_time,
  last_id: Int = 0,
}
  claim is_heap(@stragglers.items(), is_earlier)
  claim is_earliest(@soonest, @queues, @stragglers.items())

// How many times this very turn is waiting.
pub spec fn Turns.count(self, knob: Knob, turn: Turn) -> Int {
  opaque

  claim result >= 0

  @queues[Int(knob)].turns().count_of(turn)
    + @stragglers.items().count(late => late.knob == knob and identical(late.turn, turn))
}

// Whether no waiting turn starts before this sample.
pub spec fn Turns.is_all_from(self, sample: Int) -> Bool {
  every knob: Knob, turn: Turn {
    if @count(knob, turn) > 0 { turn.start >= sample }
  }
}

// Whether this holds just what the other one does from this sample on.
pub spec fn Turns.is_rest_of(self, other: Turns, sample: Int) -> Bool {
  every knob: Knob, turn: Turn {
    @count(knob, turn) == if turn.start < sample { 0 } else { other.count(knob, turn) }
  }
}

pub fn Turns.new() -> Turns {
  claim every knob: Knob, turn: Turn { result.count(knob, turn) == 0 }

  Turns { queues: [Queue {}; knob_count], stragglers: Heap() }
}

// The sample of the next turn.
pub fn Turns.next_at(self) -> Int? {
  claim if result is some(at) {
    @is_all_from(at) and not @is_all_from(at + 1)
  } else {
    every knob: Knob, turn: Turn { @count(knob, turn) == 0 }
  }

  proof soonest_is_first(self)
  if @soonest == no_time { none } else { @soonest }
}

pub fn Turns.add(edit self, knob: Knob, turn: Turn) {
  claim every k: Knob, t: Turn {
    @count(k, t) == (old self).count(k, t) + Int(k == knob and identical(t, turn))
  }

  if not @queues[Int(knob)].push(turn) {
    @last_id += 1
    @stragglers.push(Straggler { turn, knob, id: @last_id }, is_earlier)
  }

  @soonest = min(@soonest, turn.start)
}

// Removes the next turn, if it's on this sample. Each knob's come in the order they were added.
pub fn Turns.take_due(edit self, now: Time) -> (Knob, Turn)? {
  claim (result is not none) == ((old self).next_at() == now)
  claim if result is some((knob, turn)) {
    turn.start == now and @size() < (old self).size() and every k: Knob, t: Turn {
      @count(k, t) == (old self).count(k, t) - Int(k == knob and identical(t, turn))
    }
  } else {
    identical(self, old self) and (not @is_all_from(now) or @is_all_from(now + 1))
  }

  claim never panics

  proof soonest_is_first(self)
  if @soonest != now { return none }

  // The queues come first. Once a turn has straggled, its knob's queue ends after it, so no turn
  // that's added later can join that queue on the same sample.
  due = if @queues.find_where(queue => queue.next_at() == now) is some(index) {
    knob = Knob.all[index]
    (knob, @queues[Int(knob)].take_due(now) else never)
  } else {
    late = @stragglers.pop(is_earlier) else never
    (late.knob, late.turn)
  }

  @soonest = earliest(@queues, @stragglers)
  due
}

pub spec fn Turns.size(self) -> Int { @queues.sum(queue => queue.turns().size) + @stragglers.size }

fn earliest(queues: [Queue; knob_count], stragglers: Heap<Straggler>) -> Int {
  proved require is_heap(stragglers.items(), is_earlier)
  claim is_earliest(result, queues, stragglers.items())

  var soonest = stragglers.peek()?.turn.start else no_time
  for queue in queues { soonest = min(soonest, queue.next_at()) }
  soonest
}
