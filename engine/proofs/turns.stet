// Why a queue's bytes read back as they were written, and why the cached `soonest` is right.
part of turns

// The rhythm once it has seen this turn.
spec fn Rhythm.after(self, turn: Turn) -> Rhythm {
  Rhythm { start: turn.start, gap: max(turn.start - @start, 0), length: turn.length }
}

spec fn is_wide(value: F64) -> Bool { F64(F32(value)).bits() != value.bits() }

spec fn Rhythm.header(self, turn: Turn) -> u64 {
  (leb128.zigzag(@after(turn).gap - @gap) <<% 2)
    | (if turn.length != @length { new_length_flag } else { 0 })
    | (if is_wide(turn.value) { wide_value_flag } else { 0 })
}

// The bytes that stand for a turn.
spec fn Rhythm.encoding(self, turn: Turn) -> [u8] {
  leb128.encoding(Int(@header(turn))) + @length_bytes(turn) + value_bytes(turn.value)
}

spec fn Rhythm.length_bytes(self, turn: Turn) -> [u8] {
  if turn.length != @length { leb128.encoding(turn.length) } else { [] }
}

spec fn value_bytes(value: F64) -> [u8] {
  if is_wide(value) { value.bits().le_bytes() } else { F32(value).bits().le_bytes() }
}

proof fn header_reads_back(rhythm: Rhythm, turn: Turn) {
  spec header = rhythm.header(turn)

  claim leb128.from_zigzag(header >> 2) == rhythm.after(turn).gap - rhythm.gap
  claim (header & new_length_flag != 0) == (turn.length != rhythm.length)
  claim (header & wide_value_flag != 0) == is_wide(turn.value)
}

proof fn varint_reads_back(bytes: [u8], at: Int, n: u64) {
  require appears_at(bytes, leb128.encoding(Int(n)), at)
  claim leb128.end(bytes[at..], 0) == leb128.encoding(Int(n)).size
  claim leb128.first(bytes[at..]) == n
}

proof fn value_reads_back(bytes: [u8], at: Int, value: F64) {
  require appears_at(bytes, value_bytes(value), at)
  claim if is_wide(value) {
    bytes.le64(at) == value.bits() and value_bytes(value).size == 8
  } else {
    bytes.le32(at) == F32(value).bits() and value_bytes(value).size == 4
  }
}

// Whether the bytes hold just these turns, in order of time, and lead from one rhythm to the other.
spec fn is_packing(bytes: [u8], turns: [Turn], from: Rhythm, to: Rhythm) -> Bool {
  claim if result {
    from.start <= to.start and every turn in turns { from.start <= turn.start }
  }

  decreases turns.size

  turn = turns.first() else return bytes.size == 0 and from == to
  turn.start >= from.start
    and appears_at(bytes, from.encoding(turn), 0)
    and is_packing(bytes[from.encoding(turn).size..], turns[1..], from.after(turn), to)
}

proof fn packs_one_more(bytes: [u8], turns: [Turn], from: Rhythm, to: Rhythm, last: Turn) {
  require is_packing(bytes, turns, from, to), last.start >= to.start
  claim is_packing(bytes + to.encoding(last), turns + [last], from, to.after(last))
  decreases turns.size

  if turns.first() is some(turn) {
    size = from.encoding(turn).size
    packs_one_more(bytes[size..], turns[1..], from.after(turn), to, last)
  }
}

spec fn is_earliest(at: Int, queues: [Queue; knob_count], stragglers: [Straggler]) -> Bool {
  (every queue in queues { at <= queue.next_at() })
    and (every late in stragglers { at <= late.turn.start })
    and (any queue in queues { at == queue.next_at() }
      or any late in stragglers { at == late.turn.start })
}

proof fn soonest_is_first(turns: Turns) {
  claim turns.is_all_from(turns.soonest) by {
    prove every knob: Knob, turn: Turn {
      if turns.count(knob, turn) > 0 { turn.start >= turns.soonest }
    }
  }

  claim turns.soonest == no_time or not turns.is_all_from(turns.soonest + 1)

  if turns.soonest != no_time {
    if turns.queues.find_where(queue => queue.next_at() == turns.soonest) is some(i) {
      prove turns.count(Knob.all[i], turns.queues[i].turns()[0]) > 0
    } else {
      if turns.stragglers.items().first_where(late => late.turn.start == turns.soonest)
          is some(late) {
        prove turns.count(late.knob, late.turn) > 0
      }
    }
  }
}
