import random

fn random_turn(earliest: Time, edit rng: random.Rng) -> Turn {
  delay = if rng.chance(0.1) { rng.below(1 << rng.below(55)) } else { rng.below(6) }
  value = rng.float()
  Turn {
    value: if rng.chance(0.5) { F64(F32(value)) } else { value },
    start: min(earliest + delay, 1 << 56),
    length: [0, 480, 480, 1 << 56][rng.below(4)],
  }
}

// The model is one list, in the order of adding.
test "each knob's turns come out on their samples, in the order they went in" (seed: u64) {
  var rng = random.new(seed), turns = Turns(), model = List<(Knob, Turn)>(), now: Time = 0
  var latest = [0; knob_count]
  in_order = rng.float()
  for step in 0..600 {
    if step < 300 and rng.chance(0.7) {
      knob = [Knob.pulse_mix, :cutoff, :volume][rng.below(3)]
      turn =
        random_turn(if rng.chance(in_order) { max(latest[Int(knob)], now) } else { now }, edit rng)
      latest[Int(knob)] = turn.start
      turns.add(knob, turn)
      model.push((knob, turn))
    } else {
      soonest = model.map(entry => entry.1.start).min()
      expect turns.next_at() == soonest
      now = min(soonest else now, if step < 300 { min(now + 3, 1 << 56) } else { 1 << 56 })
      var taken = List<(Knob, Turn)>()
      while turns.take_due(now) is some(entry) { taken.push(entry) }
      due = model.filter(entry => entry.1.start == now)
      expect taken.sorted_by(entry => Int(entry.0)) == due.sorted_by(entry => Int(entry.0))
      model.retain(entry => entry.1.start != now)
    }
  }

  expect model.is_empty() and turns.next_at() is none
}

test "turns at the two ends of time keep their places" {
  var queue = Queue {}
  turns = [0, 1 << 56, 1 << 56].map(start => Turn { value: -0.1, start, length: (1 << 56) - start })
  for turn in turns { expect queue.push(turn) }
  for turn in turns { expect queue.take_due(turn.start) == turn }
}

test "a steady stream takes five bytes a turn, and its space is used again" {
  var queue = Queue {}
  for index in 0..1000 {
    expect queue.push(Turn { value: 0.5, start: 480 * index, length: 480 })
    if index >= 100 {
      expect queue.take_due(480 * (index - 100))?.start == 480 * (index - 100)
    }

    expect queue.bytes.size <= 5 * min(index + 1, 203)
  }
}
