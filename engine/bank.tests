import ./measure { amplitude_at, rate }
import ./parts { pick_parts }

fn note_on_key(key: Int) -> Note { Note { id: 0, key, velocity: 127, start: 0 } }

fn Bank.listen(edit self, blocks: Size) -> (List<F32>, List<F32>) {
  var left = List.filled(blocks * 64, F32(0)), right = copy left, scratch = Scratch()
  for at in 0..left.size by 64 {
    @render(edit left[at..at + 64], edit right[at..at + 64], edit scratch)
  }

  (left, right)
}

test "voices that have no note are silent" {
  var bank = Bank(rate, pick_parts(1, 0.2))
  (left, right) = bank.listen(2)
  expect (left + right).all(sample => sample == 0.0)
}

test "key 69 sounds at 440 Hz" {
  var bank = Bank(rate, pick_parts(1, 0.0))
  bank.start(3, note_on_key(69))
  (left, _) = bank.listen(75)
  expect [220.0, 415.0, 466.0].all(other => {
    amplitude_at(left, 440.0) > 5.0 * amplitude_at(left, other)
  })
}

test "at full spread, the last two voices are hard left and hard right" {
  var bank = Bank(rate, pick_parts(1, 0.02))
  bank.turn(:spread, Turn { value: 1.0, start: 0, length: 0 })
  lane = each(14, 15)
  bank.start(lane, note_on_key(60))
  (left, right) = bank.listen(2)
  expect left.all(sample => sample == 0.0) == (lane == 15)
  expect right.all(sample => sample == 0.0) == (lane == 14)
}

test "two voices sound alike only if their parts are perfect" {
  tolerance = each(0.0, 0.02)
  sounds = [0, 9].map(lane => {
    var bank = Bank(rate, pick_parts(1, tolerance))
    bank.turn(:spread, Turn { value: 0.0, start: 0, length: 0 })
    bank.start(lane, note_on_key(60))
    bank.listen(4)
  })

  expect (sounds[0] == sounds[1]) == (tolerance == 0.0)
}

test "a voice that's reset has no memory of its last note" {
  var used = Bank(rate, pick_parts(1, 0.02)), fresh = copy used
  used.start(2, note_on_key(30))
  _ = used.listen(3)
  used.reset(2)
  used.start(2, Note { ..note_on_key(60), start: used.now })
  fresh.start(2, note_on_key(60))
  expect used.listen(3) == fresh.listen(3)
}
