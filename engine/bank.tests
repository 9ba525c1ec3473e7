import random
import ./measure { amplitude_at, rate }
import ./parts { pick_parts }

fn note_on_key(key: Int) -> Note { Note { id: 0, key, velocity: 127, start: 0 } }

fn Bank.listen(edit self, blocks: Size) -> (List<F32>, List<F32>) {
  var left = List.filled(blocks * 64, F32(0)), right = copy left, scratch = Scratch()
  for at in 0..left.size by 64 {
    @render(edit left[at..at + 64], edit right[at..at + 64], edit scratch)
  }

  (left, right)
}

test "voices that have no note are silent" {
  var bank = Bank(rate, pick_parts(1, 0.2))
  (left, right) = bank.listen(2)
  expect (left + right).all(sample => sample == 0.0)
}

test "key 69 sounds at 440 Hz" {
  var bank = Bank(rate, pick_parts(1, 0.0))
  bank.start(3, note_on_key(69))
  (left, _) = bank.listen(75)
  expect [220.0, 415.0, 466.0].all(other => {
    amplitude_at(left, 440.0) > 5.0 * amplitude_at(left, other)
  })
}

test "at full spread, the last two voices are hard left and hard right" {
  var bank = Bank(rate, pick_parts(1, 0.02))
  bank.set(:spread, 1.0)
  lane = each(14, 15)
  bank.start(lane, note_on_key(60))
  (left, right) = bank.listen(2)
  expect left.all(sample => sample == 0.0) == (lane == 15)
  expect right.all(sample => sample == 0.0) == (lane == 14)
}

test "two voices sound alike only if their parts are perfect" {
  tolerance = each(0.0, 0.02)
  sounds = [0, 9].map(lane => {
    var bank = Bank(rate, pick_parts(1, tolerance))
    bank.set(:spread, 0.0)
    bank.start(lane, note_on_key(60))
    bank.listen(4)
  })

  expect (sounds[0] == sounds[1]) == (tolerance == 0.0)
}

test "a voice that's reset has no memory of its last note" {
  var used = Bank(rate, pick_parts(1, 0.02)), fresh = copy used
  used.start(2, note_on_key(30))
  _ = used.listen(3)
  used.reset(2)
  used.start(2, Note { ..note_on_key(60), start: used.now })
  fresh.start(2, note_on_key(60))
  expect used.listen(3) == fresh.listen(3)
}

fn Bank.set(edit self, knob: Knob, value: F64, length: Time = 0) {
  @turn(knob, Turn { value, start: @now, length })
}

// So the limits that the proof of finite output rests on never change the sound.
test "exact settings are inside their limits, even with the worst parts" {
  var ladders = Ladders(each(32_000, 384_000))
  ladders.fit(0, [each(0.5, 0.8, 1.2, 2.0); 4], each(0.0, 1.2, 1.5))
  position = Position { gains: ladders.stage_gains([each(F32(-100), 100.0); 16]), resonance: 1.2 }
  expect position.gains.all(row => inner(safe_gains).nearest(row) == row)
  loop_gain = ladders.tuning([position; 3]).next_loop_gain
  expect safe_loop_gains.nearest(loop_gain) == loop_gain
  expect inner(safe_amplifiers).has(1.5)
}

test "a slow sweep is interpolated at either end of the range, and a leap isn't" {
  (from, to) = each((20.0, 40.0), (40.0, 20.0), (10_000.0, 20_000.0), (20_000.0, 10_000.0))
  var bank = Bank(each(48_000, 384_000), pick_parts(1, 0.2))
  for knob in [Knob.attack, :decay, :filter_attack, :filter_decay, :sweep] { bank.set(knob, 0.0) }
  bank.set(:resonance, 1.2)
  bank.set(:cutoff, from)
  bank.start(0, note_on_key(60))
  _ = bank.listen(1)
  bank.set(:cutoff, to, 10_000)
  bank.plan()
  expect bank.walk.samples_left > 100
  bank.set(:cutoff, 20.0)
  bank.set(:cutoff, 20_000.0, 2)
  bank.plan()
  expect bank.walk.samples_left == 1
}

fn is_denormal(x: F32) -> Bool { 0.0 < x.abs() < F32.smallest_normal() }

// Timing shows these only on some processors. This looks at what the voices multiply by, on any.
test "no tiny knob or part gives the voices a denormal setting, or comes out as one" (seed: u64) {
  var rng = random.new(seed), bank = Bank([48_000, 384_000][rng.below(2)], pick_parts(seed, 0.2))
  for lane, parts in copy bank.parts {
    feedback = (0.1).powi(rng.below(2) * rng.below(46))
    gain = (0.1).powi(rng.below(2) * rng.below(46))
    bank.fit(lane, Parts { ..parts, feedback, gain })
    if rng.chance(0.5) { bank.start(lane, note_on_key(rng.below(128))) }
  }

  var scratch = Scratch(), left = [F32(0); 16], right = [F32(0); 16]
  for _ in 0..20 {
    knob = Knob.all[rng.below(Knob.all.size)]
    bank.set(knob, max((0.1).powi(rng.below(46)), knob.low))
    if rng.chance(0.5) { bank.set(knob, max(0.0, knob.low), rng.below(100)) }
    bank.render(edit left, edit right, edit scratch)
    shape = scratch.waveform.shape(0)
    expect not is_denormal(shape.saw_gain) and not is_denormal(shape.pulse_gain)
    expect not Knob.all.any(each => is_denormal(bank.panel.control(each, bank.now)))
    expect not bank.walk.resume().any(row => row.any(is_denormal))
    expect not left.any(is_denormal) and not right.any(is_denormal)
  }
}
