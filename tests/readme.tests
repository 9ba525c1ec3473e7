// The recipes in README.md.
import overdrive { Lane, Steal, Synth }
import random
import ../plain/ensemble { Move, tail_start }
import ./patches { random_moves }
import ./recording { expect_finished_after, expect_same_recording, record }

test "the first example's seventeenth note takes the voice of its first" {
  var synth = Synth(48_000, seed: 7, tolerance: 0.02)
  synth.turn(:drive, 8.0, at: 0)
  synth.turn(:cutoff, 3000.0, at: 12_000, over: 24_000)
  for index in 0..17 {
    synth.play(key: 40 + 2 * index, velocity: 60, at: 100 * index, length: 48_000)
  }

  expect_finished_after(synth, 68_799)
  [steal] = record(edit synth, 68_799).steals else panic("there's one entry")
  expect steal.note.key == 40 and steal.state == :held and steal.was_held
  expect steal.voice == 0 and steal.by.key == 72 and steal.by.start == 1600
}

// `piece` has its notes scheduled, each has an end, and the pedal ends up. It doesn't choose voices
// itself. The answer is none if sixteen voices are too few.
fn fewest_voices(piece: Synth) -> Int? {
  var voices = List<Lane>()
  for voice in 0..16 {
    voices.push(voice)
    var synth = copy piece
    synth.use_voices(voices, at: 0)
    var left = [F32(0); 256], right = [F32(0); 256], steals = List<Steal>()
    while not synth.is_finished() { synth.render(edit left, edit right, edit steals) }
    if steals.all(steal => steal.state == :in_tail) { return voices.size }
  }

  none
}

test "the fewest voices for a piece are as many as it holds at once" {
  (held_at_once, fewest) = each((1, some(1)), (6, some(6)), (16, some(16)), (17, none))
  var piece = Synth(48_000)
  piece.turn(:release, 0.005, 0)
  for index in 0..20 { piece.play(40 + index, 100, 10 * index, 10 * held_at_once) }
  expect fewest_voices(piece) == fewest
}

// This never looks at a log. A note needs a voice from its start until its tail begins.
test "the fewest voices for any piece are as many as are held or ringing at once" (seed: u64) {
  var rng = random.new(seed), piece = Synth(48_000)
  piece.turn(:release, 0.001 * F64(rng.below(3)), 0)
  moves = random_moves(edit rng, 10, 150) + [Move { to: :up, at: 150 }]
  for move in moves { piece.pedal(move.to, move.at) }
  needs = List.filled_by(rng.between(1, 30), _ => {
    (at, length) = (10 * rng.below(10), 10 * rng.between(1, 5))
    piece.play(rng.between(58, 62), 100, at, length)
    (at, tail_start(moves.sorted_by(move => move.at), at + length))
  })

  at_once = needs.map(((now, _)) => needs.count(((from, until)) => from <= now < until))
  expect fewest_voices(piece)
    == if at_once.all(count => count <= 16) { at_once.max() } else { none }
}

test "one bad capacitor changes the second note, and leaves the first alone" {
  var good = Synth(48_000, tolerance: 0.0)
  good.use_voices([3], at: 0)
  for at in [0, 1000] { good.play(key: 48, velocity: 100, at, length: 500) }
  var bad = copy good, parts = copy good.parts()[3]
  parts.capacitors[2] = 2.0
  bad.fit(3, parts, at: 1000)
  (a, b) = (record(edit good, 1500).left, record(edit bad, 1500).left)
  expect a[..1000] == b[..1000] and a[1000] != b[1000]
}

fn rolled_chords(is_pedalled: Bool) -> Synth {
  var synth = Synth(48_000, tolerance: 0.0)
  for (at, chord) in [(0, [48, 55, 64]), (48_000, [53, 60, 69])] {
    if is_pedalled {
      synth.pedal(:up, at)
      synth.pedal(:down, at)
    }

    for index, key in chord {
      synth.play(key, velocity: 100, at: at + 6000 * index, length: 2400)
    }
  }

  if is_pedalled { synth.pedal(:up, at: 96_000) }
  synth
}

test "the rolled chords need three voices with the pedal, and one without" {
  (is_pedalled, fewest) = each((true, 3), (false, 1))
  expect fewest_voices(rolled_chords(is_pedalled)) == fewest
}

// A bass note, and then taps of one key, all under the pedal.
fn bass_and_taps(taps: Int) -> Synth {
  var synth = Synth(48_000, tolerance: 0.0)
  synth.pedal(:down, 0)
  synth.pedal(:up, 120_000)
  synth.play(36, 100, 0, 2400)
  for tap in 1..=taps { synth.play(72, 100, 6000 * tap, 2400) }
  synth
}

test "a bass note that's cut off by taps under the pedal is logged as ringing, and not as held" {
  var synth = bass_and_taps(16)
  [steal] = record(edit synth, 140_000).steals else panic("there's one entry")
  expect steal.note.key == 36 and steal.voice == 0 and steal.by.start == 96_000
  expect steal.state == :ringing and not steal.was_held
}

test "sixteen voices are too few for seventeen ringing notes, and just enough for sixteen" {
  (taps, fewest) = each((16, none), (15, some(16)))
  expect fewest_voices(bass_and_taps(taps)) == fewest
}

test "each rolled chord rings until the pedal is changed" {
  synth = rolled_chords(is_pedalled: true)
  var by_hand = Synth(48_000, tolerance: 0.0)
  for index, key in [48, 55, 64, 53, 60, 69] {
    delay = 6000 * (index % 3)
    by_hand.play(key, 100, 48_000 * (index / 3) + delay, 48_000 - delay)
  }

  expect_same_recording(synth, by_hand, 120_000)
  expect_finished_after(synth, 115_199)
}
