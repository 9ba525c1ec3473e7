import overdrive { Knob, Parts, Synth }
import ./instruments { perfect_synth }
import ./recording { expect_finished_after, record }

test "a note starts on its exact sample, whatever the buffer size" {
  start = each(0, 1, 63, 64, 65, 299)
  var synth = Synth(48_000)
  synth.play(60, 100, start, 1000)
  sound = record(edit synth, 300, each(1, 7, 64, 100, 300))
  expect sound.left.find_where(sample => sample != 0.0) == start
  expect sound.right.find_where(sample => sample != 0.0) == start
}

test "a knob turns on its exact sample" {
  var synth = Synth(48_000)
  synth.play(60, 100, 0, 1000)
  synth.turn(:volume, 0.0, 77)
  expect record(edit synth, 100).left.find(0.0) == 77
}

test "a turn that's waiting keeps the synthesizer from being finished" {
  var synth = Synth(48_000)
  synth.turn(:volume, 0.0, 50)
  expect_finished_after(synth, 51)
}

test "a knob turns before a note on the same sample, though it was scheduled after" {
  var synth = Synth(48_000)
  synth.play(60, 100, 5, 2)

  // Either the release is instant, or the note has decayed to 0 by then.
  if each(true, false) {
    synth.turn(:release, 0.0, 7)
  } else {
    for knob in [Knob.attack, :decay, :sustain] { synth.turn(knob, 0.0, 5) }
  }

  expect_finished_after(synth, 8)
}

test "a tail lasts as long as the release knob says, and then the synthesizer is finished" {
  var synth = Synth(48_000)
  expect synth.is_finished()
  synth.turn(:release, 0.001, 0)
  note = synth.note_on(60, 100, 0)
  _ = record(edit synth, 100)
  expect not synth.is_finished()

  // The release's 48th sample is its first at 0.
  synth.note_off(note, 110)
  expect_finished_after(synth, 10 + 47)
  expect not record(edit synth, 10 + 47).left.has(0.0)
  expect record(edit synth, 100).left.all(sample => sample == 0.0)
}

test "a note with no length doesn't hang" {
  var synth = Synth(48_000)
  synth.turn(:release, 0.0, 0)
  synth.play(60, 100, 5, 0)
  expect_finished_after(synth, 6)
}

test "an empty buffer leaves the next sample open" {
  var synth = Synth(48_000)
  var left = List<F32>()
  var right = List<F32>()
  var steals = List<overdrive.Steal>()
  synth.play(60, 100, 0, 10)
  synth.render(edit left, edit right, edit steals)
  synth.turn(:volume, 0.0, 0)
  expect record(edit synth, 1).left == [0.0]
}

test "a note at the end of time waits its turn" {
  var synth = Synth(48_000)
  synth.play(60, 100, 1 << 56, 1 << 56)
  expect record(edit synth, 100).left.all(sample => sample == 0.0) and not synth.is_finished()
}

test "what can't happen as asked is refused" {
  var synth = Synth(48_000)
  _ = record(edit synth, 10)
  note = synth.note_on(60, 100, 20)
  expect synth.play(60, 100, 9, 5) fails :already_rendered(9)
  expect synth.turn(:drive, 2.0, 9) fails :already_rendered(9)
  expect synth.note_off(note, 9) fails :already_rendered(9)
  expect synth.note_off(note, 19) fails :release_before_start(_)
  expect synth.turn(:drive, each(51.0, F64.nan()), 10) fails :out_of_range(:drive, _)
}

test "a refusal says what was wrong" {
  note = Synth(48_000).note_on(60, 100, 20)
  refusals: List<overdrive.Refusal> = [
    :already_rendered(9),
    :release_before_start(note),
    :out_of_range(:drive, 51.0),
    :bad_part(:capacitor_2, 0.49),
    :no_voices,
  ]

  expect refusals.map(refusal => "{refusal}") == [
    "sample 9 has already been rendered",
    "the note can't be released before sample 20",
    "drive goes from 0.1 to 50, not 51",
    "capacitor_2 goes from 0.5 to 2, not 0.49",
    "at least one voice has to be in use",
  ]
}

test "a waiting release delays the end, though its note has long been silent" {
  var synth = perfect_synth()
  note = synth.play(60, 100, 0, 480_000)
  synth.note_off(note, 1000)
  expect_finished_after(synth, 480_001)
  sound = record(edit synth, 480_001)
  for channel in [sound.left, sound.right] {
    expect channel.find_last_where(sample => sample != 0.0) == 20_198
  }
}

test "of a knob's turns on one sample the last wins, though a later one was scheduled between" {
  var synth = perfect_synth()
  synth.play(60, 100, 0, 1000)
  for (to, at) in [(1.0, 500), (0.3, 600), (0.5, 500), (0.0, 500)] { synth.turn(:volume, to, at) }
  for at, sample in record(edit synth, 1000).left { expect (sample == 0.0) == (500 <= at < 600) }
}

test "each note and each accepted turn uses up an id, and nothing else does" {
  var synth = perfect_synth()
  first = synth.note_on(60, 100, 0)
  synth.turn(:drive, 8.0, 0)
  synth.fit(0, copy synth.parts()[0], 0)
  synth.use_voices([0, 1], 0)
  synth.pedal(:down, 0)
  synth.note_off(first, 100)
  expect synth.turn(:drive, 51.0, 0) fails :out_of_range(:drive, _)
  second = synth.play(62, 100, 0, 100)
  third = synth.note_on(64, 100, 0)
  expect [first.id, second.id, third.id] == [1, 3, 4]
}

test "a late call is refused for its time first, but a late fitting for its first bad part" {
  var synth = perfect_synth(), said = List<Text>()
  _ = record(edit synth, 100)
  bad = Parts { ..synth.parts()[0], pulse_cents: 101.0, gain: 2.0 }
  synth.turn(:drive, 51.0, 99) catch refusal { said.push("{refusal}") }
  synth.use_voices([], 99) catch refusal { said.push("{refusal}") }
  synth.fit(0, bad, 99) catch refusal { said.push("{refusal}") }
  expect said == [
    "sample 99 has already been rendered",
    "sample 99 has already been rendered",
    "pulse_cents goes from -100 to 100, not 101",
  ]
}
