// A note that's released while its loudness stands at 0 has no tail. Here the attack and the decay
// take 5,040 samples together, and a tail takes 47,999.
import overdrive { Knob, Synth }
import ./instruments { plucked }
import ./recording { expect_finished_after, record }

fn long_tailed() -> Synth { plucked(Synth(48_000), release: 1.0) }

test "a tail that can be heard plays to its end while a chord that died away gives up its voices" {
  var first = long_tailed(), second = long_tailed()
  for key in 40..55 { first.play(key, 100, 0, 10_000) }
  first.play(80, 100, 9000, 500)
  var both = copy first
  both.play(81, 100, 12_000, 500)
  second.play(81, 100, 12_000, 500)

  sound = record(edit both, 57_500)
  expect sound.steals.is_empty()

  // Key 81 takes voice 0 and starts afresh, so it just adds its own sound.
  (a, b) = (record(edit first, 57_500).right, record(edit second, 57_500).right)
  for at in 12_000..57_500 { expect sound.right[at].is_near(a[at] + b[at], 1e-4) }
}

fn plucked_chord(length: Int?) -> Synth {
  var synth = long_tailed()
  for key in 40..56 {
    if length is some(held) {
      synth.play(key, 100, 0, held)
    } else {
      _ = synth.note_on(key, 100, 0)
    }
  }

  synth
}

test "a note has no tail once its whole decay has played, and a whole tail one sample sooner" {
  (length, finished_after) = each((5040, 5041), (5039, 53_038))
  var synth = long_tailed()
  synth.play(60, 100, 0, length)

  // Neither a later decay nor the filter's envelope has any say.
  if each(false, true) { synth.turn(:decay, 5.0, 1) }
  if each(false, true) {
    for knob in [Knob.filter_attack, :filter_decay, :filter_sustain] { synth.turn(knob, 0.0, 0) }
  }

  expect_finished_after(synth, finished_after)
}

test "what counts is the sustain on the last sample that a note was held" {
  at = each(10_000, 9999)
  var synth = plucked_chord(10_000)
  synth.play(80, 100, 10_000, 500)
  synth.turn(:sustain, 0.5, at)
  expect record(edit synth, 11_000).thefts() == if at == 10_000 { [] } else { [(40, 0, 80, false)] }
}

test "a sustain that glides to 0 has to get there" {
  (length, finished_after) = each((8001, 8002), (8000, 55_999))
  var synth = long_tailed()
  synth.turn(:sustain, 0.7, 0)
  synth.turn(:sustain, 0.0, 6000, 2000)
  synth.play(60, 100, 0, length)
  expect_finished_after(synth, finished_after)
}

test "a sustain that's too faint to hear still gives a whole tail" {
  var synth = long_tailed()
  synth.turn(:sustain, each(1e-9, 1e-38, 1e-300, 1e-320), 0)
  synth.play(60, 100, 0, 6000)
  expect_finished_after(synth, 53_999)
}

test "a sustain that's smoothed toward 0 and never gets there still gives a whole tail" {
  var synth = long_tailed()
  synth.turn(:sustain, 0.7, 0)
  for at in 0..6000 by 4 { synth.turn(:sustain, 0.0, at, over: 8) }
  synth.play(60, 100, 0, 6000)
  expect_finished_after(synth, 53_999)
}

test "a held note counts as sounding at any level" {
  var synth = plucked_chord(none)
  synth.play(80, 100, 20_000, 500)
  expect record(edit synth, 21_000).thefts() == [(40, 0, 80, true)]
}

test "a note with no length that finds a free voice leaves it free" {
  var synth = plucked_chord(0)
  synth.play(80, 100, 100, 500)
  expect record(edit synth, 1000).thefts().is_empty()
}

// On sample 0, key 40 has been given the voice but has yet to rise.
test "a note with no length that steals a voice has a tail unless that stood at 0" {
  (at, has_tail) = each((1000, true), (20_000, false), (0, false))
  var synth = plucked_chord(none)
  synth.play(80, 100, at, 0)
  synth.play(81, 100, at + 1000, 500)
  log = record(edit synth, at + 2000).thefts()
  expect log == if has_tail { [(40, 0, 80, true), (80, 0, 81, false)] } else { [(40, 0, 80, true)] }
}
