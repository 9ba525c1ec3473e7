import random
import ../tests/patches { random_rate, random_value }
import ./curves { Walk }
import ./ladder { Ladders }

// The first stage's gain, and the loudness.
fn Modulation.settings(self, ladders: Ladders, course: Course, time: F32) -> [Row; 2] {
  [ladders.stage_gains(@cutoff_at(course, time))[0], @loudness_at(course, time, [1.0; voice_count])]
}

// Anything from one sample to a second or so.
fn random_length(edit rng: random.Rng) -> Size { rng.below(2 << rng.below(16)) }

test "the interpolated gain and loudness stay close to the exact ones on every sample" (seed: u64) {
  var rng = random.new(seed)
  rate = random_rate(edit rng)
  ladders = Ladders(rate)
  var panel = Panel(rate), modulation = Modulation(ladders.lowest_cutoff), now: Time = 0
  for knob in Knob.all {
    is_time = knob.high == 20.0
    value = if is_time {
      F64(random_length(edit rng)) / F64(rate)
    } else {
      random_value(knob, edit rng)
    }

    panel.turn(knob, value, 0, 0)
    if rng.chance(0.3) {
      panel.turn(knob, random_value(knob, edit rng), 0, random_length(edit rng))
    }
  }

  note = Note { id: 0, key: rng.below(128), velocity: rng.between(1, 127), start: 0 }
  modulation.start(5, note, panel)
  release_after = rng.below(60)
  for index in 0..60 {
    if index == release_after { modulation.begin_tail(5, panel, now) }
    if now > 3000 { break }
    course = Course(panel, now)
    span = modulation.next_span(course, ladders.pace_factors)
    var walk = Walk<2>.new(), points = [[zeros; 2]; 3], values = [zeros; 2]
    for i, time in span.times() { points[i] = modulation.settings(ladders, course, time) }
    walk.begin(span, points)
    for time in 0..span.length {
      walk.arrive(edit values)
      exact = modulation.settings(ladders, Course(panel, now + time), 0.0)
      expect (values[0][5] / exact[0][5]).is_near(1.0, 8e-5) or not modulation.loudness.is_open(5)
      expect values[1][5].is_near(exact[1][5], 8e-5)
      walk.depart(edit values)
      modulation.advance(1, panel, now + time)
    }

    now += span.length
  }
}

test "a silent voice doesn't shorten the span, however fast its filter's envelope moves" {
  var panel = Panel(48_000), modulation = Modulation(-20.0)
  panel.turn(:release, 0.0, 0, 0)
  panel.turn(:filter_release, 0.001, 0, 0)
  modulation.start(0, Note { id: 0, key: 60, velocity: 127, start: 0 }, panel)
  modulation.advance(100, panel, 99)
  modulation.begin_tail(0, panel, 100)
  expect modulation.next_span(Course(panel, 100), [1.0; voice_count]).length < 48
  modulation.advance(1, panel, 100)
  expect modulation.next_span(Course(panel, 101), [1.0; voice_count]).length == longest_span
}
