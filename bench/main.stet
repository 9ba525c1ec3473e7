// Times a minute of sound at 48 kHz under several loads, and the plain version beside them.
import overdrive { Knob, Steal, Synth }
import random
import ../plain/voice { Solo }

const sample_rate = 48_000
const length = 60 * sample_rate

fn full_chord() -> Synth {
  var synth = Synth(sample_rate)
  for voice in 0..16 { synth.play(36 + 3 * voice, 100, 0, length) }
  synth
}

fn all_knobs_gliding() -> Synth {
  var synth = full_chord()
  for knob in Knob.all { synth.turn(knob, knob.high, 0, length) }
  synth
}

// The smallest numbers that the filters ever hold, where denormal floats would show.
fn filters_closed() -> Synth {
  var synth = full_chord()
  for knob in [Knob.drive, :cutoff, :resonance, :sweep] { synth.turn(knob, knob.low, 0) }
  synth
}

// Scheduled in no order, and nearly every one steals a voice.
fn flood_of_notes() -> Synth {
  var synth = Synth(sample_rate), rng = random.new(1)
  for _ in 0..1_000_000 {
    synth.play(rng.below(128), 100, rng.below(length), rng.below(100))
  }

  synth
}

// The worst case for interpolation, since no span can outlast a turn.
fn cutoff_turned_every(gap: Size, over: Size) -> Synth {
  require gap > 0

  var synth = full_chord(), rng = random.new(1)
  for index in 0..length / gap {
    synth.turn(:cutoff, 100.0 * (200.0).pow(rng.float()), index * gap, over)
  }

  synth
}

fn time(name: Str, take synth: Synth, buffer_size: Size = 256) {
  var left = List.filled(buffer_size, F32(0)), right = copy left, steals = List<Steal>()
  var is_finite = true
  start = Clock.monotonic()
  while synth.now() < length {
    synth.render(edit left, edit right, edit steals)
    is_finite = is_finite and left[0].is_finite()
  }

  report(name, Clock.monotonic() - start, length)
  if not is_finite { panic("the output wasn't finite") }
}

// Each is a new instrument, one note and one sample.
fn time_tiny_pieces() {
  var left = [F32(0)], right = [F32(0)], steals = List<Steal>(), heard = 0
  start = Clock.monotonic()
  for seed in 0..100_000 {
    var synth = Synth(sample_rate, u64(seed))
    synth.play(60, 100, 0, 1)
    synth.render(edit left, edit right, edit steals)
    heard += Int(left[0] != 0.0)
  }

  report("one-sample pieces", Clock.monotonic() - start, heard)
}

fn time_plain_version() {
  solo = Solo { sample_rate, voice: 0, key: 48, velocity: 100, start: 0, end: length, turns: [] }
  start = Clock.monotonic()
  sound = solo.render(Synth(sample_rate).parts()[0], sample_rate)
  report("one plain voice", Clock.monotonic() - start, sound.size)
}

fn report(name: Str, elapsed: Duration, samples: Int) {
  seconds_each = elapsed.float_seconds() / F64(samples)
  nanoseconds = (seconds_each * 1e9).to_fixed(0).pad_start(6)
  speed = (1.0 / (seconds_each * F64(sample_rate))).to_fixed(0).pad_start(5)
  Console.print("{name.pad_end(22)}{nanoseconds} ns a sample {speed} × real time")
}

fn main() {
  time("sixteen held notes", full_chord())
  time("one-sample buffers", full_chord(), buffer_size: 1)
  time("all knobs gliding", all_knobs_gliding())
  time("filters closed", filters_closed())
  time("silence", Synth(sample_rate))
  time("a million notes", flood_of_notes())
  time("a jump every sample", cutoff_turned_every(1, over: 0))
  time("a leap every 1 ms", cutoff_turned_every(48, over: 48))
  time_tiny_pieces()
  time_plain_version()
}
