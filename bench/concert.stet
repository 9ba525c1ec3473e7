// Times the ten-minute performance in buffers of 256 samples: at 48 kHz with all of it scheduled
// beforehand, and at 192 kHz with each buffer's part scheduled just before it.
//
// With the argument `jumpy`, each knob leaps across its range at every turn.
import overdrive { Steal, Synth }
import ./performance { Performance }

const buffer_size = 256

fn time(sample_rate: Int, is_live: Bool, is_jumpy: Bool) {
  start = Clock.monotonic()
  length = performance.seconds * sample_rate
  var synth = Synth(sample_rate), score = Performance(sample_rate, is_jumpy)
  if not is_live { score.schedule(edit synth, length) }

  var left = [F32(0); buffer_size], right = [F32(0); buffer_size], steals = List<Steal>()
  var steal_count = 0, energy = 0.0
  for at in 0..length by buffer_size {
    if is_live { score.schedule(edit synth, at + buffer_size) }
    synth.render(edit left, edit right, edit steals)
    energy += F64(left[0] * left[0] + right[0] * right[0])
    steal_count += steals.size
    steals.clear()
  }

  elapsed = (Clock.monotonic() - start).float_seconds()
  each_sample = (elapsed * 1e9 / F64(length)).to_fixed(1)
  level = (energy / F64(2 * length / buffer_size)).sqrt().to_fixed(4)
  Console.print("{sample_rate / 1000} kHz: {steal_count} steals, level {level}")
  Log.line("  {elapsed.to_fixed(3)} s, or {each_sample} ns a sample")
}

fn main() {
  is_jumpy = Env.args().any(arg => arg == "jumpy")
  time(48_000, is_live: false, is_jumpy)
  time(192_000, is_live: true, is_jumpy)
}
