# overdrive
A sixteen-voice synthesizer, as a Stet package, for hearing an instrument before you solder it. Give
it timed notes and knob turns, and it returns stereo samples and a log of stolen voices.

Each voice has a sawtooth and a pulse oscillator, two envelopes, and a four-stage ladder filter whose
feedback passes through a tanh. The voices run side by side in SIMD lanes, and two to four Newton
steps solve each one's feedback on every sample. Their tuning, capacitors, feedback and gain all
differ slightly, as real parts do.

## Using it
Add this folder to your project with `stet add DIR synth/overdrive`.

```stet
import synth/overdrive { Steal, Synth }

fn main() {
  var synth = Synth(48_000, seed: 7, tolerance: 0.02)

  // Times are in samples from the start, and can be given in any order.
  synth.turn(:drive, 8.0, at: 0)
  synth.turn(:cutoff, 3000.0, at: 12_000, over: 24_000)
  for index in 0..17 {
    synth.play(key: 40 + 2 * index, velocity: 60, at: 100 * index, length: 48_000)
  }

  var left = [F32(0); 256], right = [F32(0); 256], steals = List<Steal>()
  while not synth.is_finished() {
    synth.render(edit left, edit right, edit steals)  // Now play or save left and right.
  }

  for steal in steals { Console.print("key {steal.note.key} was cut off at {steal.by.start}") }
}
```
This prints `key 40 was cut off at 1600`.

If you don't know a note's length yet, call `note_on`, and later pass the note that it returns to
`note_off`. You can schedule between buffers, from `synth.now()` on. A time that has passed, or a
value outside a knob's range, fails with a `Refusal`. `synth.parts()` lists each voice's parts.

To hear it, run `stet build demo/main.stet -o tmp/demo && tmp/demo`, and play overdrive.wav.

| Knob | Range | At first | What it does |
|-|-|-|-|
| `pulse_mix` | 0 to 1 | 0.5 | Fades from the sawtooth to the pulse |
| `pulse_width` | 0.05 to 0.95 | 0.5 | 0.5 is a square wave |
| `detune` | ±100 cents | 7 | Tunes the pulse away from the sawtooth |
| `drive` | 0.1 to 50 | 1.5 | The gain into the filter, which starts to distort near 1 |
| `cutoff` | 20 to 20,000 Hz | 800 | The cutoff at middle C, before the sweep |
| `resonance` | 0 to 1.2 | 0.4 | The filter oscillates by itself from about 1 |
| `sweep` | ±8 octaves | 2 | How far the filter's envelope moves the cutoff |
| `tracking` | 0 to 1 | 0.5 | How far the cutoff follows the key |
| `attack`, `decay`, `release` | 0 to 20 s | 0.005, 0.5, 0.4 | The loudness envelope's times |
| `filter_attack`, `filter_decay`, `filter_release` | 0 to 20 s | 0.005, 0.6, 0.5 | The filter envelope's times |
| `sustain`, `filter_sustain` | 0 to 1 | 0.7, 0.3 | The envelopes' levels while a note is held |
| `spread` | 0 to 1 | 0.6 | Pans the voices apart |
| `volume` | 0 to 1 | 0.2 | Nothing limits the output, so turn this down if a loud chord passes ±1 |

The sample rate can be from 32 to 384 kHz. Nothing is oversampled, so high notes alias when they're
driven hard. To hear what the circuit would do there, render at 192 kHz.

## Speed
`stet build bench/concert.stet -o tmp/concert && tmp/concert` times a ten-minute performance of
12,000 notes and 240,000 turns, in buffers of 256. These are the best times on one core of an EPYC,
which was up to 30% slower when it was busy.

| | With AVX-512 | With AVX2 | Peak memory |
|-|-|-|-|
| 48 kHz, scheduled beforehand | 0.48 s, or 17 ns a sample | 1.0 s | 2.4 MB |
| 192 kHz, scheduled as it goes | 1.23 s, or 11 ns a sample | 3.3 s | less |

bench/main.stet times other loads. What a sample costs depends on two things:
- **The highest cutoff that's sounding.** Above about a sixth of the sample rate, a resonant filter
  needs more Newton steps, and a sample takes 25 to 35 ns.
- **How fast the cutoffs and the envelopes move.** The filters' settings and the loudness are worked
  out exactly at a few points and interpolated between them, and faster movement needs more points.
  A cutoff that leaps across its range every millisecond takes 75 ns a sample, and one that jumps on
  every sample takes 255.

A waiting note takes 32 bytes. A waiting turn takes 5 to 9 if its knob's turns come steadily and in
order of time, and 40 if it's out of order. Scheduling can allocate, but `render` does so only to grow
the list of steals.

## What's proved
- A note that's accepted stays scheduled until its sample comes, and is then started in a voice, when
  exactly that many samples have been rendered, whatever the buffers' sizes. That the voice is heard
  on that very sample is only tested.
- A held note is stolen only if all sixteen voices are held, and then no held note is older. A tail
  is cut short only if no voice is silent, and then no other tail would have ended sooner. No note
  starts while an older note's release is still due on the same sample.
- Choosing a voice reports a theft exactly when a note was sounding there. That the report reaches
  your list, and that a tail really ends when the chooser expects, are only tested.
- Scheduling is refused only for a time that has passed, a release before its note, or a value out of
  range, and a refusal changes nothing.
- `render` always ends, and the code that makes the sound never allocates. No index is out of range.

## What's only tested
- The sound and the log are the same, bit for bit, however the buffers are cut.
- The log agrees with a simple model, on crowded random scores.
- Each turn comes out of its queue as it went in, on its sample and in the order it was scheduled.
- The output stays finite at every combination of the tone knobs' ends, and while knobs jump on
  every sample.
- A lone voice stays within 0.001 of the plain version in plain/, on every sample, for a resonance up
  to 0.9 and 2% parts. That version uses F64, the real tanh and bisection. At higher resonance the
  filter can be chaotic, so the tests compare its single steps and its loudness.
- Crowded scores, with their stolen voices, stay as close to the plain version as a lone voice must.
- On every sample, the interpolated gain of a filter's stage is within 8 parts in 100,000 of the exact
  one, and the loudness is within 0.00008.
- The filter and the oscillators have their textbook spectra.

The ranges of keys, velocities, times, the sample rate and the tolerance are checked at run time, as
is that both buffers have the same size. Breaking one is a panic, so pass outside input through
`Key.of(n)` and the like.
