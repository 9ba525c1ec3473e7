# overdrive
This Stet package lets you hear a sixteen-voice synthesizer before you solder it. You give it timed
notes, knob turns and pedalling, and it returns stereo samples and a log of the notes that had to give
up their voices. Each voice has two oscillators, two envelopes and a four-stage filter that distorts
when it's driven hard, and each is built from slightly different parts.

## Hear it
Run this in the package's folder, and then play overdrive.wav.
```sh
stet build demo/main.stet -o tmp/demo && tmp/demo
```

## Play your own piece
Add the package to your project with `stet add DIR synth/overdrive`, where DIR is this folder. That
takes a few minutes the first time. This program plays seventeen notes on the sixteen voices:
```stet
import synth/overdrive { Steal, Synth }

fn main() {
  var synth = Synth(48_000, seed: 7, tolerance: 0.02)

  // Times are in samples from the start, and can be given in any order.
  synth.turn(:drive, 8.0, at: 0)
  synth.turn(:cutoff, 3000.0, at: 12_000, over: 24_000)
  for index in 0..17 {
    synth.play(key: 40 + 2 * index, velocity: 60, at: 100 * index, length: 48_000)
  }

  var left = [F32(0); 256], right = [F32(0); 256], steals = List<Steal>()
  while not synth.is_finished() {
    synth.render(edit left, edit right, edit steals)  // Now play or save left and right.
  }

  for steal in steals { Console.print("key {steal.note.key} was cut off at {steal.by.start}") }
}
```
It prints `key 40 was cut off at 1600`. Each entry's `state` says whether its note was `:held`, `:ringing`
under the pedal or `:in_tail`, and `was_held` is true for the first. demo/main.stet shows how to save the
samples.

The seed picks the voices' parts, and the tolerance, from 0 to 0.2, says how far out they may be. The
sample rate can be from 32 to 384 kHz. High notes alias when they're driven hard, so render at 192 kHz to
hear what the circuit would do there.

If you don't know a note's length yet, call `note_on`, and later pass its note to `note_off`. You can
schedule between buffers, from `synth.now()` on. A time that has passed, or a value that a knob or a part
can't take, fails with a `Refusal`. **Some bad arguments panic instead:** a key, velocity, voice, time, sample
rate or tolerance that's out of range, or two buffers of different sizes. So pass outside input through
`Key.of(n)`, `Lane.of(n)` and the like.

`is_finished` is true once nothing is waiting, no note is held or ringing, and every tail has ended. That
has two traps:
- **A piece that ends with the pedal down never finishes** if a note is ringing, even one that has died
  away. The loop above would run for ever, so end with the pedal up.
- **A waiting release delays the end, even if it no longer matters.** If you play a note with a length of
  480,000 and let it go early with `note_off`, the piece still isn't finished for 480,001 samples.

| Knob | Range | At first | What it does |
|-|-|-|-|
| `pulse_mix` | 0 to 1 | 0.5 | Fades from the sawtooth to the pulse |
| `pulse_width` | 0.05 to 0.95 | 0.5 | 0.5 is a square wave |
| `detune` | ±100 cents | 7 | Tunes the pulse away from the sawtooth |
| `drive` | 0.1 to 50 | 1.5 | The gain into the filter, which starts to distort near 1 |
| `cutoff` | 20 to 20,000 Hz | 800 | The cutoff at middle C, before the sweep |
| `resonance` | 0 to 1.2 | 0.4 | The filter oscillates by itself from about 1 |
| `sweep` | ±8 octaves | 2 | How far the filter's envelope moves the cutoff |
| `tracking` | 0 to 1 | 0.5 | How far the cutoff follows the key |
| `attack`, `decay`, `release` | 0 to 20 s | 0.005, 0.5, 0.4 | The loudness envelope's times |
| `filter_attack`, `filter_decay`, `filter_release` | 0 to 20 s | 0.005, 0.6, 0.5 | The filter envelope's times |
| `sustain`, `filter_sustain` | 0 to 1 | 0.7, 0.3 | The envelopes' levels while a note is held |
| `spread` | 0 to 1 | 0.6 | Pans the voices apart |
| `volume` | 0 to 1 | 0.2 | Nothing limits the output, so turn this down if a loud chord passes ±1 |

## The pedal, and your own boards
Three more things can be scheduled. On one sample, the knobs turn first, then come these three, then older
notes are released, and then new ones start. The turns act in the order they were scheduled, and so do
these, so the later one wins.

**`synth.pedal(to, at)`** moves the sustain pedal `:down` or `:up`, and it starts up. A note that's released
while it's down rings on, and begins its tail when the pedal comes up. A tail that has begun isn't caught.
```stet
var synth = Synth(48_000)
for (at, chord) in [(0, [48, 55, 64]), (48_000, [53, 60, 69])] {
  synth.pedal(:up, at)  // The chord before begins to fade,
  synth.pedal(:down, at)  // and this one is caught.
  for index, key in chord { synth.play(key, velocity: 100, at: at + 6000 * index, length: 2400) }
}

synth.pedal(:up, at: 96_000)  // Now render as above.
```

**`synth.use_voices(voices, at)`** names the voices, from 0 to 15, that may take new notes. At first all may,
and each choice replaces the one before. A voice that's taken out plays its note to the end, and can't be
stolen. This finds the fewest voices that play a piece with no held or ringing note stolen. To spare the
tails too, test `steals.is_empty()`.
```stet
import synth/overdrive { Lane, Steal, Synth }

// `piece` has its notes scheduled, each has an end, and the pedal ends up. It doesn't choose voices
// itself. The answer is none if sixteen voices are too few.
fn fewest_voices(piece: Synth) -> Int? {
  var voices = List<Lane>()
  for voice in 0..16 {
    voices.push(voice)
    var synth = copy piece
    synth.use_voices(voices, at: 0)
    var left = [F32(0); 256], right = [F32(0); 256], steals = List<Steal>()
    while not synth.is_finished() { synth.render(edit left, edit right, edit steals) }
    if steals.all(steal => steal.state == :in_tail) { return voices.size }
  }

  none
}
```

**`synth.fit(voice, parts, at)`** gives one voice a whole set of parts, whatever the tolerance. They act at
once, on a sounding note too, and later notes keep them. `synth.parts()` lists each voice's parts as of the
last sample that was rendered.

| Part | Range | What it is |
|-|-|-|
| `saw_cents`, `pulse_cents` | ±100 | How far each oscillator is out |
| `capacitors` | 0.5 to 2 | One for each of the filter's four stages. A larger one lowers its cutoff |
| `feedback` | 0 to 1.5 | Multiplies the resonance |
| `gain` | 0 to 1.5 | 0 is a dead board, whose notes still have tails and are logged |

This plays a note twice on one perfect board, and fits a bad capacitor in between:
```stet
var synth = Synth(48_000, tolerance: 0.0)
synth.use_voices([3], at: 0)
for at in [0, 48_000] { synth.play(key: 48, velocity: 100, at, length: 24_000) }

var parts = copy synth.parts()[3]
parts.capacitors[2] = 2.0
synth.fit(3, parts, at: 48_000)  // Now render as above.
```

## Pops and loudness
A filter that's open above about a seventh of the sample rate can hold far more charge than its output
shows, if it oscillates or a high note is driven hard. If the cutoff then drops at once, that charge comes
out as a pop. A turn can do that, and so can a filter envelope with a time of 0, a fitting of larger
capacitors, or a low note that steals a voice. Sixteen voices in unison at full volume have peaked at 64
with perfect parts and at 162 with the worst, and **those aren't limits.** There are three remedies:
- **Glide.** A jump that peaks at 86 peaks at only 14 if it takes 10 ms.
- **Render at 192 kHz,** where that jump has no pop. A filter that's swept just as wide for that rate still can.
- **Keep every cutoff under a seventh of the sample rate,** counting the sweep and the tracking. Then the
  output stays under 50 at full volume, whatever the notes, the parts and the other knobs do.

**Don't rely on the exact loudness of a filter that oscillates,** above all while it builds up. Where the
resonance times the voice's `feedback` is over 0.92, no loudness is promised. Whole notes have differed from
the plain version by 13%, and one was nearly twice as loud for a quarter of a second.

## Speed
These are the best times for a ten-minute performance of 12,000 notes and 240,000 turns, on one core of a
shared 2.1 GHz Intel Xeon (Emerald Rapids). It was up to 60% slower when it was busy. Speed is promised
only for native builds.

| | With AVX-512 | With AVX2 |
|-|-|-|
| 48 kHz, scheduled beforehand | 1.0 s, or 34 ns a sample | 1.9 s |
| 192 kHz, scheduled as it goes | 2.8 s, or 24 ns a sample | 6.6 s |

It needed about 3 MB of memory. High cutoffs, fast movement and extreme parts cost more, and
[bench/README.md](bench/README.md) says how much. Scheduling can allocate, but `render` does so only to grow
the list of steals.

## What's proved
These hold for any piece, parts, sample rate and buffers, on every call that returns. Most are about when
things happen and to which voice, and not about how they sound.

- **Timing.** Everything that's accepted is done on its exact sample, and nothing is lost or made up. On one
  sample, fittings, choices and moves come after the turns and before the releases and starts, and older
  notes are released before new ones start.
- **Releases and turns.** A release lets go of its own note and no other. A turn moves only its own knob,
  which ends at its value, to within an F32's rounding or 1e-10.
- **Fittings and choices.** Neither changes which note a voice has, its envelopes or its tail. A fitting
  changes `parts()` for its own voice alone, and leaves the notes' ids as they were.
- **The pedal.** No tail begins while it's down, and no note rings while it's up. A note that it catches is
  untouched, and a second release does nothing. Lifting it begins the tails of just the ringing notes, with
  that sample's release time.
- **Choosing a voice.** No note starts on a voice that's out of use, and nothing is stolen while one in use
  is free. Otherwise the tail that would end soonest is stolen, the lowest voice's in a tie, or else the
  ringing note that started first, or else the held one that did. Loudness makes no difference.
- **Releases at 0.** A note that has decayed to a sustain of exactly 0 *stands at 0*. If the instrument takes
  a note to stand there when it's released or the pedal lets it go, it neither rings nor has a tail, and its
  voice is free at once. Any other note gets its whole tail, unless it's stolen. An envelope that has come to
  rest with no sustain is heard as exactly 0, provided that its numbers are of an ordinary size.
- **The log.** Your list gains an entry exactly when a note takes a voice that's held, ringing or in its
  tail, and the entry says which. The entries are in order, and nothing else in the list changes.
- **Silence.** A voice is free from the very sample on which its tail ends, and then adds exactly 0. Only a
  free voice starts afresh. Once `is_finished`, every sample is 0 until you schedule more.
- **Buffers.** Once a piece is scheduled, its samples and its log are the same, bit for bit, however it's cut
  into buffers.
- **Finite output.** No sample is infinite or NaN. This rests on checks that run as it plays, which hold the
  filters and the loudness to very wide limits.
- **Refusals.** Scheduling is refused exactly for a time that has passed, a release before its note, a knob's
  value or a part out of range, or a choice of no voices. A refusal changes nothing.
- **No hangs.** Each call of `render` ends. Working out the samples never allocates, but that proof leaves out
  acting on what's scheduled.
- **Panics.** No index is out of range. Besides bad arguments, three panics aren't ruled out, though no test
  reaches them: rendering more than 2^52 samples, an envelope's time outside its knob's range, and a pitch
  above half the sample rate.

## What's only tested
- **A lone voice stays within 0.001 of the plain version** on every sample, however often its notes and
  parts change. That version is in plain/, and uses F64, the real tanh and bisection. The match has limits:
  - The resonance times the voice's `feedback` has to be at most 0.92. That's a resonance of 0.9 with 2%
    parts, or 0.76 with 20% parts.
  - The filter mustn't be pumped, by capacitors, a resonance or a feedback that's switched back and forth
    about as fast as it rings. That's still accepted and played, and ordinary turns and glides don't do it.
  - Beyond those two limits, only each single step of the filter matches, to 0.0001.
  - Short crowded scores match too, but that isn't promised, since the voices' errors can add up.
- A note, a turn or a fitting is heard on its very sample, a knob glides evenly, and a tail is heard for as
  long as its knob says. The filter and the oscillators have their textbook spectra.
- Turns, fittings, choices and moves on one sample keep their order. Of a chord's held or ringing notes, the
  one that was scheduled first is stolen first. Scheduling as you go is the same as scheduling beforehand.
- Just the right notes are taken to stand at 0, so no sound is lost by that, and an envelope's numbers stay
  of an ordinary size. A note in its tail is logged exactly when some of its sound is lost, unless the tail,
  the volume or its voice's gain sounds as 0.
- The log of a whole piece agrees with two simple models, and is the same whatever parts are fitted.
- While there are voices enough and no note is released at 0, the pedal sounds the same, bit for bit, as
  lengthening each note by hand.
- The output is of a sensible size, and stays under 50 while every cutoff is under a seventh of the sample rate.
- A knob, a feedback or a gain within 1e-10 of 0 sounds as 0. No tiny knob or part takes more than twice as long
  as an ordinary one, so you can smooth a knob toward 0.
- The interpolated gain of a filter's stage is within 8 parts in 100,000 of the exact one, and the loudness is
  within 0.00008.
- A refusal names the part that's bad. The demo and the first program run as they're shown here, and
  `fewest_voices` answers with the most notes that are held or ringing at once.

`stet prove --thorough` checks the proofs, and `stet test --thorough --scripts` runs the tests.
[bench/README.md](bench/README.md) has the surveys behind these limits, and [NOTES.md](NOTES.md) has the finer rules.
