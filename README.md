# overdrive
A sixteen-voice synthesizer, as a Stet package, for hearing an instrument before you solder it. Give
it timed notes, knob turns and pedalling, and it returns stereo samples and a log of stolen voices.

Each voice has a sawtooth and a pulse oscillator, two envelopes, and a four-stage ladder filter whose
feedback passes through a tanh. The voices run side by side in SIMD lanes, and two to four Newton
steps solve each one's feedback on every sample. Their tuning, capacitors, feedback and gain all
differ slightly, as real parts do.

## Using it
Add this folder to your project with `stet add DIR synth/overdrive`.

```stet
import synth/overdrive { Steal, Synth }

fn main() {
  var synth = Synth(48_000, seed: 7, tolerance: 0.02)

  // Times are in samples from the start, and can be given in any order.
  synth.turn(:drive, 8.0, at: 0)
  synth.turn(:cutoff, 3000.0, at: 12_000, over: 24_000)
  for index in 0..17 {
    synth.play(key: 40 + 2 * index, velocity: 60, at: 100 * index, length: 48_000)
  }

  var left = [F32(0); 256], right = [F32(0); 256], steals = List<Steal>()
  while not synth.is_finished() {
    synth.render(edit left, edit right, edit steals)  // Now play or save left and right.
  }

  for steal in steals { Console.print("key {steal.note.key} was cut off at {steal.by.start}") }
}
```
This prints `key 40 was cut off at 1600`. Each entry's `state` says whether its note was `:held`,
`:ringing` under the pedal or `:in_tail`, and its `was_held` is true for the first of those.

If you don't know a note's length yet, call `note_on`, and later pass the note that it returns to
`note_off`. You can schedule between buffers, from `synth.now()` on. A time that has passed, or a
value outside a knob's range, fails with a `Refusal`.

A note that's released after it has decayed to a sustain of exactly 0 has no tail. Its voice is free
at once, so it isn't logged as stolen, and `is_finished` doesn't wait for it.

To hear it, run `stet build demo/main.stet -o tmp/demo && tmp/demo`, and play overdrive.wav.

| Knob | Range | At first | What it does |
|-|-|-|-|
| `pulse_mix` | 0 to 1 | 0.5 | Fades from the sawtooth to the pulse |
| `pulse_width` | 0.05 to 0.95 | 0.5 | 0.5 is a square wave |
| `detune` | ±100 cents | 7 | Tunes the pulse away from the sawtooth |
| `drive` | 0.1 to 50 | 1.5 | The gain into the filter, which starts to distort near 1 |
| `cutoff` | 20 to 20,000 Hz | 800 | The cutoff at middle C, before the sweep |
| `resonance` | 0 to 1.2 | 0.4 | The filter oscillates by itself from about 1 |
| `sweep` | ±8 octaves | 2 | How far the filter's envelope moves the cutoff |
| `tracking` | 0 to 1 | 0.5 | How far the cutoff follows the key |
| `attack`, `decay`, `release` | 0 to 20 s | 0.005, 0.5, 0.4 | The loudness envelope's times |
| `filter_attack`, `filter_decay`, `filter_release` | 0 to 20 s | 0.005, 0.6, 0.5 | The filter envelope's times |
| `sustain`, `filter_sustain` | 0 to 1 | 0.7, 0.3 | The envelopes' levels while a note is held |
| `spread` | 0 to 1 | 0.6 | Pans the voices apart |
| `volume` | 0 to 1 | 0.2 | Nothing limits the output, so turn this down if a loud chord passes ±1 |

The sample rate can be from 32 to 384 kHz. Nothing is oversampled, so high notes alias when they're
driven hard. To hear what the circuit would do there, render at 192 kHz.

## The sustain pedal
**`synth.pedal(to, at)`** moves the pedal `:down` or `:up`, and is scheduled as a turn is. It starts up.
A note that's released while it's down rings on as if it were held, and begins its tail when the pedal
comes up. This rolls two chords of short notes, and changes the pedal between them:
```stet
var synth = Synth(48_000)
for (at, chord) in [(0, [48, 55, 64]), (48_000, [53, 60, 69])] {
  synth.pedal(:up, at)  // The chord before begins to fade,
  synth.pedal(:down, at)  // and this one is caught.
  for index, key in chord { synth.play(key, velocity: 100, at: at + 6000 * index, length: 2400) }
}

synth.pedal(:up, at: 96_000)  // Now render as above.
```
- Moves on one sample act in the order they were scheduled, after the turns and before the releases and
  starts. The pedal doesn't catch a tail that has begun, or a note that's released at 0.
- A ringing note keeps `is_finished` false, so end a piece with the pedal up.
- When voices run short, tails are stolen first, then the oldest ringing note, and held notes last. A
  ringing note is logged as `:ringing`, with `was_held` false, since its key is up.

## Your own boards
Two more things can be scheduled as turns are. On one sample they come after the turns and before the
releases and starts, and the one that was scheduled later wins.

**`synth.use_voices(voices, at)`** names the voices that may take new notes, from 0 to 15. At first all
sixteen may, and each choice replaces the one before. A voice that's taken out plays its note to the
end, and can't be stolen. A choice of no voices is refused.

This finds the fewest voices that play a piece with no held or ringing note stolen:
```stet
import synth/overdrive { Lane, Steal, Synth }

// `piece` has its notes scheduled, each has an end, and the pedal ends up. It doesn't choose voices
// itself. The answer is none if sixteen voices are too few.
fn fewest_voices(piece: Synth) -> Int? {
  var voices = List<Lane>()
  for voice in 0..16 {
    voices.push(voice)
    var synth = copy piece
    synth.use_voices(voices, at: 0)
    var left = [F32(0); 256], right = [F32(0); 256], steals = List<Steal>()
    while not synth.is_finished() { synth.render(edit left, edit right, edit steals) }
    if steals.all(steal => steal.state == :in_tail) { return voices.size }
  }

  none
}
```
Tails may still be cut short with that many. To rule that out too, test `steals.is_empty()`. The recipe
is only for a piece that doesn't call `use_voices` itself, since a later choice would replace the recipe's.

**`synth.fit(voice, parts, at)`** gives one voice a whole set of parts, whatever the tolerance. They act
at once, on a held note or a tail too, and later notes keep them. `synth.parts()` lists each voice's
parts as of the last sample that was rendered, so it doesn't show a fitting that's still waiting.

| Part | Range | What it is |
|-|-|-|
| `saw_cents`, `pulse_cents` | ±100 | How far each oscillator is out |
| `capacitors` | 0.5 to 2 | One for each of the filter's four stages. A larger one lowers its cutoff |
| `feedback` | 0 to 1.5 | Multiplies the resonance |
| `gain` | 0 to 1.5 | 0 is a dead board, which still takes notes |

To hear one bad capacitor, play the same note twice on one perfect board, and change it in between:
```stet
var synth = Synth(48_000, tolerance: 0.0)
synth.use_voices([3], at: 0)
for at in [0, 48_000] { synth.play(key: 48, velocity: 100, at, length: 24_000) }

var parts = copy synth.parts()[3]
parts.capacitors[2] = 2.0
synth.fit(3, parts, at: 48_000)  // Now render as above.
```

## When a jump can pop
A filter that's wide open, above about a seventh of the sample rate, can hold far more charge than its
output shows. It builds up if the filter oscillates, or if a high note is driven hard. If the cutoff then
drops at once, the charge comes out as a pop. A turn can do that, and so can a filter envelope with a time
of 0, a fitting of larger capacitors, or a low note that steals a voice. The plain version pops too.

These are the loudest peaks that have been measured, for sixteen voices in unison at full volume. **They
aren't limits,** and other sounds may be louder.

| | Perfect parts | Capacitors of 0.5 and a gain of 1.5 |
|-|-|-|
| Key 60, with a resonance of 1.2 and a feedback of 1.5, jumping from 20,000 Hz to 200 at 48 kHz | | 86, from 9.5 |
| A search for the worst single jump | 55 | 139 |
| A search with a jump every few samples | 64 | 162 |

To avoid a pop:
- **Glide.** Over 10 ms, the first of those peaks at 14.
- **Render at 192 kHz,** where it has no pop. A filter that the sweep or the tracking opens just as wide
  for that rate still can.
- **Keep every cutoff under a seventh of the sample rate,** counting the sweep and the tracking. Then the
  output stays under 50 at full volume, whatever the notes, the parts and the other knobs do.

## Speed
`stet build bench/concert.stet -o tmp/concert && tmp/concert` times a ten-minute performance of
12,000 notes and 240,000 turns, in buffers of 256. These are the best times on one core of an EPYC,
which was up to 30% slower when it was busy. The present code takes about 8% longer than the version
that was timed here. Speed is promised only for native builds.

| | With AVX-512 | With AVX2 | Peak memory |
|-|-|-|-|
| 48 kHz, scheduled beforehand | 0.48 s, or 17 ns a sample | 1.0 s | 2.4 MB |
| 192 kHz, scheduled as it goes | 1.23 s, or 11 ns a sample | 3.3 s | less |

bench/main.stet times other loads. What a sample costs depends on three things:
- **The highest cutoff that's sounding.** Above about a sixth of the sample rate, a resonant filter
  needs more Newton steps, and a sample takes 25 to 35 ns. A cutoff that moves up there also needs
  more of the points below.
- **How fast the cutoffs and the envelopes move.** The filters' settings and the loudness are worked
  out exactly at a few points and interpolated between them, and faster movement needs more points.
  A cutoff that leaps across its range every millisecond takes 75 ns a sample, and one that jumps on
  every sample takes 255.
- **Fitted parts.** A fitting costs about what a jump of the cutoff does, and capacitors that are more
  than 20% out double the points. At two extremes every sample is worked out exactly, which takes about
  16 times as long as usual. One is capacitors under 0.75, with the resonance times the feedback over
  1.5 and the cutoff near its upper stop. The other is capacitors near 2, with a cutoff that's moving
  just above 10 Hz at the highest rates.

A knob or a part that's very near 0 takes at most twice as long as an ordinary one, so you can smooth a knob
toward 0. Within 1e-10 of 0, it sounds as 0. bench/tiny_values.stet times such values.

A waiting note takes 32 bytes. A waiting turn takes 5 to 9 if its knob's turns come steadily and in
order of time, and 40 if it's out of order. A waiting fitting, choice or move of the pedal takes about
90. Scheduling can allocate, but `render` does so only to grow the list of steals.

## What's proved
These hold for any piece, parts, sample rate and buffers, on every call that returns.

Most of them are about when things happen, and which voice they happen to. **How they sound is only
tested:** that a note, a turn or a fitting is heard on its very sample, that a knob glides evenly, and that
a tail can be heard for as many seconds as its knob says.

- **Timing.** Each start, release, turn, fitting, choice of voices and move of the pedal that's accepted is
  made on its exact sample. None is lost or made up. On one sample, fittings, choices and moves come after
  the turns and before the releases and starts, and older notes are released before new ones start. That
  several turns, fittings, choices or moves on one sample keep their order is only tested.
- **Releases and turns.** A release lets go of its own note and no other. A turn moves only its own knob,
  which is at its value, to within an F32's rounding or 1e-10, once the turn is over.
- **Fittings and choices.** Neither changes which note a voice has, its envelopes or how much of its tail is
  left. A fitting changes `parts()` for its own voice alone, and leaves the notes' ids as they were. That a
  whole piece's log stays the same when parts are fitted is only tested.
- **The pedal.** No tail begins while it's down, and no note is ringing while it's up. A note that's released
  while it's down rings on with its sound untouched, and a second release does nothing. Lifting it begins
  the tail of each ringing note, with that sample's release time, and of no other note. A note that stands
  at 0 neither starts to ring nor gets a tail.
- **Buffers.** Once a piece is scheduled, its samples and its log are the same, bit for bit, however it's cut
  into buffers. That scheduling as you go gives the same as scheduling beforehand is only tested.
- **Finite output.** No sample is infinite or NaN. This rests on checks that run as it plays, which hold the
  filters and the loudness to very wide limits. That the output is of a sensible size is only tested.
- **Choosing a voice.** No note starts on a voice that's out of use. Among those in use, nothing is stolen
  while one is free. Otherwise the tail that would end soonest is stolen, or else the ringing note that
  started first, or else the held one that did. How faint a note is makes no difference. Of tails that end
  together, the lowest voice's goes first. Of a chord's notes, the one that was scheduled first does,
  whatever its voice, but that's only tested.
- **Releases at 0.** A note whose loudness stands at 0 when it's released, or when the pedal lets it go, has
  no tail, and its voice is free at once. Any other gets its whole tail, unless it's stolen. That just the
  right notes count as standing at 0, so that no sound is lost by this, is only tested.
- **The log.** Your list gains an entry exactly when a note takes a voice that's held, ringing or in its
  tail, and the entry says which of the three it was. The entries are in order, and nothing else in the
  list changes.
- **Silence.** A voice counts as free from the very sample on which its tail ends, and then adds exactly 0 to
  the sound. Only a free voice is started afresh. Once `is_finished`, every sample is 0 until you schedule more.
- **Refusals.** Scheduling is refused exactly for a time that has passed, a release before its note, a knob's
  value or a part out of range, or a choice of no voices. A refusal changes nothing.
- **No hangs.** Each call of `render` ends. Working out the samples never allocates, but that proof leaves out
  the part of `render` that acts on what's scheduled.
- **Panics.** No index is out of range. Three panics aren't ruled out, though no test reaches them: rendering
  more than 2^52 samples, an envelope's time outside its knob's range, and a pitch above half the sample rate.

**A bad argument can still panic.** A key, velocity, voice, time, sample rate or tolerance that's out of range
is a panic and not a refusal, and so are two buffers of different sizes. So pass outside input through
`Key.of(n)`, `Lane.of(n)` and the like.

## What's only tested
- A lone voice stays within 0.001 of the plain version in plain/, on every sample, as far as the next
  section says. That version uses F64, the real tanh and bisection. The tests fit parts from the whole
  of their ranges, as often as on every sample, and have notes take the voice from each other as often.
- Short crowded scores, with their stolen voices, stay that close too. It isn't promised, since the
  voices' errors can add up: sixteen in unison, with perfect parts and at full volume, strayed 0.0012.
- The log agrees with a simple model, on crowded random scores, plucked ones too, and while voices come
  and go and the pedal moves. A note in its tail is logged exactly when some of its sound is lost, unless
  the tail is so faint that it rounds to 0, or the volume or its voice's gain sounds as 0.
- While there are voices enough and no note is released at 0, the pedal sounds the same as lengthening
  each note by hand, bit for bit.
- The recipe for the fewest voices answers with the most notes that are held or ringing at once, on
  random pedalled pieces.
- Tiny knobs and parts take at most twice as long as ordinary ones. The worst of 1,000 random pieces took
  1.13 times as long, on an Intel Xeon.
- A refusal names the part that's bad.
- The output stays under 50 while every cutoff stays under a seventh of the sample rate. The tests play
  sixteen voices in unison, with any parts, while knobs jump, parts change and voices are stolen.
- On every sample, the interpolated gain of a filter's stage is within 8 parts in 100,000 of the exact
  one, and the loudness is within 0.00008.
- The filter and the oscillators have their textbook spectra.

## Where the match with the plain version ends
It depends on the resonance knob times the voice's own `feedback`, which `synth.parts()` gives. Past 1
the filter oscillates by itself, and then any slip in its phase stays or grows.

| Resonance × feedback | The knob, with 2% parts | With 20% parts | Notes that strayed past 0.001 | The worst |
|-|-|-|-|-|
| up to 0.92 | up to 0.9 | up to 0.76 | none of 1,500 | 0.00015 |
| 0.92 to 1 | up to 0.98 | up to 0.83 | none of 1,500 | 0.00015 |
| 1 to 1.1 | higher | higher | 70 of 1,000 | 0.22 |

The knob's figures are for a voice with the highest feedback that its parts allow. The notes were
random, and 60,000 samples long, and those in the first row were from 0.8 up. A search for the worst
patch found 0.0003 in the first row and 0.0004 in the second. To survey a range, run
`stet build bench/long_notes.stet -o tmp/long_notes && tmp/long_notes 1500 0.92 1`. Add `dark`
for longer notes with the filter nearly shut at 384 kHz, where the search found 0.0003 too.

Only the first row is promised, and the tests cover it with both grades of parts. Above it, just the
filter's single steps are promised, to 0.0001. The tests also follow one voice whose feedback is 19% high
across the edge: it's within 0.0001 at a resonance of 0.83, and strays 0.004 at 0.87.

**Above 0.92 the loudness can differ too,** above all while an oscillation builds up. Key 55, with a
resonance of 1.15, a drive of 0.5 and a cutoff of 100, is 5.3% louder than the plain version over its first
two seconds, and nearly twice as loud for a quarter of a second of them. From five seconds on they agree.
Of 2,000 random two-second notes with a low cutoff and a resonance over 1, 12 differed by more than 1%, and
the worst by 13%. The tests check a few patches to 1%, but that isn't promised of others.

Add `fitted` to the survey for parts from the whole of their ranges, which change as the note plays. Up
to 0.92, none of 2,800 such notes strayed, and the worst error was 0.00017. A search with gliding knobs
found 0.0005.

Add `repeated` to cut each note into many, which take the voice from each other. From 0.8 to 0.92, none
of 1,000 such runs strayed, half of them `fitted`, and the worst error was 0.00012.

**Capacitors that are swapped back and forth can end the match sooner.** If that's done about as fast as
the filter rings, it can pump the filter into oscillating, and the plain version then strays even from
itself. A search over rhythms of 2 to 60 samples found such patches at a resonance times feedback of 0.92,
one at 0.7, and none at 0.5 or below. Such fittings are accepted, and the match isn't promised for
them. The output stays finite, and the single steps still match.

The same goes for a resonance or a feedback that's switched back and forth that fast. Switching between
0.92 and 0 on every sample has strayed 0.002, and a search found 0.0046. Ordinary turns and glides keep
the match.
