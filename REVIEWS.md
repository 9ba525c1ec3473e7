# Reviews
The four bugs and the seven questions of the two reviews below have been mended or settled. NOTES.md and
README.md say what holds today.

## 2027-01-09, of c60be68
Two bugs, both against rule 6 of NOTES.md, the match with the plain version. None was found in the
timing, the pedal, the choice of voices or the log.

Both start from `Synth(48_000, tolerance: 0.0)`, with the knobs that are named turned on sample 0, the
volume at 1 and the rest at their first settings. One note of velocity 127 is held for 96,000 samples
from sample 0. Its left channel is compared with `Solo.render` in plain/voice.stet, for voice 0.

### Bug 1: a filter that oscillates can be louder than the plain version by far more than 1%
- **Input:** resonance 1.15, drive 0.5, cutoff 100 and key 55. Nothing moves.
- **Right:** an RMS within 1% of the plain version's 0.0577. Above 0.92, rule 6 has "the loudness to 1%".
- **Seen:** 0.0608, which is 5.3% more. From sample 36,000 to 48,000 it's 0.0408 against 0.0212, nearly
  twice as loud. Held for ten seconds, the whole note is still 1.5% over. Key 60 is 1.9% over.
- It's rare: 4 of 15,000 random still patches with a resonance of 1 to 1.2 were out by more than 1%.

### Bug 2: switching the feedback or the resonance quickly ends the match at 0.92
- **Input:** resonance 0.92, drive 0.5, cutoff 12,500, sweep 0, tracking 0 and key 48. Fit voice 0 on every
  sample with its own parts, but with a feedback of 1 on even samples and 0 on odd ones. Turning the
  resonance to 0.92 and 0 in that rhythm, with no fittings, does the same.
- **Right:** within 0.001 on every sample. Rule 6 promises that up to 0.92 "with any accepted parts,
  however often they change". Its one exception is for swapped capacitors, and these never change.
- **Seen:** past 0.001 from sample 64,136, and 0.0020 at worst. A search with other fixed parts found 0.0046.
- Few users would do this. The plain version strays 0.0015 from itself here if its feedback is changed by
  one part in a million, so the owner may prefer to widen the exception.

### For the owner to decide
These all follow the rules as they're written, at 48 kHz with the first settings unless it says otherwise.
1. **Is a ringing note held or released?** That's NOTES.md's open question, and it shows in two ways.
   README.md's `fewest_voices` answers 1 for README.md's own pedalled three-note chords. And with the pedal
   down, a bass note followed by sixteen taps of one key is cut off, and logged with `was_held` false.
2. **Notes that have died away keep their voices.** With a sustain of 0, a decay of 0.1 and the pedal down,
   twenty short notes a quarter of a second apart log four steals, though each victim had long been silent.
   On two voices, a held note that has died away is spared while a newer, audible ringing one is cut off.
3. **A recording that ends with the pedal down never finishes,** as the ticket asks. README.md's rendering
   loop and `fewest_voices` then run for ever, with no warning.
4. **A release that no longer matters still delays the end.** A note played with a length of 480,000 and
   let go by `note_off` on sample 1,000 is first finished after 480,001 samples, not 20,199.
5. **A resonance of 1e-40 is 23 times as slow** as 0.4 on an Intel Xeon, at 515 ns a sample. A caller's
   own smoothing toward 0 could give such a value. No other knob was like that.

### What was tried, and held
- A separate project that adds the package, with README.md's first example, its pedal example and the demo.
- 20,000 crowded scores full of ties, against a new model written from NOTES.md. They had the pedal, choices
  of voices, repeated releases, notes of no length, gliding envelope knobs and scheduling between buffers.
  All 628,422 steals agreed, and so did `is_finished` on each of the last 120 samples.
- 3,200 lone notes of up to 16 million samples, at any rate, with 20% parts and any knob gliding, half of
  them pedalled. The worst error was 0.00014. Searches for the worst patch up to 0.92 found 0.0005, until
  one was aimed at pumping, as in bug 2. These used a quicker copy of plain/, and the bugs' inputs the real one.
- NaN, infinity and the ends of every knob's range, and times and lengths of 2^56.
- A million each of notes, turns and moves, all on one sample, backward and shuffled: at most 6 s.

## 2027-01-09, of 8253ea6
A second review, of what the first left alone: how a voice sounds when it's stolen or its knobs jump, and the
builds. It found two more bugs, both at extreme settings. The first review's two are still open.

Both start from `Synth(48_000, tolerance: 0.0)`, with the volume at 1, the knobs that are named turned on
sample 0, and the rest at their first settings. Every note has a velocity of 127. The plain version is
`render` in plain/ensemble.stet.

### Bug 3: one jump of the cutoff makes a pop nine times as loud as the chord, and passes 64
- **Input:** cutoff 20,000, resonance 1.2 and sustain 1. On sample 0, fit all sixteen voices with 0 cents,
  capacitors of 0.5, a feedback of 1.5 and a gain of 1.5, and play key 60 sixteen times with a length of
  48,000. On sample 24,000, make the cutoff jump to 200.
- **Right:** under 64. README.md says that sixteen voices stay under that at the tone knobs' ends, and while
  knobs jump or parts change.
- **Seen:** the left channel peaks at 9.5 before the jump, and at 86.4 after it. One such voice goes from 0.64
  to 5.8, and one with perfect parts from 0.46 to 1.36. That one has no pop at a resonance of 0.9.
- The plain version gives 86.4 too, and `turn` warns that a jump can click. So the owner may prefer to correct
  README.md. A glide of 1 ms still peaks at 33.5, and one of 10 ms at 14.2.

### Bug 4: quick repeated notes on one voice drift from the plain version during a slow filter attack
- **Input:** `use_voices([0], at: 0)`, drive 5, cutoff 200, resonance 0.9, sweep 8 and filter attack 18. Play
  key 108 every 3,000 samples from 0, each with a length of 3,000, for 288,000 samples. That's 16 notes a second.
- **Right:** within 0.001 on every sample, by rule 6. README.md lets crowded scores off because the voices'
  errors add up, but only one voice sounds here.
- **Seen:** past 0.001 from sample 258,667, and 0.0014 at worst. One note held throughout strays only 0.000025.
  It's 0.0026 on voice 14 with a spread of 1, and 0.0039 on voice 0 with a note every 480 samples.
- Against a separate model, a search with fitted parts found 0.009 at 20 notes a second, and random notes a
  few samples apart strayed up to 0.05.

### For the owner to decide
6. **README.md's `fewest_voices` is wrong, with no warning, for a piece that chooses voices after sample 0.**
   For a four-note chord on sample 48,000 it answers 4. Add `use_voices([0, 1, 2, 3, 4, 5], at: 24_000)` to the
   piece, and it answers 1. Its comment doesn't rule such a piece out.
7. **Built as JavaScript, it's too slow to play live.** A second of one note at 48 kHz takes 2.2 s in Node, and
   0.16 s as WebAssembly. README.md gives only native times.

### What was tried, and held
These used an optimized build, called from C++, and a new F64 model of one voice. The bugs' inputs were then
run from Stet against plain/.
- Searches over 130,000 lone notes at a resonance up to 0.92, hard to one side, with still knobs, glides,
  streams of turns, and the cutoff or the drive switched every few samples. The worst error was 0.00044. A
  search for a still patch that pumps its own filter came close, but found none.
- 3,000 dense scores with every kind of event: the same bits in any buffers, and `render` never allocated.
- 200 scores without the pedal: the same bits and number of steals as before the pedal was added, and also
  under valgrind, which has no AVX-512, and as WebAssembly. The concert's best times are unchanged too.
- One phrase gave the same bits across samples 2^24, 2^31 and 2^32 as at the start. Memory stayed level
  over two hours of sound that was scheduled as it went.
- 23,000 random patches and chords, timed: none took over 75 ns a sample, where the median was 31.
- `stet release` passes.
