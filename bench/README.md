# What has been measured
The package's README.md has the promises. These are the measurements behind them, and they promise
nothing more. Build a program with `stet build bench/NAME.stet -o tmp/NAME`, and add `--no-avx512` to
time it with AVX2.

## Speed: concert.stet, main.stet and tiny_values.stet
concert.stet times the performance in README.md's table, in buffers of 256. main.stet times these loads,
which were measured on the same Xeon, with AVX-512.

| Load | Best time for a sample |
|-|-|
| Sixteen held notes, or silence | 21 ns |
| Every knob gliding | 51 ns |
| Buffers of one sample | 111 ns |
| A cutoff that leaps across its range every millisecond | 154 ns |
| A cutoff that jumps on every sample | 499 ns |
| A million notes in a minute | 606 ns |

What a sample costs depends on three things:
- **The highest cutoff that's sounding.** Each sample takes two to four Newton steps, and above about a
  sixth of the sample rate a resonant filter needs more of them.
- **How fast the cutoffs and the envelopes move.** The filters' settings and the loudness are worked
  out exactly at a few points and interpolated between them, and faster movement needs more points.
- **Fitted parts.** A fitting costs about what a jump of the cutoff does, and capacitors that are more
  than 20% out double the points. At two extremes every sample is worked out exactly, which has taken
  16 times as long as usual. One is capacitors under 0.75, with the resonance times the feedback over
  1.5 and the cutoff near its upper stop. The other is capacitors near 2, with a cutoff that's moving
  just above 10 Hz at the highest rates.

A waiting note takes 32 bytes. A waiting turn takes 5 to 9 if its knob's turns come steadily and in
order of time, and 40 if it's out of order. A waiting fitting, choice or move of the pedal takes about 90.

tiny_values.stet times knobs and parts that are very near 0. The worst of 1,000 random pieces took 1.13
times as long as with ordinary values.

## The match with the plain version: long_notes.stet
`tmp/long_notes 1500 0.92 1` plays 1,500 random notes of 60,000 samples, each with a resonance times
feedback in that range. Past 1 the filter oscillates by itself, and any slip in its phase stays or grows.

| Resonance × feedback | Notes that strayed past 0.001 | The worst | The worst that a search found |
|-|-|-|-|
| 0.8 to 0.92 | none of 1,500 | 0.00015 | 0.0003 |
| 0.92 to 1 | none of 1,500 | 0.00015 | 0.0004 |
| 1 to 1.1 | 70 of 1,000 | 0.22 | |
| up to 0.92, `dark` | | | 0.0003 |
| up to 0.92, `fitted` | none of 2,800 | 0.00017 | 0.0005, with gliding knobs |
| 0.8 to 0.92, `repeated`, and half `fitted` | none of 1,000 | 0.00012 | |

The top of long_notes.stet says what those words ask for. The searches were one-off programs, which
aren't kept. tests/lone_voice.tests has cases like most of these:
- A voice whose feedback is 19% high is within 0.0001 at a resonance of 0.83, and strays 0.004 at 0.87.
- Sixteen voices in unison, with perfect parts and at full volume, strayed 0.0012 together.
- Key 55, with a resonance of 1.15, a drive of 0.5 and a cutoff of 100, is 5.3% louder than the plain
  version over its first two seconds, and nearly twice as loud for a quarter of a second. From five
  seconds on they agree. Of 2,000 random two-second notes with a low cutoff and a resonance over 1, 12
  differed by more than 1%, and the worst by 13%.
- Capacitors that are swapped in a rhythm of 2 to 60 samples can pump the filter, until the plain version
  strays even from itself. A search found such patches at a resonance times feedback of 0.92, one at 0.7,
  and none at 0.5 or below. Switching the resonance or the feedback between 0.92 and 0 on every sample
  has strayed 0.002, and a search found 0.0046.

## Pops
These are the loudest peaks that have been seen, for sixteen voices in unison at full volume. The plain
version pops too. tests/pops.tests has the first of them.

| | Perfect parts | Capacitors of 0.5 and a gain of 1.5 |
|-|-|-|
| Key 60, with a resonance of 1.2 and a feedback of 1.5, jumping from 20,000 Hz to 200 at 48 kHz | | 86, from 9.5 |
| A search for the worst single jump | 55 | 139 |
| A search with a jump every few samples | 64 | 162 |
