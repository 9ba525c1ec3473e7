# Notes

## Open questions
- The spec gives no tolerance for "a lone voice matches the plain version". It's taken as 0.001 on
  every sample at full volume, for any parts, while the resonance times the voice's feedback is at
  most 0.92. That covers a resonance of 0.9 with the default parts, but only 0.76 with the worst 20%
  ones. Past 1 the filter oscillates and can be chaotic, so that no two versions stay together. Above
  0.92 the rule is that each single step of the filter matches to 0.0001, given exact settings, and
  the loudness to 1%. Should the match be promised at 0.9 with 20% parts too? That would take a
  limit on a voice's feedback, which would change its sound.
- Should a note that has decayed to nothing give up its voice first? Today voices are chosen by time
  alone. With a sustain of 0, fifteen long notes that can't be heard keep their voices through their
  release, while a short one that can be heard is cut off, if its tail ends sooner. Cutting one of the
  fifteen is logged too, though nothing is lost. The alternative is to free a voice that's released
  at a level of 0, which would change the log of such pieces.
- The spec asks for "a few Newton steps on every sample". That's taken as two to four, as many as the
  loop gain needs to get within about 0.00003. The first starts from 0, where it has a closed form, so
  at a low cutoff only one step evaluates the tanh. `Solver` in engine/newton.stet has the thresholds.
- The tuning ticket says to keep every answer. That's taken as the same log, and the same sound to
  well within the tolerance, but not the same bits.

## Rules that must always hold
1. Every note starts on its exact sample, and so does every release and every turn. None is lost.
2. The sound and the log are the same whatever the buffer size.
3. A held note is never stolen while a released voice is available, and no note is stolen while a
   voice is unused or its tail has ended.
4. Every note that has to give up its voice is in the log, and no other note is.
5. Output stays finite at every knob setting.
6. A lone voice matches the plain version within tolerance.
7. The chooser of voices takes a tail to have ended on the very sample that its envelope reaches 0.

## Other rules
- A new note takes a voice that has never played, or else the one that has been silent longest. A
  held note counts as sounding even if its sustain is 0.
- Of held notes that started together, the one that was scheduled first is stolen first.
- Cutting a released note's tail short is logged too, with `was_held` false. With a release of 0
  there's no tail, and the voice is free on the sample of the release.
- A stolen voice carries on from its present level, phase and charges, so it needs no fade and the
  new note isn't delayed. A silent voice starts afresh.
- On one sample, knobs turn first, in the order they were scheduled. Then older notes are released,
  and then new ones start.
- A note with no length is released before it can rise. It still takes a voice, by theft if need be,
  for its release time.
- Attack and decay times are read when a note starts, and release times when it's released. The other
  knobs act on sounding notes at once.
- The cutoff glides evenly in octaves, the detuning evenly in hertz, and other knobs in their units.
- A swept cutoff stops at 10 Hz, and at 0.45 of the sample rate.
- The voices share their choice of Newton steps and of points to interpolate between. So a chord
  isn't the sum of its notes bit for bit, though each voice stays within the tolerance.
- A synthesizer renders at most 2^52 samples, which is 370 years at the highest rate.
- Resonance thins the bass, as it does in a real ladder. Nothing makes up for that.
- Each voice has a fixed place in the stereo field: even ones left, odd ones right, moving outward.
