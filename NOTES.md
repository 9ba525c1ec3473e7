# Notes

## Open questions
**Should the match with the plain version be promised while capacitors pump the filter?** The ticket
asks for it however often the parts change, and there it can't be had. Swapping a voice's capacitors
back and forth about as fast as its filter rings can make it oscillate, though the resonance times
the feedback is under 0.92. Any rounding then grows: the plain version strays from itself by more
than 1 if its feedback is changed by a billionth. Such fittings are accepted and played, since the
ticket allows them, and rule 6 makes an exception for them. README.md has figures.

## Rules that must always hold
1. Every note starts on its exact sample, and so does every release, turn, fitting and choice of
   voices. None is lost.
2. The sound and the log are the same whatever the buffer size.
3. Among the voices in use, a held note is never stolen while a released voice is available, and no
   note is stolen while a voice has never played or its tail has ended.
4. Every note that has to give up its voice is in the log, and no other note is.
5. Output stays finite at every knob setting, with any accepted parts, however often they change.
6. A lone voice matches the plain version to 0.001 on every sample, at full volume and with any
   accepted parts, however often they change, while the resonance times the voice's feedback is at
   most 0.92. Above that, each single step of the filter matches to 0.0001, given exact settings, and
   the loudness to 1%. While capacitors pump the filter, as above, only the single steps match.
7. The chooser of voices takes a tail to have ended on the very sample that its envelope reaches 0.
8. No note is stolen while there's a voice in use whose note was released at 0, and a note that was
   released at 0 is never in the log.
9. Freeing a voice early never cuts off any sound.
10. A change for speed keeps the log, and the sound within the tolerance, but needn't keep the bits.
11. No note starts on a voice that's out of use, and no note is lost or cut short by its voice being
    taken out.
12. Fitting parts never changes the log, not even the ids of its notes.

## Other rules
- Of the voices in use, a new note takes one that has never played, or else the one that has been
  silent longest. Any tie goes to the lowest voice. A held note counts as sounding even if its
  sustain is 0.
- A voice that's out of use follows the knobs, keeps its place in the stereo field and can be fitted.
  Taking it out logs nothing. When it comes back it's judged by its own history, as if it had never left.
- Of held notes that started together, the one that was scheduled first is stolen first.
- Cutting a released note's tail short is logged too, with `was_held` false. With a release of 0
  there's no tail, and the voice is free on the sample of the release.
- A note that's released while its loudness stands at 0 has no tail either, whatever the release knob
  says. Its voice counts as silent from the sample of the release.
- The loudness stands at 0 if the note has been held for its whole attack and decay, and the sustain
  was exactly 0 on the last sample that it was held. The filter's envelope has no say, and nor does
  how faint the sound is: one sample of decay left, or a sustain of 1e-300, gives a whole tail.
- A stolen voice carries on from its present level, phase and charges, so it needs no fade and the
  new note isn't delayed. A silent voice starts afresh.
- On one sample, knobs turn first, in the order they were scheduled. Then come fittings and choices
  of voices, where the one scheduled later wins. Then older notes are released, and then new ones start.
- A fitting acts at once, on a held note or a tail too. Phases, charges and envelopes carry on.
- A voice with a gain of 0 takes notes, has tails and is logged like any other.
- A fitting with a bad part is refused for that part, even if its sample has passed too. If several
  parts are bad, the refusal names the first, in the order of the fields of `Parts`.
- A note with no length takes a voice, by theft if need be, and is released at the level where it
  found it. It has no tail if that voice was free or stood at 0, and otherwise fades over its release
  time. A note that started on that same sample hasn't risen, so its voice stands where it found it.
- Attack and decay times are read when a note starts, and release times when it's released. The other
  knobs act on sounding notes at once.
- The cutoff glides evenly in octaves, the detuning evenly in hertz, and other knobs in their units.
- A swept cutoff stops at 10 Hz, and at 0.45 of the sample rate. The capacitors apply after that.
- The feedback is solved by two to four Newton steps, as many as the loop gain needs to get within
  about 0.00003. The first starts from 0, where it has a closed form.
- Nothing limits a voice's feedback, so that a bad voice can be heard to oscillate.
- The voices share their choice of Newton steps and of points to interpolate between. So a chord
  isn't the sum of its notes bit for bit, though each voice stays within the tolerance.
- A synthesizer renders at most 2^52 samples, which is 370 years at the highest rate.
- Resonance thins the bass, as it does in a real ladder. Nothing makes up for that.
- Each voice has a fixed place in the stereo field: even ones left, odd ones right, moving outward.
