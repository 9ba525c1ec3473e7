# Notes

## Open questions
None.

## Rules that must always hold
1. Every note starts on its exact sample, and so does every release, turn, fitting, choice of
   voices and move of the pedal. None is lost.
2. The sound and the log are the same whatever the buffer size.
3. Among the voices in use, a held note is never stolen while a released voice is available, even one
   that's ringing, and no note is stolen while a voice has never played or its tail has ended.
4. Every note that has to give up its voice is in the log, and no other note is. Each entry says
   rightly whether its note was held, ringing or in its tail.
5. Output stays finite at every knob setting, with any accepted parts, however often they change.
6. A voice that sounds alone matches the plain version to 0.001 on every sample, however many notes
   it plays, at full volume and with any accepted parts, however often they change, while the
   resonance times the voice's feedback is at most 0.92. Above that, only each single step of the filter
   matches, to 0.0001, given exact settings. So it is while the filter is pumped, by capacitors, a
   resonance or a feedback that's switched back and forth about as fast as it rings. Ordinary turns
   and glides keep the match.
7. The chooser of voices takes a tail to have ended on the very sample that its envelope reaches 0.
8. No note is stolen while there's a voice in use whose note was released at 0, and a note that was
   released at 0 is never in the log.
9. Freeing a voice early never cuts off any sound.
10. A change for speed keeps the log, and the sound within the tolerance, but needn't keep the bits.
11. No note starts on a voice that's out of use, and no note is lost or cut short by its voice being
    taken out.
12. Fitting parts never changes the log, not even the ids of its notes.
13. No tail begins while the pedal is down, and no note is left ringing once it's up.
14. In a native build, no tiny knob or part takes more than twice as long as an ordinary one.

## Other rules
- Of the voices in use, a new note takes one that has never played, or else the one that has been
  silent longest. Failing that it steals the tail that would end soonest, or else the ringing note that
  started first, or else the held one that did. Any tie goes to the lowest voice. A held or ringing
  note counts as sounding even if its sustain is 0.
- A voice that's out of use follows the knobs, keeps its place in the stereo field and can be fitted.
  Taking it out logs nothing. When it comes back it's judged by its own history, as if it had never left.
- Of held notes that started together, the one that was scheduled first is stolen first, and so it is
  of ringing ones.
- A ringing note counts as released when a voice is chosen. So a crowded pedalled piece can lose other
  notes than the same piece with its notes lengthened by hand, where they all count as held.
- With a release of 0 there's no tail, and the voice is free on the sample where one would have begun.
- The pedal starts up, and acts on every voice, in use or not. A note that's released while it's down
  rings on with its envelopes unchanged, and releasing it again does nothing. When the pedal comes up,
  each ringing note begins its tail, or has none if it stands at 0 by then.
- The pedal doesn't catch a tail that has begun, and moving it to where it already is does nothing.
- A waiting move or a ringing note keeps the instrument from being finished, even a note that has
  died away as it rang. A pedal that's merely down doesn't.
- A note that's released while its loudness stands at 0 has no tail either, whatever the release knob
  says and wherever the pedal is. Its voice counts as silent from the sample of the release.
- The loudness stands at 0 if the note has been held or ringing for its whole attack and decay, and
  the sustain was exactly 0 on the last sample of that. The filter's envelope has no say, and nor does
  how faint the sound is: one sample of decay left, or a sustain of 1e-300, gives a whole tail.
- A stolen voice carries on from its present level, phase and charges, so it needs no fade and the
  new note isn't delayed. A silent voice starts afresh.
- On one sample, knobs turn first, in the order they were scheduled. Then come fittings, choices of
  voices and moves of the pedal, also in the order they were scheduled. So the later one wins, and up
  and then down lets the ringing notes go. Then older notes are released, and then new ones start.
- A fitting acts at once, on a sounding note too. Phases, charges and envelopes carry on.
- Fittings and turns that pump the filter are accepted and played like any others.
- A voice with a gain of 0 takes notes, has tails and is logged like any other.
- A fitting with a bad part is refused for that part, even if its sample has passed too. If several
  parts are bad, the refusal names the first, in the order of the fields of `Parts`.
- A note with no length takes a voice, by theft if need be, and is released at the level where it
  found it. It has no tail if that voice was free or stood at 0, and otherwise fades over its release
  time, or rings if the pedal is down. A note that started on that same sample hasn't risen, so its
  voice stands where it found it.
- Attack and decay times are read when a note starts, and release times when its tail begins. The other
  knobs act on sounding notes at once.
- The cutoff glides evenly in octaves, the detuning evenly in hertz, and other knobs in their units.
- A swept cutoff stops at 10 Hz, and at 0.45 of the sample rate. The capacitors apply after that.
- The feedback is solved by two to four Newton steps, as many as the loop gain needs to get within
  about 0.00003. The first starts from 0, where it has a closed form.
- A knob, a feedback or a gain that's within 1e-10 of 0 sounds as 0, and so does a resonance times a
  feedback that's under 2.5e-8. Only the sound takes it so: `parts()` and the tails go by the value given.
- Nothing limits a voice's feedback, so that a bad voice can be heard to oscillate.
- The voices share their choice of Newton steps and of points to interpolate between. So a chord
  isn't the sum of its notes bit for bit, though each voice stays within the tolerance.
- A synthesizer renders at most 2^52 samples, which is 370 years at the highest rate.
- Resonance thins the bass, as it does in a real ladder. Nothing makes up for that.
- Each voice has a fixed place in the stereo field: even ones left, odd ones right, moving outward.
