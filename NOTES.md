# Notes

## Open questions
None.

## Rules that must always hold
1. Every note starts on its exact sample, and so does every release, turn, fitting, choice of
   voices and move of the pedal. None is lost.
2. The sound and the log are the same whatever the buffer size.
3. Among the voices in use, no note is stolen while one is free, and a held note is never stolen
   while another has been released, even if that one is ringing.
4. A voice is free until it first plays, and again from the very sample on which its tail reaches 0.
   A note that's released while it stands at 0 has no tail, so its voice is free at once and it's
   never in the log. Freeing a voice never cuts off any sound.
5. Every note that has to give up its voice is in the log, and no other note is. Each entry says
   rightly whether its note was held, ringing or in its tail.
6. No note starts on a voice that's out of use, and no note is lost or cut short by its voice being
   taken out.
7. No tail begins while the pedal is down, and no note is left ringing once it's up.
8. Fitting parts never changes the log, not even the ids of its notes.
9. Output stays finite at every knob setting, with any accepted parts, however often they change.
10. A voice that sounds alone matches the plain version to 0.001 on every sample, however many notes
    it plays, at full volume and with any accepted parts, however often they change, while the
    resonance times the voice's feedback is at most 0.92. Above that, only each single step of the
    filter matches, to 0.0001, given exact settings. So it is while the filter is pumped, by
    capacitors, a resonance or a feedback that's switched back and forth about as fast as it rings.
    Ordinary turns and glides keep the match. A change for speed has to keep this match and the log,
    but needn't keep the samples' bits.
11. In a native build, no tiny knob or part takes more than twice as long as an ordinary one.

## Other rules
- Of the free voices in use, a new note takes one that has never played, or else the one that has been
  silent longest. Any tie goes to the lowest voice.
- A stolen voice carries on from its present level, phase and charges, so it needs no fade and the
  new note isn't delayed. A free voice starts afresh.
- A voice that's out of use follows the knobs and the pedal, keeps its place in the stereo field and
  can be fitted. Taking it out logs nothing, and when it comes back it's judged by its own history.
- A note stands at 0 if it has been held or ringing for its whole attack and decay, and the sustain was
  exactly 0 on the last sample of that. The filter's envelope has no say, and nor does how faint the
  sound is: one sample of decay left, or a sustain of 1e-300, gives a whole tail. Until it's released,
  or the pedal lets it go, a note that stands at 0 counts as sounding, and keeps the instrument from
  being finished. Its voice counts as silent from that sample.
- A note with no length takes a voice, by theft if need be, and is released at the level where it found
  it. So it stands at 0 if that voice was free or stood at 0. A note that it steals from on that note's
  own first sample hasn't risen yet.
- Moving the pedal to where it already is does nothing, and a pedal that's down with no note ringing
  doesn't keep the instrument from being finished. A ringing note counts as released when a voice is
  chosen, so a crowded pedalled piece can lose other notes than one that's lengthened by hand.
- Attack and decay times are read when a note starts, and release times when its tail begins. A release
  time of 0 gives no tail. The other knobs act on sounding notes at once.
- The cutoff glides evenly in octaves, the detuning evenly in hertz, and other knobs in their units.
- A swept cutoff stops at 10 Hz, and at 0.45 of the sample rate. The capacitors apply after that.
- A fitting leaves the voice's phases, charges and envelopes to carry on.
- A time that has passed is refused before anything else is, except that a fitting with a bad part is
  refused for that part. If several are bad, the refusal names the first in the order of `Parts`.
- The notes' ids count up from 1 in the order of scheduling, and each accepted turn uses one up too.
- A resonance times a feedback that's under 2.5e-8 sounds as 0. Only the sound takes any tiny value as
  0, and `parts()` and the tails go by the value that was given.
- Nothing limits a voice's feedback, so that a bad voice can be heard to oscillate.
- Resonance thins the bass, as it does in a real ladder. Nothing makes up for that.
- The voices share their points to interpolate between, and their number of Newton steps, which is as
  many as get within about 0.00003. So a chord isn't the sum of its notes bit for bit, though each voice
  still matches the plain version.
- Each voice has a fixed place in the stereo field: even ones left, odd ones right, moving outward.
