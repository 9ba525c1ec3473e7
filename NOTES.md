# Notes

## Open questions
- The spec gives no tolerance for "a lone voice matches the plain version". It's taken as 0.001 on
  every sample at full volume, for a resonance up to 0.9 and the default parts. Higher up, a driven
  filter can be chaotic, so that no two versions stay together. There the rule is that each single
  step of the filter matches to 0.0001, and the loudness to 1%.

## Rules that must always hold
1. Every note starts on its exact sample.
2. The sound and the log are the same whatever the buffer size.
3. A held note is never stolen while a released voice is available, and no note is stolen while a
   voice is silent.
4. Every note that has to give up its voice is in the log, and no other note is.
5. Output stays finite at every knob setting.
6. A lone voice matches the plain version within tolerance.
