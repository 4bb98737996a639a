# Notes

## Open questions
- **When is a quiet track dead?** SPEC.md says that silence alone is no evidence of a dead track.
  We take the evidence to be sound on one track while the other has none of its own. Silence on
  both says nothing. One of two unrelated programs may also just pause, so there it takes about 30
  seconds of sound on the other track before the quiet one is called dead, or 15 if the two
  programs play only before that or only after it.
- **What are the raw samples?** SPEC.md gives no format. We read signed little-endian samples of 16
  or 24 bits, left then right, with no header. Only WAV is recognized and refused. An AIFF or FLAC
  file, or a wrong `--bits`, can get a wrong plan with no warning, often "unrelated".
- **Where does hiss end and sound begin?** We use one level for a whole run, -50 dBFS unless
  `--silence` says otherwise. Hiss above it counts as sound, so there a pause can start a stretch.
  The level and the other thresholds need trying on the archive's own reels. A second program below
  that level may be mixed in or dropped, and a dead track is only found once the other is 20 dB
  above its hiss. Leakage that's much brighter than its source can pass for a second program.
- **How brief a sound matters?** Each half second is judged as a whole. So 40 ms at -41 dBFS on a
  dead track is dropped, and 0.15 seconds of reversed sound within mono is combined. So are two
  seconds of two programs that happen to correlate by 0.35. Shorter windows would catch more, but
  would have more chance correlations.
- **Should a steady pitch decide the polarity?** A tone that's half a cycle late looks reversed, and
  we flip it. That happens to a 10 kHz line-up tone that's half a frame late, and to pure held notes
  from spaced microphones. We could instead never flip where both polarities fit about as well.
- **Should a reel that's still being written be refused?** A file that shrinks is refused. One that
  grows may be planned only as far as it went when it was opened, with no warning. A pipe that's
  named twice, as in `- /dev/stdin`, is shared out between the two, and both plans are wrong.

## Rules that must always hold
1. The fast sums are exactly the plain version's.
2. Every sample of a reel is in exactly one stretch.
3. Channels that were judged unrelated are never mixed together, even for half a second.
4. Silence alone never starts a new stretch.
5. Silence alone is never evidence of a dead track.
6. A track is never dropped where it has sound of its own.
7. Channels are never combined in a way that cancels their sound.

## Other rules
- Stretches meet at multiples of half a second, which at an odd rate is rounded down to a whole
  frame. The last window also takes the frames left over.
- A pause belongs to the stretch before it, or at the reel's start, to the first one.
- A constant offset from the converter isn't sound, and never changes how a window is judged.
- Channels are related from a correlation of 0.3 at their best delay, and mono from 0.97, or if they
  differ by no more than silence. That may also be quiet stereo, so within stereo it has to last two
  minutes, or one at a reel's start or end.
- Stereo is reversed if its best correlation is negative, and either the tracks also oppose each
  other as they stand, or no positive correlation is half as strong.
- A track that has only a copy of the other, 20 dB or more down, is dead: that's leakage.
- Sound that's less than 20 dB above a silent track is too faint to name, and joins a stretch beside
  it. But it's never combined where the tracks' correlation would be -0.3 or below.
- A brief change stays in the stretch around it. But a window that this stretch's plan would spoil
  is always split off, as unclear if it's too short to name.
- It's always the right channel that's flipped or moved, since the samples can't say which is wrong.
- Stereo is never realigned, since its delay may be the spacing of the microphones.
- Mono whose delay is beyond `--max-delay` is misread as stereo, reversed stereo or unrelated.
  Such stereo can be misread too.
- A reel that's empty, ends inside a frame or has a WAV header is refused, and gets no rows.
- Reels are printed in the order that they were named, and their names byte for byte.
