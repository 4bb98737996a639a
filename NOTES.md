# Notes

## Open questions
- **When is a quiet track dead?** SPEC.md says that silence alone is no evidence of a dead track.
  We take the evidence to be sound on one track while the other has none of its own. Silence on
  both says nothing. One of two unrelated programs may also just pause, so there it takes about 30
  seconds of sound on the other track before the quiet one is called dead, or 15 at a reel's start
  or end.
- **What are the raw samples?** SPEC.md gives no format. We read signed little-endian samples of 16
  or 24 bits, left then right, with no header.
- **Where does hiss end and sound begin?** We use one level for a whole run, -50 dBFS unless
  `--silence` says otherwise. Hiss above it counts as sound, so there a pause can start a stretch.
  The level and the other thresholds need trying on the archive's own reels.

## Rules that must always hold
1. The fast sums are exactly the plain version's.
2. Every sample of a reel is in exactly one stretch.
3. Channels that were judged unrelated are never mixed together, even for half a second.
4. Silence alone never starts a new stretch.
5. Silence alone is never evidence of a dead track.
6. A track is never dropped where it has sound of its own.
7. Channels are never combined in a way that cancels their sound.

## Other rules
- Stretches meet at multiples of half a second. The last window also takes the frames left over.
- A pause belongs to the stretch before it, or at the reel's start, to the first one.
- A constant offset from the converter isn't sound, and never changes how a window is judged.
- Channels are related from a correlation of 0.3 at their best delay, and mono from 0.97, or if they
  differ by no more than silence. That may also be quiet stereo, so within stereo it has to last two
  minutes, or one at a reel's start or end.
- Stereo is reversed if its best correlation is negative, and either the tracks also oppose each
  other as they stand, or no positive correlation is half as strong.
- A track that has only a copy of the other, 20 dB or more down, is dead: that's leakage.
- Sound that's less than 20 dB above a silent track is too faint to name, and joins a stretch beside
  it. But it's never combined where the tracks' correlation would be -0.3 or below.
- A brief change stays in the stretch around it. But a window that this stretch's plan would spoil
  is always split off, as unclear if it's too short to name.
- It's always the right channel that's flipped or moved, since the samples can't say which is wrong.
- Stereo is never realigned, since its delay may be the spacing of the microphones.
- Mono whose delay is beyond `--max-delay` is misread, often as stereo or reversed stereo.
- A reel that's empty, ends inside a frame or has a WAV header is refused, and gets no rows.
- Reels are printed in the order that they were named, and their names byte for byte.
