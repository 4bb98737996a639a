# Notes

## Open questions
- **When is a quiet track dead?** SPEC.md says that silence alone is no evidence of a dead track.
  We take the evidence to be sound on one track while the other has none of its own. Silence on
  both says nothing. One of two unrelated programs may also just pause, so there it takes about 30
  seconds of sound on the other track before the quiet one is called dead.
- **What are the raw samples?** SPEC.md gives no format. We read signed little-endian samples of 16
  or 24 bits, left then right, with no header.
- **Where does hiss end and sound begin?** We use one level for a whole run, -50 dBFS unless
  `--silence` says otherwise. It and the other thresholds have only been tried on made-up reels.

## Rules that must always hold
1. The fast sums are exactly the plain version's.
2. Every sample of a reel is in exactly one stretch.
3. Channels that were judged unrelated are never mixed together, even for half a second.
4. Silence alone never starts a new stretch.
5. Silence alone is never evidence of a dead track.
6. A track is never dropped where it has sound of its own.
7. Channels are never combined in a way that cancels their sound.
