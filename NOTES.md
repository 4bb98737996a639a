# Notes

## Open questions
None.

## Rules that must always hold
1. The fast sums are exactly the plain version's.
2. Every sample of a reel is in exactly one stretch.
3. Channels that were judged unrelated are never mixed together, even for half a second, and no
   sample from a separated stretch is ever mixed with the other track, in any copy.
4. Silence alone never starts a new stretch.
5. Silence alone is never evidence of a dead track.
6. A track is never dropped where it has sound of its own.
7. Channels are never combined in a way that cancels their sound.
8. A reel with a WAV, AIFF or FLAC header never gets a row.
9. A steady pitch never by itself makes a stretch be flipped, realigned or combined, and the plan of
   a stretch that it joins never cancels or drops it.
10. No file that's already there is ever changed or replaced, and a file with a copy's name is
    always whole, even if the run is killed.
11. Each copy has exactly its reel's number of frames, and each frame is what the printed plan says.
    No copy is shorter than its reel even if a read wrongly reports the reel's end.
12. Folding never adds or moves a boundary, and a stretch that isn't short keeps its arrangement and
    plan, as every stretch does without `--shortest`. Nor does folding add or remove the flip of
    mono or stereo whose tracks are kept side by side.
13. No file is read but the reels that are named, and what's in the folder for copies.

The half second is the unit. The rules about mixing, dropping and cancelling speak of sound that
shows over a whole half second.

## Other rules
### Reels
- A reel that's empty or ends inside a frame is refused, and gets no rows. So is a named ordinary
  file that yields less than its size, or shrinks while it's read.
- AIFF starts with `FORM`, any four bytes, then `AIFF` or `AIFC`, and FLAC starts with `fLaC`. A
  reel that only resembles a header is raw samples.
- Reels are printed in the order that they were named, and their names byte for byte.

### Stretches
- Stretches meet at multiples of half a second, which at an odd rate is rounded down to a whole
  frame. The last window also takes the frames left over.
- A pause belongs to the stretch before it, or at the reel's start, to the first one. One level of
  silence serves a whole run, so a pause whose hiss is above it is sound, and can start a stretch.
- A constant offset from the converter isn't sound, and never changes how a window is judged.
- A brief change stays in the stretch around it. But a window that this stretch's plan would spoil
  is always split off, as unclear if it's too short to name.
- Channels are related from a correlation of 0.3 at their best delay, and mono from 0.97, or if they
  differ by no more than silence. That may also be quiet stereo, so within stereo it has to last two
  minutes, or one at a reel's start or end.
- Stereo is reversed if its best correlation is negative, and either the tracks also oppose each
  other as they stand, or no positive correlation is half as strong.
- It's always the right channel that's flipped or moved, since the samples can't say which is wrong.
  Stereo is never realigned, since its delay may be the spacing of the microphones.
- A track that has only a copy of the other, 20 dB or more down, is dead: that's leakage. But one of
  two unrelated programs may just pause, so there a dead track takes about 30 seconds, or 15 if the
  two programs play only before it or only after it.
- Sound that's less than 20 dB above a silent track is too faint to name, and joins a stretch beside
  it. But it's never combined where the tracks' correlation would be -0.3 or below.

### Steady pitches
- A half second is a steady pitch if its tracks are related, and their correlation is 0.9 or more at
  one delay that's tried, and -0.9 or less at another. However long it lasts, the sound around it is
  divided as if it were a pause.
- It joins the stretch before it if both neighbors would take it. Mono takes it at a correlation of
  0.3 after its flip and realignment, a dead track never does, and a plan that keeps both tracks
  always does, even with a flip.
- If it cuts a stretch in two, a part with no evidence of its own for that arrangement, such as
  faint sound, also joins the stretch after it or is unclear.

### Mono's delay
- The *treble* is the steps from each sample to the next but one. It only decides the delay of a
  half second that's mono, and only if it fits another by more than hiss could account for.
- Each half second of mono that has treble also votes between its row's delay and the one on either
  side. A vote weighs the square root of the treble that's at stake. A delay that's outvoted by more
  than two to one, and by more than hiss could account for, gives way to the other.
- A half second has only bass if neither it nor its treble loses 3% within 8 frames of its best
  delay. Its delay counts for little, so where a voice stops or goes soft over bass, the row keeps
  the voice's delay. A change of delay in bass alone has to last at least 20 seconds, or 10 at a
  reel's start or end, though two are enough at the start if that bass has some treble. Bass that's
  shifted so far that it correlates by less than 0.97 is stereo.
- A half second is mostly bass if it loses no more than 8% within 1/6000 of a second of its delay,
  or 8 frames if that's more. It's dull if its treble is less than half the share of the sound that
  a recent half second's was. The bar is that whole share if the earlier treble clearly fitted, or
  voted for, another delay than its bass, and it halves in about five seconds.
- A dull half second that's mostly bass is a *lull*, and counts as only bass, unless its own treble
  clearly fits another delay.
- Bass alone in the ten seconds after a voice is an *interlude*, if it's dull or the voice's treble
  fitted another delay than its bass. It counts for a tenth as much, so there a change takes nine
  seconds more. A change in or beside a gap in the voice may be placed anywhere in that gap.
- A row of mono takes half seconds that are a frame off its delay as wander, until they've been on
  one side of it for four seconds of sound. A half second on the delay takes two seconds off that
  count, and one on the other side starts it again, unless it has only bass. The row has the delay
  that fits it best overall.
- So a change of one frame starts a row once it lasts about eight seconds, or six at a reel's start
  or end, and a larger one takes about four. Dull or hissy sound takes longer.
- Where one frame would cancel the sound, as in white noise, quick wander is `stereo,keep both`.

### With `--shortest`
- A stretch is short if it has fewer frames than SECONDS times the rate, before any folding. If all
  of a reel's stretches are short, none is folded. Neighbors that end up alike are one row.
- A short stretch keeps its own plan if the row before it would spoil any half second of it, or no
  longer has the plan of the latest stretch that isn't short. So after a short row that stays,
  nothing is folded until that plan resumes, or another long stretch comes.
- At a reel's start, short stretches are folded from the nearest back. If one would be spoiled, that
  one and those before it stay as they are.
- A plan that separates the tracks spoils nothing, and one that keeps both only spoils what rule 12
  says. One that combines or drops a track spoils any half second that it couldn't have without
  folding.
- The copies and their names follow the folded plan.

### With `--copies`
- A copy is PCM, and it's RF64 only if its size doesn't fit in a WAV header.
- A reel's three possible names are `NAME.wav`, `NAME.left.wav` and `NAME.right.wav`. NAME is the
  reel's name without its folders or one final `.raw` (but not `.RAW`).
- Even a folder, a broken link, or a file that arrives during the copying takes a name. That's the
  reason given for refusing the reel, whatever else is wrong with it.
- A flip turns the most negative sample into the most positive, and an average is rounded down.
- A realignment takes no sample from outside its stretch. Where there's none, the left sample stands
  in for the flipped and moved right one.
- A link to an ordinary file counts as one, even a link in the folder for copies that leads out of
  it. `-` never does.
- A reel has changed if its size or its modification time alters between the start of its check and
  the end of its copying, or if it's removed or replaced meanwhile.
- A reel that can't be read is only refused, even halfway through its copying. But a copy's name
  that's too long stops the run.
- If a reel's rows can't be printed, the run stops and its copies stay.
