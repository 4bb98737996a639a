# tapecheck

Compares the two channels of digitized tapes. It divides each reel into stretches with one channel
arrangement, and prints a plan for listening copies as CSV. With `--copies` it makes them too, and
otherwise it writes no file. It never changes a reel.

## Running it
Build it with `stet release -o out/tapecheck`. A reel is raw samples with no header: signed,
little-endian, left then right. This makes a blank reel, and one with different noise on each track:

    $ head -c 1920000 /dev/zero > blank.raw
    $ head -c 1920000 /dev/urandom > noise.raw
    $ out/tapecheck blank.raw noise.raw
    reel,start,end,from,to,arrangement,plan
    blank.raw,0,480000,0:00:00.0,0:00:10.0,silent,keep both
    noise.raw,0,480000,0:00:00.0,0:00:10.0,unrelated,separate

Name as many reels as you like, or `-` for standard input. Files are checked on all cores, even
one at a time, unless a pipe or `-` is named too: then each reel gets one core. On four cores of a
recent Xeon, an hour that's in the page cache takes about 0.06 seconds at 48 kHz and 16 bits, and a
quarter of a second at 96 kHz and 24 bits, in about 5 MB of memory. Without AVX-512, the sums take
several times as long.

| Option | Default | Meaning |
|-|-|-|
| `--rate N` | 48000 | frames a second, where a frame is one sample of each track |
| `--bits N` | 16 | bits in a sample, 16 or 24 |
| `--max-delay N` | 1/6000 of a second | the longest delay between the tracks to try, up to 128 frames |
| `--silence DB` | -50 | a track at or below this level, in dBFS, is silent |
| `--shortest SECONDS` | 0 | fold stretches shorter than this into their neighbors, up to 3600 |
| `--copies FOLDER` | none | also make the listening copies, in this folder |

Set `--silence` about 5 dB above the tapes' hiss and hum. Hiss within 3 dB of it makes soft mono
look like stereo. Louder hiss counts as sound, and makes pauses and dead tracks look like unrelated
programs.

Check only finished transfers: without `--copies`, a file that's still growing is planned as far as
it was read, with no warning. Never name one pipe twice, as in `- /dev/stdin`: it's shared out
between the two, and both plans are wrong.

A named file that yields less than its size, as it might on a faulty share, is refused. A pipe or
`-` is planned as far as it goes.

It exits with 1 if a reel was refused, after doing the others, with 2 for a wrong command line, and
with 3 if the plan or a copy couldn't be written.

## Reading the plan
A stretch runs from frame `start` up to but not including frame `end`. `from` and `to` give the same
places as times. Do a plan's steps in order.

| Arrangement | Plan |
|-|-|
| mono | `combine`: average the channels |
| mono, with one track late | `realign right 3 earlier; combine`: first move it by that many frames |
| stereo | `keep both` |
| reversed mono, reversed stereo | `flip right`, and then as above |
| dead left, dead right | `keep right` or `keep left` |
| unrelated | `separate`: make a copy of each channel |
| unclear (too short or too faint to tell, or a steady pitch), silent (a whole reel) | `keep both` |

A high line-up tone fits about as well flipped and half a cycle later, so it's no evidence of any
arrangement. Such a *steady pitch* correlates by 0.9 or more at one of the delays tried, and by -0.9
or less at another. It joins a stretch beside it whose plan won't cancel or drop it, and otherwise
it's unclear.

Channels that roll off their bass differently also shift it. So where the treble that both tracks
share clearly fits another delay than the whole half second does, mono goes by the treble's. The
*treble* is the steps from each sample to the next but one, and *clearly* means by more than hiss
could account for. The treble of a whole row counts too, so a voice that's too soft to settle any
one half second can still settle its row. Where a voice pauses or goes soft over bass, the row keeps
the voice's delay, whatever the bass fits.

On a weaving tape, the delay wanders. Mono that stays within a frame of one delay, in a cycle of a
few seconds, is one row at the delay that fits it best overall. A change of one frame starts a row
once it lasts about eight seconds, or six at a reel's start or end, and a larger one takes about
four. Dull or hissy sound takes longer.

## Folding short stretches
With `--shortest 5`, six seconds of mono, four of dead right and six more of mono are one row of
mono. Each short stretch takes the arrangement and plan of the latest one that isn't short, or at
the reel's start, of the first, and neighbors that are then alike become one row. A stretch goes by
its length before any folding, and if all of a reel's are short, its plan stays as it is.

**Some short rows remain.** A stretch isn't folded if that would mix two programs, cancel sound, or
drop a track that sounds, even for half a second. So reversed mono or two programs are never folded
into mono, nor stereo or mono into a dead track. Mono or stereo isn't folded into `keep both` if
that would add or remove its flip. Anything can be folded into `separate`. After a short row that
stays, nothing is folded until the long stretch's arrangement resumes, or another long one comes.

A folded row's arrangement may not describe all of it: "stereo" can hide a few seconds of two
programs, which then get no separate copies.

Folding takes about 40 KB more memory for each hour of a reel at 48 kHz, or 500 KB with
`--max-delay 128`.

## Making the copies
    $ out/tapecheck --copies listening blank.raw noise.raw > plan.csv
    $ ls listening
    blank.wav  noise.left.wav  noise.right.wav

This prints the same plan and carries it out, in a folder that's made if it's missing. With
`--shortest`, the copies and their names follow the folded plan. A copy is a two-channel WAV file,
or RF64 above 4 GiB, with its reel's rate, depth and number of frames. A reel with a `separate`
stretch gets a left and a right copy, which differ only in those stretches. There are no fades, gain
or dither. NOTES.md says how samples are rounded, and what fills the gap that a realignment leaves.

A reel's rows are printed once its copies are safely on the disk, so the plan is a record of what
was made. A reel is refused, with no rows and no copy, if:
- anything in the folder has one of its three possible names. Nothing is ever replaced, so a second
  run only copies what's new.
- it isn't an ordinary file, like `-` or a pipe.
- it changes while it's being checked or copied.

If a copy can't be written, the run stops, and leaves only the copies of the reels before.

Reels are copied one at a time, on one core. An hour at 48 kHz and 16 bits takes about 1.5 seconds
for each copy on a fast disk. Memory grows with a reel's rows, but without `--shortest`, not with
its length.

A run that's killed, even by Ctrl-C, never leaves part of a copy under a copy's name. It may leave
hidden drafts, `.tapecheck-*.part`, which you can delete when no run is going. It may also leave
copies whose rows weren't printed, or a left copy without its right. Delete those to have that reel
done again.

Several runs can share a folder. Each locks it for a moment to name its copies, so don't hold that
folder with flock(1) meanwhile. On a disk with neither hard links nor a rename that refuses to
replace, a file that another program creates in that same moment could be replaced.

## Limits
- A pitch that isn't steady by that rule, such as a low held note from spaced microphones, is judged
  like any other sound, and can still be flipped.
- The bass still decides the delay if the treble is lost in hiss, or hardly outweighs the bass's own
  overtones. That can leave a dull voice a frame or more out, or in two rows, and it's likelier in a
  short row, or at 96 kHz and above. So can a voice that's only heard for a moment every 15 seconds
  or more. A lone high note can be a whole cycle out.
- Bass alone may get a row at its own delay after 30 seconds, or 20 at a reel's end, or 10 at its
  start. That can be ten seconds sooner after a dull voice, and two seconds are enough at the start
  if the bass has some treble. Bass that's shifted so far that the tracks correlate by less than
  0.97 is stereo.
- Under loud bass or hiss, a lasting change of a frame or so can be missed, and the row then has one
  side's delay. A change in or beside a voice's pause may be placed anywhere in that pause.
- Wander with a cycle of more than eight seconds may get a row for each swing, or be called stereo
  if the sound is so soft that hiss keeps its correlation below 0.97. Wander of more than a frame
  each way may get several rows, or be called stereo. So may wander in sound that's so bright that
  half a frame takes its correlation below 0.97. Where one frame would cancel the sound, quick
  wander is `stereo,keep both`.
- WAV, AIFF and FLAC files are refused, but FLAC behind an ID3 tag isn't recognized. That, any other
  format, or a wrong `--bits` can get a wrong plan with no warning, often "unrelated".
- Each half second is judged as a whole. So 40 ms at -41 dBFS on a dead track is dropped, and 0.15
  seconds of reversed sound within mono is combined. So are two seconds of two programs that happen
  to correlate by 0.35.
- A second program below `--silence` may be mixed in or dropped, and a dead track is only found once
  the other is 20 dB above its hiss. Leakage that's much brighter than its source can pass for a
  second program.
- The level of silence and the other thresholds haven't been tried on the archive's own reels.

## How it works
Vector code sums each half-second *window* (src/sums.stet), and the sums are judged
(src/evidence.stet). A search then finds the division that best explains the whole reel
(src/division.stet), so that one odd window seldom splits a stretch, and nor does a wandering delay
(src/wander.stet). It takes the windows as they come, and keeps none of them. src/batch.stet shares
out the files' windows among the cores.

With AVX-512, src/wide16.stet and src/wide24.stet do the sums, and otherwise src/narrow.stet does.
A window that's silent, or has a silent track at least 20 dB down, is judged without its delayed
products, which couldn't change anything.

src/treble.stet runs the same sums on a few of a mono window's steps, and on all of them if those
suggest another delay. So a reel whose bass is shifted takes up to about twice as long.

Each window's treble also votes between neighboring delays (src/poll.stet), and src/bill.stet makes
a run of mono pay for losing that poll. src/lull.stet finds the windows where a voice has given way
to bass, which have no vote and cost little at any delay.

With `--shortest`, the search also notes which windows each arrangement would spoil, as a bit for
each, and src/fold.stet goes by those.

src/copies.stet reads a reel again for each copy, and src/mix.stet applies the plan to it a piece at
a time. src/drafts.stet writes the copy under a hidden name, and renames it once it's whole.

Some files are only for the claims, and add nothing to the program. src/plain.stet defines the sums,
src/tracks.stet loudness and correlation, src/rules.stet the rules about plans, and
src/copy_rules.stet those about copies. The lemmas are in src/lemmas.stet and src/proofs/.

## What's proved
The proofs are about runs that give an answer. Below, a track *sounds* in a window if it's above the
level of silence there, and loudness and correlation are those of the samples, less their mean.
Both are taken over the whole window. So the rules don't protect a sound that's too brief or too
soft to show in that, and a window that's silent on both tracks may get any plan. A rule marked †
is only proved for a window with at least 500 frames, and a variance of at least 1 in each track.

**The sums.** For any window and any `--max-delay`, all three versions give exactly the plain sums
of its bytes. This takes each vector instruction to do what Stet's library says that it does.

**Judging a window,** for any samples:
- It's judged silent exactly when neither track sounds.
- It's judged unrelated if both tracks sound, and their correlation is weaker than 0.3 at every
  delay that's tried.
- It's only judged a steady pitch if its correlation reaches 0.9 at one delay and -0.9 at another.
- No measured correlation has the wrong sign, or is stronger than the true one at its delay.
- Each is less than 0.001 weaker than the true one, and a window is only judged unrelated if its
  correlations are all weaker than 0.301. †
- Skipping the delayed products never changes how it's judged.

**Reading a reel** that doesn't change meanwhile:
- If it's read whole, each of its windows is judged once and in order, and every frame is counted.
- If it's cut into parts, they cover the file, and each is judged from its own windows' bytes. Parts
  of one reel that are added in order make up all of that reel.
- Neither way accepts a reel that starts with a header that the program knows. That it knows those
  of WAV, AIFF and FLAC is only tested.

**The stretches,** for a reel that was read in either way, with or without `--shortest`:
- Every frame is in exactly one stretch.
- A window that was judged unrelated is never combined, and both its tracks are kept. They're
  separated if its row is called unrelated, but in any other row they stay side by side.
- No stretch but the first starts at a window where neither track sounds.
- A track is only dropped where it's called dead. That takes a window in which the other track
  sounds, at least 20 dB above it.
- In each window of that stretch, the dropped track is silent, or else it's at least 20 dB down and
  only a copy: it would be silent with a multiple of the other track, at one delay, taken from it.
- Where both tracks sound and neither is 20 dB down, they're only combined if their correlation is
  at least +0.3 after the plan's flip and realignment.
- Where only one track sounds and the other is less than 20 dB down, they're only combined if that
  correlation is above -0.301. †
- A stretch is only flipped, realigned or combined if it has a window whose tracks both sound and
  are related. That window isn't a steady pitch: its correlation doesn't reach both +0.901 and
  -0.901. † A line-up tone that falls short of that can still be flipped, even a high one.
- Where a window was judged a steady pitch, neither track is dropped, and they're only combined if
  their measured correlation is at least +0.3 after the plan's flip and realignment.

These rules limit mixing and dropping. They don't say that a flip is right where both tracks are
kept. So `flip right; keep both` can put good sound out of phase.

**Folding:**
- It never adds or moves a boundary, and a stretch that isn't short keeps its arrangement and plan.
  Without `--shortest`, nothing is folded.
- It never adds or removes the flip of mono or stereo whose tracks are kept side by side.
- A short stretch ends up with its own arrangement, or with that of the latest earlier stretch that
  isn't short, or if there's none, of the first.
- If all of a reel's stretches are short, none is folded.
- Otherwise a short stretch only keeps a row if the row before it doesn't have that arrangement, if
  the program finds that its neighbor's plan would spoil it, or if it's at the reel's start, before
  such a stretch.

The last three are proved of the step that folds. Three things are only tested: that this step
starts from the plan that you'd get without `--shortest`, that it's given the full length that you
asked for, and that it isn't too quick to find that a plan would spoil a stretch.

**What's read.** The program's own code only opens or looks up the reels that its command line
names, the folder for copies, and names inside that folder. A link to a reel, or on the way to one,
is followed wherever it leads. This is proved in src/main.stet, and isn't enforced as the program
runs. It doesn't cover Stet's runtime, which also reads a few system files, such as /proc/meminfo,
and opens the folders above the one for copies.

**The copies.** None is shorter than its reel was at the start of its check, whatever the reads
return. For a reel that doesn't change meanwhile:
- A draft is only given a copy's name once all of it has been written and synced: a header, and then
  exactly as many frames as the reel has.
- Each of those frames is what its stretch's plan says, and comes from that stretch's samples alone.
- In a separated stretch, both channels of a copy are one of the reel's tracks, sample for sample,
  and each track has its copy.
- The stretches that are copied are the ones that are printed, and their rows are only made once
  the copies have been given their names.

## What's checked as it runs
A file's parts have to come back from the cores each once and in order, and a reel has to have as
many windows as its frames make. Otherwise the program stops before it prints that reel's plan.

## What's only tested
- That the program doesn't panic, and that it accepts a good reel and refuses a flawed one.
- That without `--copies`, a file that yields less than its size is refused.
- Passing each open file to its parts, and their results to the right reel, also when reads fail.
- Choosing the best arrangement among the safe ones. A plan to keep both tracks of every reel would
  meet the rules above. All of the test sound is made up, and none is from a real tape.
- That mono goes by its treble's delay, also where that pauses over bass, and that hiss doesn't move
  it. The rules above go by the whole half second, so they'd allow a delay that cancels soft treble.
- That wandering mono is mono, and that a lasting change of delay starts a row.
- The search finds the same division as a plain version that keeps every window. Adding silent
  windows never changes how the rest is divided.
- Folding gives the same rows as a plain version that keeps every window.
- A steady pitch sways the sound around it no more than a pause does, and joins a stretch beside it
  whenever one will do.
- A converter's offset never changes how a window is judged.
- Reading options, converting decibels to the level of silence, and writing the stretches as CSV.
- What's in a copy's header, and which name it gets. slow/rf64.py makes a real RF64 copy, and isn't
  run with the other scripts.
- That no file is replaced, that a copy is whole after a kill or a power cut, and that a refused
  reel or a failed write leaves nothing behind. These are tried on a simulated disk, also with a
  second run or another program acting before each file operation.
- Noticing that a reel has changed. That goes by its size and its modification time, so it misses a
  change that keeps both.
- The machine code. The scripts in test/ only run the sums that suit the processor, so
  `stet test --optimized src/sums.tests` is the way to try all three.
