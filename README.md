# tapecheck

An archive's digitized tapes often don't say how they were recorded. tapecheck compares each reel's
two channels, and finds where it's mono, stereo, reversed in polarity, dead on one track, or two
unrelated programs. It prints a plan for a listening copy of each reel, and it can make those copies
too. It never changes a reel.

## Checking reels and making their copies
A reel is a file of raw samples with no header: signed, little-endian, left then right. A *frame* is
one sample of each track. These commands build the program, which takes a few minutes, and make two
reels to try it on. One is blank, and the other has different noise on each track.

    $ stet release -o out/tapecheck
    $ head -c 1920000 /dev/zero > blank.raw
    $ head -c 1920000 /dev/urandom > noise.raw

This checks both reels, prints their plan as CSV, and makes their copies in the folder `listening`:

    $ out/tapecheck --copies listening blank.raw noise.raw
    reel,start,end,from,to,arrangement,plan
    blank.raw,0,480000,0:00:00.0,0:00:10.0,silent,keep both
    noise.raw,0,480000,0:00:00.0,0:00:10.0,unrelated,separate
    $ ls listening
    blank.wav  noise.left.wav  noise.right.wav

Without `--copies`, it only prints the plan and writes no file, and a reel may be a pipe, or `-` for
standard input. It exits with 1 if it refused a reel, after doing the others, with 2 for a wrong
command line, and with 3 if the plan or a copy couldn't be written.

| Option | Default | Meaning |
|-|-|-|
| `--copies FOLDER` | none | also make the listening copies in this folder, which is made if need be |
| `--rate N` | 48000 | frames a second |
| `--bits N` | 16 | bits in a sample, 16 or 24 |
| `--silence DB` | -50 | a track at or below this level, in dBFS, is silent |
| `--max-delay N` | 1/6000 of a second | the longest delay between the tracks to try, up to 128 frames |
| `--shortest SECONDS` | 0 | fold stretches shorter than this into their neighbors, up to 3600 |

Set `--silence` about 5 dB above the tapes' hiss and hum. Hiss within 3 dB of it makes soft mono
look like stereo, and louder hiss makes pauses and dead tracks look like unrelated programs.

## Reading the plan
Each row is a *stretch* of a reel that has one arrangement. It runs from frame `start` up to but not
including frame `end`, and `from` and `to` give the same places as times. Its steps go in order.

| Arrangement | Plan |
|-|-|
| mono | `combine`: average the channels |
| mono, with one track late | `realign right 3 earlier; combine`: first move it by that many frames |
| stereo | `keep both` |
| reversed mono, reversed stereo | `flip right`, and then as above |
| dead left, dead right | `keep right` or `keep left` |
| unrelated | `separate`: make a copy of each channel |
| unclear (too short or too faint to tell), silent (a whole reel) | `keep both` |

Mono is lined up by its treble, since a tape machine can shift the bass. It stays one row while its
delay wanders quickly by up to a frame each way. A *steady pitch*, such as a high line-up tone, is
no evidence of any arrangement, polarity or delay. It joins a stretch beside it whose plan won't
cancel or drop it, or else it's unclear. NOTES.md has the finer rules.

With `--shortest 5`, six seconds of mono, four of dead right and six more of mono become one row of
mono. Each short stretch takes the arrangement and plan of the latest one that isn't short, or at
the reel's start, of the first. **Some short rows remain,** since a stretch isn't folded if that
would mix two programs, cancel sound, drop a track that sounds, or put mono or stereo out of phase.
A folded row may not describe all of its sound: short stereo within mono is mixed down, and two
programs within stereo get no separate copies.

## The copies
A copy is a two-channel WAV file, or RF64 above 4 GiB, with its reel's rate, depth and number of
frames, and no fades, gain or dither. A reel with a `separate` stretch gets a left and a right copy,
which differ only in those stretches. A reel's rows are printed once its copies are safely on the
disk, so the plan is a record of what was made.

A reel is refused, with no rows and no copy, if it isn't an ordinary file, if it changes meanwhile,
or if anything in the folder has one of its three possible names. So a second run only copies what's
new. If a copy can't be written, the run stops, and leaves only the copies of the reels before.

A run that's killed never leaves part of a copy under a copy's name. It may leave hidden drafts,
`.tapecheck-*.part`, which you can delete when no run is going. It may also leave copies whose rows
weren't printed, or a left copy without its right. Delete those to have that reel done again.

## Speed and memory
On four cores with AVX-512, checking an hour at 48 kHz and 16 bits takes about 0.06 seconds once
it's in the page cache, and several times as long without AVX-512. Naming a pipe or `-` gives each
reel just one core. Each copy of that hour takes about 1.5 seconds on a fast disk.

It needs about 5 MB of memory, and a little more for a long reel. One whose steady pitches kept
interrupting a stretch took 4 MB for two hours, and 12 MB for a day. `--shortest` adds about 40 KB
for each hour, or 500 KB with `--max-delay 128`.

## Limits
- The thresholds haven't been tried on the archive's own reels. All of the test sound is made up.
- WAV, AIFF and FLAC files are refused. Any other format, FLAC behind an ID3 tag, a wrong `--bits`,
  or a delay beyond `--max-delay` can get a wrong plan with no warning, often "unrelated".
- Check only finished transfers. Without `--copies`, a growing file or a pipe is planned as far as
  it was read. Never name one pipe twice, as in `- /dev/stdin`, or both plans will be wrong.
- Each half second is judged as a whole, so brief sound can be lost. For example, 40 ms at -41 dBFS
  on a dead track is dropped, and 0.15 seconds of reversed sound within mono is combined.
- A second program below `--silence` may be mixed in or dropped. Two programs that happen to
  correlate, or that leak into each other, may be combined for a few seconds, or be called stereo.
- A dead track is only found once the other is 20 dB above its hiss, and leakage that's much
  brighter than its source can pass for a second program.
- A tone that just misses the test for a steady pitch, such as a low held note from spaced
  microphones, is judged like any other sound, and can be flipped.
- Loud bass can still decide mono's delay if the voice is dull, lost in hiss or seldom heard. The
  row may then be a frame or more out, or be split, or miss a small change of delay. Long bass alone
  may get a row at its own delay, and a lone high note can be a whole cycle out.
- Wander may get several rows, or be called stereo, if its cycle is over eight seconds, if it's more
  than a frame each way, or if the sound is very bright.
- Runs can share a folder for copies, but they lock it briefly, so don't hold it with flock(1). On a
  disk with neither hard links nor a rename that refuses to replace, a file that another program
  creates in that same moment could be replaced.

## What's proved
The proofs are about runs that give an answer, and reels that don't change meanwhile. They judge
each half second as a whole, so they don't protect sound that's too brief or too soft to show in
that. A track *sounds* there if it's above the level of silence. A rule marked † is only proved
where the half second has at least 500 frames, and each track's variance is at least 1.

- **The sums.** The fast vector code gives exactly the plain sums, provided that each vector
  instruction does what Stet's library says. A measured correlation never has the wrong sign and is
  never too strong. It's less than 0.001 too weak. †
- **Coverage.** Each half second of a reel is judged from its own bytes, and every frame is in
  exactly one stretch. A reel that starts with a header that the program knows is never accepted.
- **Two programs.** Where both tracks sound, and their correlation is weaker than 0.3 at every delay
  that's tried, both are kept and they're never mixed.
- **Silence.** A half second is judged silent exactly when neither track sounds, and no stretch but
  the first starts there. A track is only called dead in a stretch where the other is heard at least
  20 dB above it.
- **Dropping.** A track is only dropped where it's called dead. Throughout that stretch it's silent,
  or else it's at least 20 dB down and only a copy of the other.
- **Combining.** Where neither track is 20 dB down, two that sound are only combined if they
  correlate by +0.3 or more after the plan's flip and realignment. If just one of them sounds, that
  correlation has to be above -0.301. †
- **Steady pitches.** A stretch is only flipped, realigned or combined if it has a half second of
  related sound whose correlation doesn't reach both +0.901 and -0.901. † Where a steady pitch was
  found, it's never cancelled or dropped.
- **Folding.** The rules above hold with `--shortest` too. Folding never adds or moves a boundary,
  changes a stretch that isn't short, or changes the flip of mono or stereo that's kept side by
  side. The step that folds is also proved never to spread a short stretch's arrangement, and to
  keep a short row only for a reason that NOTES.md gives.
- **The copies.** A copy only gets its name once all of it is written and synced, and only then are
  its rows made. It has exactly its reel's frames, each is what its stretch's plan says, and a
  separated track is copied sample for sample. Whatever the reads return, no copy is shorter than
  its reel was when its check began.
- **What's read.** The program's own code only reads the reels that are named, wherever their links
  lead, and the folder for copies. Stet's runtime also reads a few system files.

Two things are checked on every run instead: that a file's parts come back from the cores once each
and in order, and that a reel has as many half seconds as its frames make.

## What's only tested
- Choosing the best plan among the safe ones is only tested, since keeping both tracks of every reel
  would meet the rules above. That includes mono's delay, wander, where a steady pitch goes, and
  whether a flip is right where both tracks are kept.
- The search, mono's costs and folding are compared with slow, plain versions. Tests also show that
  folding starts from the usual plan, uses the length that you gave, and doesn't give up too soon.
- Tests show that good reels are accepted without a panic, that flawed or short ones are refused,
  that WAV, AIFF and FLAC headers are known, and that each file's results go to the right reel.
- Reading the options, converting decibels, ignoring a converter's offset, writing the CSV, and a
  copy's header and name are only tested.
- A simulated disk shows that no file is replaced, that a copy is whole after a kill or a power cut,
  and that a failure leaves nothing behind, also while another run or program is acting.
- Noticing that a reel has changed is only tested. It misses a change that keeps both the reel's
  size and its modification time.
- The machine code is only tested. The scripts in test/ run the sums that suit the processor, and
  `stet test --optimized src/sums.tests` tries all three versions.

## Finding your way in the code
Run `stet prove` for the proofs, and `stet test --thorough --scripts` for the tests. slow/rf64.py
makes a copy of over 4 GiB, and is run by hand. The files below are in src/.

| Step | Where to start |
|-|-|
| Check reels on all cores, or copy them one at a time | batch.stet, copies.stet |
| Read each half-second *window*, sum it and judge it | reel.stet, sums.stet, evidence.stet |
| Work out what a window costs each arrangement | arrangement.stet, and price.stet for mono |
| Find the cheapest division of the reel, fold it and plan it | division.stet, fold.stet, plan.stet |
| State the rules, for the proofs alone | rules.stet, copy_rules.stet, plain.stet, tracks.stet |
| Test the whole command | main.tests, and a file for each subject in end_to_end/ |
