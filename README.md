# tapecheck

Compares the two channels of digitized tapes. It divides each reel into stretches with one channel
arrangement, and prints a plan for listening copies as CSV. It never changes or writes any sound.

## Running it
Build it with `stet release -o out/tapecheck`. A reel is raw samples with no header: signed,
little-endian, left then right. This makes a blank reel, and one with different noise on each track:

    $ head -c 1920000 /dev/zero > blank.raw
    $ head -c 1920000 /dev/urandom > noise.raw
    $ out/tapecheck blank.raw noise.raw
    reel,start,end,from,to,arrangement,plan
    blank.raw,0,480000,0:00:00.0,0:00:10.0,silent,keep both
    noise.raw,0,480000,0:00:00.0,0:00:10.0,unrelated,separate

Name as many reels as you like, or `-` for standard input. Files are checked on all cores, even
one at a time, unless a pipe or `-` is named too: then each reel gets one core. On four cores of a
recent Xeon, an hour that's in the page cache takes about 0.06 seconds at 48 kHz and 16 bits, and a
quarter of a second at 96 kHz and 24 bits, in about 5 MB of memory. Without AVX-512, the sums take
several times as long.

| Option | Default | Meaning |
|-|-|-|
| `--rate N` | 48000 | frames a second, where a frame is one sample of each track |
| `--bits N` | 16 | bits in a sample, 16 or 24 |
| `--max-delay N` | 1/6000 of a second | the longest delay between the tracks to try, up to 128 frames |
| `--silence DB` | -50 | a track at or below this level, in dBFS, is silent |

Set `--silence` a little above the tapes' hiss and hum. Louder hiss counts as sound, and makes
pauses and dead tracks look like unrelated programs. A wrong `--bits` can do that to a reel.

It exits with 1 if a reel couldn't be read, after planning the others, with 2 for a wrong command
line, and with 3 if the plan couldn't be written.

## Reading the plan
A stretch runs from frame `start` up to but not including frame `end`. `from` and `to` give the same
places as times. Do a plan's steps in order.

| Arrangement | Plan |
|-|-|
| mono | `combine`: average the channels |
| mono, with one track late | `realign right 3 earlier; combine`: first move it by that many frames |
| stereo | `keep both` |
| reversed mono, reversed stereo | `flip right`, and then as above |
| dead left, dead right | `keep right` or `keep left` |
| unrelated | `separate`: make a copy of each channel |
| unclear (too short or too faint to tell), silent (a whole reel) | `keep both` |

## How it works
Vector code sums each half-second *window* (src/sums.stet), and the sums are judged
(src/evidence.stet). A search then finds the division that best explains the whole reel
(src/division.stet), so that one odd window seldom splits a stretch. It takes the windows as they
come, and keeps none of them. src/batch.stet shares out the files' windows among the cores.

With AVX-512, src/wide16.stet and src/wide24.stet do the sums, and otherwise src/narrow.stet does.
A window with a silent track is judged without its delayed products, which couldn't change anything.

## What's proved
For any length of reel, and any sums of its windows:
- Every frame is in exactly one stretch.
- A window that was judged unrelated is never combined, and both its tracks are kept. A stretch
  that's called unrelated is always separated.
- A window whose channels were judged related is only combined if their measured correlation is
  positive after the plan's flip and realignment.
- No stretch but the first starts at a silent window.
- A track is only dropped where it's called dead. That takes a window in which the other track
  sounds, at least 20 dB above it. In each window of that stretch, the dropped track is silent or
  at least 20 dB down.

It's also proved, from the sums, that a window is judged silent exactly when neither track is above
the level of silence.

## What's only tested
- The vector sums equal a plain version's, at both depths and both widths of vector, for random and
  extreme samples. Skipping the delayed products doesn't change how a window is judged.
- Measuring correlations, and so recognizing each arrangement, and telling leakage from a soft
  program of a track's own. All of the test sound is made up, and none is from a real tape.
- The search finds the same division as a plain version that keeps every window. Adding silent
  windows never changes how the rest is divided.
- Reading reels, and handing each window to the search once and in order.
- Reading options, converting decibels, and printing the plan.
