# Reviews

## 2027-01-07, of commit 79d4bd8

### Bug: with `--shortest`, a four-second jingle can put an hour of mono out of phase
The input is a mono reel with a dropout about once a minute, and one jingle in reversed stereo:

    import random, struct
    def part(seconds, right):
        frames = []
        for _ in range(seconds * 1000):
            a, b = random.randint(-5000, 5000), random.randint(-5000, 5000)
            frames.append(struct.pack("<hh", a, right(a, b)))
        return b"".join(frames)
    mono, dead, jingle = (lambda a, b: a), (lambda a, b: 0), (lambda a, b: b - a)
    talk = (part(50, mono) + part(4, dead)) * 60
    open("talk.raw", "wb").write(part(120, mono) + part(4, jingle) + talk + part(120, mono))

**The right answer** has `mono,combine` from 0:02:04 to the end. TICKET.md makes the whole reel one
row of mono. Keeping the jingle's own row is fair, since combining would cancel it, but that's no
reason to change the mono after it. Without `--shortest`, all of that mono is `mono,combine` too.

**What it did,** with exit 0 and no warning:

    $ tapecheck --rate 1000 --shortest 60 --copies out talk.raw
    talk.raw,0,120000,0:00:00.0,0:02:00.0,mono,combine
    talk.raw,120000,3364000,0:02:00.0,0:56:04.0,reversed stereo,flip right; keep both
    talk.raw,3364000,3484000,0:56:04.0,0:58:04.0,mono,combine

In out/talk.wav, left plus right is exactly 0 in all 50 minutes of that row's mono, so it's silent
on one loudspeaker. If the jingle is two programs (`lambda a, b: b`), the same 54 minutes are
`unrelated,separate`. A reel at 48 kHz with 120 s of mono, the jingle and 50 s of mono shows it too.

NOTES.md does say that short stretches are folded into one that stays, and a test expects it. I count
it as a bug all the same: the result is neither what the ticket asks for nor the safe plan that it
started from, and NOTES.md's open questions don't put this to the owner.

### For the owner to decide
Each of these follows a written rule or limit. I saw each one, and each could hurt a user.
1. **Some short rows remain.** With `--shortest 60`, four seconds of reversed mono or two programs
   within mono keep a row, as does mono within a dead track. The ticket folds them all. These are
   NOTES.md's open questions.
2. **The folds that the ticket asks for can harm a copy,** for as long as `--shortest`. At 60, fifty
   seconds of mono after reversed stereo are flipped out of phase, of stereo after mono are mixed
   down, and of two programs after stereo get no separate copies.
3. **Some high line-up tones are still called reversed,** since they just miss the rule for a steady
   pitch. At 44.1 kHz, 15 kHz with the right track 0.35 to 0.6 of a frame late is `reversed mono`,
   and is flipped, realigned and combined. So is 16 kHz at 48 kHz, half a frame late. At 48 kHz,
   8 kHz 2.5 frames late is `reversed stereo`, and with `--shortest 60`, a minute of it flips the 50
   seconds of mono after it. `--max-delay 32` made the 15 kHz tone `unclear`. A low held note from
   spaced microphones is flipped too, as README.md says.
4. **A reel that's rewritten during its copying, with its size and modification time kept,** isn't
   refused. Ten seconds of two programs, written over mono, were mixed in the copy, with exit 0.
5. **Soft or brief sound is lost.** A second program at -51 dBFS is dropped as a dead track, as is
   40 ms at -41 dBFS. Within mono, 0.15 s of reversed sound is combined, and so are two seconds of
   two programs that correlate by 0.35.
6. **Wrong plans with no warning.** These are all `unrelated,separate`: mono with a delay of 12
   frames, a dead track with hiss at -47 dBFS, a wrong `--bits`, an AU file, and a FLAC signature
   behind an ID3 tag. `- /dev/stdin` gives two wrong plans, with exit 0.

### Noticed, but harmless
README.md says that without `--shortest`, memory doesn't grow with a reel's length. It does a little
where steady pitches keep interrupting a stretch. For a plan of one row at `--rate 1000 --max-delay
8`, it was 4 MB for two hours and 12 MB for a day.

### Tried, with nothing wrong
All of this was with a release build, on a processor with AVX-512, and with made-up sound.
- About 39,000 random reels from 19 kinds of passage, at both depths and an odd rate. A file and a
  pipe gave the same folded plan. It matched my own model of NOTES.md's folding, which left out
  folds into realigned mono. About 980 of the copies matched their plans, sample for sample.
- 1,500 extreme reels: from one frame long, at full scale, up to 768 kHz, and at each option's ends.
- Wrong values of `--shortest`, odd names for reels and folders, links, pipes, two reels with one
  name, 5,000 reels in a run, a day-long reel, and the program's own output as a reel.
- A reel that's cut, edited, extended or replaced during a run, a name that's taken meanwhile, a
  kill, a removed folder, a failed write, a full standard output, and four runs in one folder.
- strace showed no file read but the reels, apart from the runtime's own under /proc and /sys.

## 2027-01-07, a second review, of commit f4a93d5
This one looked at what a tape machine does to sound, and at what the first left out. The first
review's bug is still there. All of the sound was made up.

### Bug 1: bass-heavy mono is realigned though it has no delay, and the copy loses sound
The input is one mono signal on both tracks, with no delay. The two playback channels only differ in
where their bass rolls off, 20 Hz and 30 Hz, which makes half a decibel of difference at 60 Hz:

    import math, struct
    def track(corner):
        low = 0
        for i in range(48000 * 20):
            t = 2 * math.pi * i / 48000
            x = 8000 * math.sin(60 * t) + 1000 * math.sin(440 * t) + 150 * math.sin(3000 * t)
            low += (x - low) * 2 * math.pi * corner / 48000
            yield round(x - low)
    frames = zip(track(20), track(30))
    open("bass.raw", "wb").write(b"".join(struct.pack("<hh", *f) for f in frames))

**The right answer** is `mono,combine`, or at worst `keep both`. Rule 7 says that channels are never
combined in a way that cancels their sound. The 3 kHz note is in phase on the two tracks, and lasts
the whole reel. With `--max-delay 0`, the plan is `mono,combine` and the copy has all of it.

**What it did,** with exit 0 and no warning:

    $ tapecheck --copies out bass.raw
    bass.raw,0,960000,0:00:00.0,0:00:20.0,mono,realign right 8 later; combine

In out/bass.wav, the 3 kHz note is 55 dB down. That note is soft, but it needn't be. A voice at
about -42 dBFS, 18 dB under a bass line, got `realign right 7 later` through the same channels, and
lost 9 to 17 dB from 2.7 to 3.4 kHz. At 12 dB under, it got 2 frames and lost 10 dB at 12 kHz, or 7
frames with roll-offs of 20 and 40 Hz. Speech and music without such bass were planned rightly.

The proved part of rule 7 allows this, since the bass keeps the whole half second's correlation high.
But README.md's limits don't name it, and here the realignment itself does the harm.

### Bug 2: mono whose delay wanders by less than a frame is called stereo
The input is mono with the right track 0.2 to 0.8 of a frame late, as when a tape weaves at the head:

    import math, random, struct
    random.seed(1)
    x = [0]
    for _ in range(48000 * 60):
        x.append(0.95 * x[-1] + random.gauss(0, 1000))
    with open("wander.raw", "wb") as out:
        for i in range(48000 * 60):
            late = 0.5 + 0.3 * math.sin(2 * math.pi * i / 48000 / 4)
            out.write(struct.pack("<hh", int(x[i + 1]), int(x[i + 1] + late * (x[i] - x[i + 1]))))

**The right answer** is mono, realigned by 0 or 1. NOTES.md says that channels are mono from a
correlation of 0.97 at their best delay. Each of the 120 half seconds is called mono when it's
checked as a reel of its own, and no written limit covers a delay that's within `--max-delay`.

**What it did,** with exit 0. No sound is lost, but the catalogue is wrong, and nothing is combined:

    $ tapecheck wander.raw
    wander.raw,0,2880000,0:00:00.0,0:01:00.0,stereo,keep both

It's the same from 4.2 to 4.8 frames late, where the copy keeps that delay. With a cycle of 23
seconds, ten minutes of mono speech were 96% `stereo` for a wander of one frame each way. For 0.3
each way they were mono, but in 62 rows.

### For the owner to decide
1. **Half a second is enough to set off the first review's bug.** A reel with a dead right track,
   and a click on it every 50 seconds, has 121 rows. With `--shortest 60`, all 50 minutes from the
   first click on are `unclear,keep both`, so the copy plays on one side only.
2. **One short row that stays can stop all folding before it.** Take 27 minutes of mono with a
   dropout every 54 seconds, then four seconds of two programs, then two minutes of mono. With
   `--shortest 60`, all 61 rows remain, as NOTES.md says. The ticket makes one.
3. **Two programs with crosstalk may not be separated.** With the second 20 dB under the first, and
   the first leaking into it at -30 dB, half or more of the reel was `stereo,keep both`. That follows
   from the threshold of 0.3. With the second 10 dB under, all of it was separated.
4. **A read that ends early is taken for the reel's end.** When strace made one read return nothing,
   a reel of 240,000 frames got a row and copies of 5,120, with exit 0, though its size never
   changed. That takes a faulty disk or network share. I couldn't cause it by rewriting a reel.

### Tried, with nothing wrong
- Speech, chords and a flute, as mono, reversed mono, stereo, two programs and a dead track with
  leakage, under hiss and hum. Line-up tones from 100 Hz to 20 kHz before sound with the same delay.
- 32,000 random reels, against my own model of which plans spoil what, of where a steady pitch goes,
  and of folding, with about 250 folds into realigned mono. 173 copies matched, sample for sample.
- The sums without AVX-512, by running the built program under valgrind. 320 reels, at both depths
  and up to 768 kHz, got the same plans as with it.
- A real RF64 copy, by slow/rf64.py.
- Failed reads, writes, syncs, locks and renames, injected by strace, and a system without
  `renameat2`, hard links, `flock` or `openat2`. None left a wrong copy or a draft.
- Closed standard streams, pipes that stall for 70 seconds, 128 cores, and `cp -p` over a reel that's
  being copied. With only 36 open files allowed, a run of 100 reels fails with a message.
