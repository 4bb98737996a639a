# Reviews

## 2027-01-07, of commit 79d4bd8

### Bug: with `--shortest`, a four-second jingle can put an hour of mono out of phase
The input is a mono reel with a dropout about once a minute, and one jingle in reversed stereo:

    import random, struct
    def part(seconds, right):
        frames = []
        for _ in range(seconds * 1000):
            a, b = random.randint(-5000, 5000), random.randint(-5000, 5000)
            frames.append(struct.pack("<hh", a, right(a, b)))
        return b"".join(frames)
    mono, dead, jingle = (lambda a, b: a), (lambda a, b: 0), (lambda a, b: b - a)
    talk = (part(50, mono) + part(4, dead)) * 60
    open("talk.raw", "wb").write(part(120, mono) + part(4, jingle) + talk + part(120, mono))

**The right answer** has `mono,combine` from 0:02:04 to the end. TICKET.md makes the whole reel one
row of mono. Keeping the jingle's own row is fair, since combining would cancel it, but that's no
reason to change the mono after it. Without `--shortest`, all of that mono is `mono,combine` too.

**What it did,** with exit 0 and no warning:

    $ tapecheck --rate 1000 --shortest 60 --copies out talk.raw
    talk.raw,0,120000,0:00:00.0,0:02:00.0,mono,combine
    talk.raw,120000,3364000,0:02:00.0,0:56:04.0,reversed stereo,flip right; keep both
    talk.raw,3364000,3484000,0:56:04.0,0:58:04.0,mono,combine

In out/talk.wav, left plus right is exactly 0 in all 50 minutes of that row's mono, so it's silent
on one loudspeaker. If the jingle is two programs (`lambda a, b: b`), the same 54 minutes are
`unrelated,separate`. A reel at 48 kHz with 120 s of mono, the jingle and 50 s of mono shows it too.

NOTES.md does say that short stretches are folded into one that stays, and a test expects it. I count
it as a bug all the same: the result is neither what the ticket asks for nor the safe plan that it
started from, and NOTES.md's open questions don't put this to the owner.

### For the owner to decide
Each of these follows a written rule or limit. I saw each one, and each could hurt a user.
1. **Some short rows remain.** With `--shortest 60`, four seconds of reversed mono or two programs
   within mono keep a row, as does mono within a dead track. The ticket folds them all. These are
   NOTES.md's open questions.
2. **The folds that the ticket asks for can harm a copy,** for as long as `--shortest`. At 60, fifty
   seconds of mono after reversed stereo are flipped out of phase, of stereo after mono are mixed
   down, and of two programs after stereo get no separate copies.
3. **Some high line-up tones are still called reversed,** since they just miss the rule for a steady
   pitch. At 44.1 kHz, 15 kHz with the right track 0.35 to 0.6 of a frame late is `reversed mono`,
   and is flipped, realigned and combined. So is 16 kHz at 48 kHz, half a frame late. At 48 kHz,
   8 kHz 2.5 frames late is `reversed stereo`, and with `--shortest 60`, a minute of it flips the 50
   seconds of mono after it. `--max-delay 32` made the 15 kHz tone `unclear`. A low held note from
   spaced microphones is flipped too, as README.md says.
4. **A reel that's rewritten during its copying, with its size and modification time kept,** isn't
   refused. Ten seconds of two programs, written over mono, were mixed in the copy, with exit 0.
5. **Soft or brief sound is lost.** A second program at -51 dBFS is dropped as a dead track, as is
   40 ms at -41 dBFS. Within mono, 0.15 s of reversed sound is combined, and so are two seconds of
   two programs that correlate by 0.35.
6. **Wrong plans with no warning.** These are all `unrelated,separate`: mono with a delay of 12
   frames, a dead track with hiss at -47 dBFS, a wrong `--bits`, an AU file, and a FLAC signature
   behind an ID3 tag. `- /dev/stdin` gives two wrong plans, with exit 0.

### Noticed, but harmless
README.md says that without `--shortest`, memory doesn't grow with a reel's length. It does a little
where steady pitches keep interrupting a stretch. For a plan of one row at `--rate 1000 --max-delay
8`, it was 4 MB for two hours and 12 MB for a day.

### Tried, with nothing wrong
All of this was with a release build, on a processor with AVX-512, and with made-up sound.
- About 39,000 random reels from 19 kinds of passage, at both depths and an odd rate. A file and a
  pipe gave the same folded plan. It matched my own model of NOTES.md's folding, which left out
  folds into realigned mono. About 980 of the copies matched their plans, sample for sample.
- 1,500 extreme reels: from one frame long, at full scale, up to 768 kHz, and at each option's ends.
- Wrong values of `--shortest`, odd names for reels and folders, links, pipes, two reels with one
  name, 5,000 reels in a run, a day-long reel, and the program's own output as a reel.
- A reel that's cut, edited, extended or replaced during a run, a name that's taken meanwhile, a
  kill, a removed folder, a failed write, a full standard output, and four runs in one folder.
- strace showed no file read but the reels, apart from the runtime's own under /proc and /sys.
