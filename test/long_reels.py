#!/usr/bin/env python3
# Runs full-size reels through the built program, $PROGRAM, and compares their whole plans.
# It takes seconds with an optimized build, and minutes with a development one.
import math
import os
import random
import subprocess


def noise(frames, peak, seed):
    rng = random.Random(seed)
    return [rng.randint(-peak, peak) for _ in range(frames)]


def rolled_off(samples, corner, rate):
    """What's left after a channel whose bass rolls off at this many hertz."""
    low, left = 0, []
    for sample in samples:
        low += (sample - low) * math.tau * corner / rate
        left.append(sample - low)
    return left


def encode(left, right, bits):
    return b"".join(
        sample.to_bytes(bits // 8, "little", signed=True)
        for frame in zip(left, right)
        for sample in frame
    )


def expect_plan(options, pieces, rows):
    command = [os.environ["PROGRAM"], *options.split(), "-"]
    with subprocess.Popen(command, stdin=subprocess.PIPE, stdout=subprocess.PIPE) as program:
        for piece in pieces:
            program.stdin.write(piece)
        printed = program.communicate()[0].decode()
    assert program.returncode == 0, f"{options}: exit code {program.returncode}"
    assert printed.splitlines()[1:] == rows, f"{options}: the plan was\n{printed}"


def expect_plan_of_file(options, pieces, rows):
    """A file is cut into parts, which several cores read at once."""
    with open("reel", "wb") as file:
        file.writelines(pieces)
    command = [os.environ["PROGRAM"], *options.split(), "reel", "reel"]
    printed = subprocess.run(command, stdout=subprocess.PIPE, text=True, check=True).stdout
    os.remove("reel")
    assert printed.splitlines()[1:] == 2 * ["reel" + row[1:] for row in rows], printed


def check_an_hour(rate, bits, expect=expect_plan):
    """Six passages of ten minutes, each of which ends with a minute of hiss."""
    peak = 1 << (bits - 2)
    a, b, c = (noise(rate, peak, seed) for seed in (1, 2, 3))
    hiss_left, hiss_right = (noise(rate, peak // 500, seed) for seed in (4, 5))
    passages = [
        (a, a, "mono,combine"),
        (a, b, "unrelated,separate"),
        (a, [-sample for sample in a], "reversed mono,flip right; combine"),
        (a, hiss_right, "dead right,keep left"),
        (a, a[-7:] + a[:-7], "mono,realign right 7 earlier; combine"),
        ([(x + y) // 2 for x, y in zip(a, b)], [(x + y) // 2 for x, y in zip(a, c)],
         "stereo,keep both"),
    ]

    pause = encode(hiss_left, hiss_right, bits)
    seconds, rows = [], []
    for i, (left, right, verdict) in enumerate(passages):
        seconds += [encode(left, right, bits)] * 540 + [pause] * 60
        frames = f"{i * 600 * rate},{(i + 1) * 600 * rate}"
        times = ",".join(f"{n // 6}:{n % 6}0:00.0" for n in (i, i + 1))
        rows.append(f"-,{frames},{times},{verdict}")

    expect(f"--rate {rate} --bits {bits}", seconds, rows)


def check_folding(expect):
    """An hour of mono with a dropout each minute, and then two programs for a second, and mono."""
    rate = 48_000
    a, b = (noise(rate, 8000, seed) for seed in (1, 2))
    mono, dead, programs = (encode(a, right, 16) for right in (a, [0] * rate, b))
    seconds = ([mono] * 28 + [dead] * 4 + [mono] * 28) * 60 + [programs] + [mono] * 60
    rows = [
        f"-,0,{3600 * rate},0:00:00.0,1:00:00.0,mono,combine",
        f"-,{3600 * rate},{3601 * rate},1:00:00.0,1:00:01.0,unclear,keep both",
        f"-,{3601 * rate},{3661 * rate},1:00:01.0,1:01:01.0,mono,combine",
    ]
    expect("--shortest 5", seconds, rows)


def check_line_up_tones(sign, verdict):
    """Ten seconds each of 1 kHz, 10 kHz and a program, all 0.3 of a frame late."""
    rate = 48_000

    def tone(hertz):
        left, right = (
            [round(8000 * math.sin(math.tau * hertz * (i - late) / rate)) for i in range(rate)]
            for late in (0, 0.3)
        )
        return encode(left, [sign * sample for sample in right], 16)

    sound = noise(rate, 8000, 1)
    late = [sign * (7 * sound[i] + 3 * sound[i - 1]) // 10 for i in range(rate)]
    smooth = ([sum(track[i - j] for j in range(4)) for i in range(rate)] for track in (sound, late))
    seconds = [tone(1000)] * 10 + [tone(10_000)] * 10 + [encode(*smooth, 16)] * 10
    expect_plan_of_file("", seconds, [f"-,0,{30 * rate},0:00:00.0,0:00:30.0,{verdict}"])


def check_bass_line(late, verdict):
    """Ten minutes of bass through unlike channels, with a soft note over it a third of the time."""
    rate = 48_000

    def sound(i, peak):
        turns = math.tau * i / rate
        return 8000 * math.sin(60 * turns) + peak * math.sin(2000 * turns)

    def track(corner, late, peak):
        played = rolled_off([sound(i - late, peak) for i in range(-rate, rate)], corner, rate)
        return [round(sample) for sample in played[rate:]]

    bass, both = (encode(track(20, 0, peak), track(30, late, peak), 16) for peak in (0, 150))
    seconds = ([bass] * 4 + [both] * 2) * 100
    expect_plan_of_file("", seconds, [f"-,0,{600 * rate},0:00:00.0,0:10:00.0,{verdict}"])


def check_voice_over_bass(late, bits, verdict):
    """Ten minutes of a voice that's full, halved and off in turn, over bass, with hiss."""
    rate = 48_000
    notes = [(440, 2000), (1000, 1000), (3000, 300)]

    def sound(i):
        turns = math.tau * i / rate
        voice = sum(peak * math.sin(hertz * turns) for hertz, peak in notes)
        return 4000 * math.sin(100 * turns) + voice * (1, 1, 0.5, 0)[2 * i // rate % 4]

    def track(corner, late, seed):
        played = rolled_off([sound(i - late) for i in range(-rate, 2 * rate)], corner, rate)
        rng = random.Random(seed)
        return [round((sample + rng.gauss(0, 33)) * (1 << (bits - 16))) for sample in played][rate:]

    phrase = encode(track(20, 0, 1), track(24, late, 2), bits)
    expect_plan_of_file(
        f"--bits {bits}", [phrase] * 300, [f"-,0,{600 * rate},0:00:00.0,0:10:00.0,{verdict}"]
    )


def check_weaving(middle, verdict):
    """An hour of mono with pauses, whose delay goes a frame each way and back in four seconds."""
    rate = 48_000
    white = noise(rate // 2 + 8, 2000, 1)
    talk = [sum(white[i:i + 8]) for i in range(rate // 2)]
    cycle = [
        encode(talk, talk[-late:] + talk[:-late], 16)
        for late in (middle + off for off in (0, 1, 1, 1, 0, -1, -1, -1))
    ]
    rng, pause = random.Random(2), bytes(2 * rate)
    windows = [pause if rng.random() < 0.3 else cycle[i % 8] for i in range(7200)]
    expect_plan_of_file("", windows, [f"-,0,{3600 * rate},0:00:00.0,1:00:00.0,{verdict}"])


def check_the_largest_sums(bits):
    """The longest window that the options allow, with the loudest samples and the most delays."""
    frames = 767_999
    rng = random.Random(6)
    left = [rng.choice((-(1 << (bits - 1)), (1 << (bits - 1)) - 1)) for _ in range(frames)]
    right = [~sample for sample in left[128:] + left[:128]]
    verdict = "reversed mono,flip right; realign right 128 later; combine"
    expect_plan(
        f"--rate 768000 --bits {bits} --max-delay 128 --silence -1",
        [encode(left, right, bits)],
        [f"-,0,{frames},0:00:00.0,0:00:00.9,{verdict}"],
    )


check_an_hour(48_000, 16)
check_an_hour(96_000, 24)
check_an_hour(44_100, 16, expect_plan_of_file)
check_folding(expect_plan)
check_folding(expect_plan_of_file)
check_line_up_tones(1, "mono,combine")
check_line_up_tones(-1, "reversed mono,flip right; combine")
check_bass_line(0, "mono,combine")
check_bass_line(8, "mono,realign right 8 earlier; combine")
check_voice_over_bass(0, 16, "mono,combine")
check_voice_over_bass(3, 24, "mono,realign right 3 earlier; combine")
check_weaving(4, "mono,realign right 4 earlier; combine")
check_the_largest_sums(16)
check_the_largest_sums(24)
