#!/usr/bin/env python3
# Makes full-size copies with the built program, $PROGRAM, and reads them back with Python's wave.
import os
import random
import shutil
import subprocess
import wave


def encode(left, right, bits):
    return b"".join(
        sample.to_bytes(bits // 8, "little", signed=True)
        for frame in zip(left, right)
        for sample in frame
    )


def plans(options):
    command = [os.environ["PROGRAM"], *options.split(), "--copies", "out", "reel.raw"]
    printed = subprocess.run(command, stdout=subprocess.PIPE, text=True, check=True).stdout
    return [row.split(",")[-1] for row in printed.splitlines()[1:]]


def check_two_passages(rate, bits):
    """A minute of reversed mono with one track late, and then a minute of two programs."""
    rng = random.Random(1)
    top = (1 << (bits - 1)) - 1
    a, b = ([rng.randint(-top - 1, top) for _ in range(rate)] for _ in range(2))
    opposite = [~sample for sample in a]
    with open("reel.raw", "wb") as file:
        file.write(60 * encode(a, opposite[-7:] + opposite[:-7], bits) + 60 * encode(a, b, bits))

    options = f"--rate {rate} --bits {bits}"
    assert plans(options) == ["flip right; realign right 7 earlier; combine", "separate"]

    mixed = [(x + min(-y, top)) // 2 for x, y in zip(a, opposite)]
    ending = mixed[:-7] + a[-7:]
    first = 59 * encode(mixed, mixed, bits) + encode(ending, ending, bits)
    assert sorted(os.listdir("out")) == ["reel.left.wav", "reel.right.wav"]
    for side, track in (("left", a), ("right", b)):
        with wave.open(f"out/reel.{side}.wav") as copy:
            assert copy.getparams()[:4] == (2, bits // 8, rate, 120 * rate), copy.getparams()
            is_right = copy.readframes(121 * rate) == first + 60 * encode(track, track, bits)
            assert is_right, f"{options}: the {side} copy is wrong"
    shutil.rmtree("out")


check_two_passages(44_100, 16)
check_two_passages(96_000, 24)
