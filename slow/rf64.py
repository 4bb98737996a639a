#!/usr/bin/env python3
# Copies the shortest reel that's too long for a WAV file, with the built program, $PROGRAM. Run it
# in an empty folder, on a disk with 5 GB free. The reel is blank but for its last frame.
import os
import shutil
import struct
import subprocess
import time

command = [os.environ["PROGRAM"], "--copies", "out", "reel.raw"]
frames = 1_073_741_815
size = 4 * frames
with open("reel.raw", "wb") as file:
    file.seek(size - 4)
    file.write(b"\1\0\2\0")

# A run that's killed leaves only a hidden draft, which doesn't hinder the next.
with subprocess.Popen(command, stdout=subprocess.DEVNULL) as program:
    while program.poll() is None and not (os.path.isdir("out") and os.listdir("out")):
        time.sleep(0.01)
    program.kill()
[draft] = os.listdir("out")
assert draft.startswith(".tapecheck-"), draft

printed = subprocess.run(command, stdout=subprocess.PIPE, text=True, check=True).stdout
assert printed.splitlines()[1:] == [f"reel.raw,0,{frames},0:00:00.0,6:12:49.6,silent,keep both"]
assert sorted(os.listdir("out")) == [draft, "reel.wav"]
assert os.path.getsize("out/reel.wav") == 80 + size
with open("out/reel.wav", "rb") as copy:
    assert struct.unpack("<4sI4s 4sIQQQI 4sIHHIIHH 4sI", copy.read(80)) == (
        *(b"RF64", 0xFFFFFFFF, b"WAVE"),
        *(b"ds64", 28, 72 + size, size, frames, 0),
        *(b"fmt ", 16, 1, 2, 48_000, 192_000, 4, 16),
        *(b"data", 0xFFFFFFFF),
    )
    copy.seek(-8, os.SEEK_END)
    assert copy.read() == b"\0\0\0\0\1\0\2\0"
shutil.rmtree("out")
os.remove("reel.raw")
