// What `--copies` makes, and which reels it refuses. copying_faults.tests has things go wrong.
import server/scenarios { CommandResult, read_file_bytes, run_command, write_file }
import ../main { with_tool }
import ../pcm { Depth }
import ../signals { bright_speech, delayed, encode, level, mixed, noise, scaled }
import ./reels { FewWindows, Passage }
import ./runs {
  copy_options, expect_copies_as_printed, files_in, flac_message, low_rate_options, planned,
  refused, wav_of,
}

test "--copies prints the plan, and makes one copy of a reel or two" with scenarios {
  (talk, a, b) = (bright_speech(2000, 1), noise(4000, 8000, 2), noise(4000, 8000, 3))
  first = noise(4000, 8000, 4)
  with_tool(() => {
    write_file("tapes/talk.raw", encode(talk, talk))
    write_file("two.raw", encode(first + a, delayed(scaled(first, -100), 2) + b))
    expect run_command("{copy_options} out/new tapes/talk.raw two.raw") == planned([
      "tapes/talk.raw,0,2000,0:00:00.0,0:00:02.0,mono,combine",
      "two.raw,0,4000,0:00:00.0,0:00:04.0,reversed mono,flip right; realign right 2 earlier; combine",
      "two.raw,4000,8000,0:00:04.0,0:00:08.0,unrelated,separate",
    ])

    expect files_in("out/new") == ["talk.wav", "two.left.wav", "two.right.wav"]
    expect read_file_bytes("out/new/talk.wav") == wav_of(talk, talk)
    expect read_file_bytes("out/new/two.left.wav") == wav_of(first + a, first + a)
    expect read_file_bytes("out/new/two.right.wav") == wav_of(first + b, first + b)
    for name in ["out/new/talk.wav", "out/new/two.right.wav"] {
      expect run_command(name)
        == refused("{name}: this is a WAV file, and only raw samples can be read")
    }

    // A second run only does what's new.
    write_file("dead.01", encode(talk, level(2000, 0)))
    expect run_command("{copy_options} out/new tapes/talk.raw dead.01 two.raw") == CommandResult {
      ..planned(["dead.01,0,2000,0:00:00.0,0:00:02.0,dead right,keep left"]),
      exit_code: 1,
      stderr: "tapecheck: tapes/talk.raw: out/new/talk.wav already exists\n"
        + "tapecheck: two.raw: out/new/two.left.wav already exists\n",
    }

    expect read_file_bytes("out/new/dead.01.wav") == wav_of(talk, talk)
  })
}

test "each copy is what its printed rows give by hand" (
  passages: (Passage, Passage, Passage),
  windows: FewWindows,
  ending: (i16, i16),
  depth: Depth,
) with scenarios {
  bytes = [passages.0, passages.1, passages.2].flat_map(one => one.frames(windows, u64(Int(one))))
  frames = List.filled_by(bytes.size / 4, i => Depth.bits16.frame_at(bytes, i))
    + [(Int(ending.0), Int(ending.1))]
  percent = if depth is :bits16 { 100 } else { 25_555 }
  with_tool(() => {
    expect_copies_as_printed(
      scaled(frames.map(frame => frame.0), percent),
      scaled(frames.map(frame => frame.1), percent),
      depth,
    )
  })
}

// The first stretch is copied in two pieces, and the second of them may be shorter than the delay.
test "a realignment reaches across the pieces of a stretch, but not into the next" with scenarios {
  (frames, delay, tail) =
    each((33_000, 8, 4000), (33_000, -8, 4000), (32_771, 5, 0), (32_771, -5, 0))
  (a, b, c) = (noise(frames, 30_000, 1), noise(tail, 30_000, 2), noise(tail, 30_000, 3))
  late = mixed(delayed(a, delay), noise(frames, 1000, 4))
  with_tool(() => {
    expect_copies_as_printed(b + a + b, c + late + c, :bits16)
    expect run_command("{low_rate_options} x").stdout.contains("realign right {delay.abs()}")
  })
}

test "of reels with one name, the first that isn't refused gets the copy" with scenarios {
  (a, b) = (noise(2000, 8000, 1), noise(2000, 8000, 2))
  with_tool(() => {
    write_file("a/side1.raw", encode(a, a)[1..])
    write_file("b/side1.raw", encode(b, scaled(b, -100)))
    write_file("c/side1.raw", encode(a, b))
    expect run_command("{copy_options} out a/side1.raw b/side1.raw c/side1.raw") == CommandResult {
      ..planned(["b/side1.raw,0,2000,0:00:00.0,0:00:02.0,reversed mono,flip right; combine"]),
      exit_code: 1,
      stderr: "tapecheck: a/side1.raw: the last frame is incomplete: check --bits, and that the file is whole\n"
        + "tapecheck: c/side1.raw: out/side1.wav already exists\n",
    }

    expect files_in("out") == ["side1.wav"] and read_file_bytes("out/side1.wav") == wav_of(b, b)
  })
}

test "copies can go beside their reels, and beside older files" with scenarios {
  a = noise(2000, 8000, 1)
  master = encode(a, level(2000, 0))
  with_tool(() => {
    write_file("talk.raw", encode(a, a))
    write_file("talk.left.wav", "an older copy")
    write_file("master.wav", master)
    write_file("rev.raw", encode(a, scaled(a, -100)))
    expect run_command("{copy_options} . talk.raw master.wav rev.raw") == CommandResult {
      ..planned([
        "master.wav,0,2000,0:00:00.0,0:00:02.0,dead right,keep left",
        "rev.raw,0,2000,0:00:00.0,0:00:02.0,reversed mono,flip right; combine",
      ]),
      exit_code: 1,
      stderr: "tapecheck: talk.raw: talk.left.wav already exists\n",
    }

    expect read_file_bytes("talk.left.wav") == "an older copy".bytes
    expect read_file_bytes("talk.wav") is none and read_file_bytes("master.wav") == master
    expect read_file_bytes("master.wav.wav") == wav_of(a, a)
  })
}

test "only a good reel in an ordinary file is copied" with scenarios {
  (name, message) = each(
    ("-", "only an ordinary file can be copied"),
    ("tapes", "only an ordinary file can be copied"),
    ("/dev/null", "only an ordinary file can be copied"),
    ("x", "no such file or folder"),
    ("tapes/empty", "there are no samples"),
    ("tapes/flac", flac_message),
  )

  both = encode(noise(2000, 8000, 1), noise(2000, 8000, 2))
  with_tool(() => {
    write_file("tapes/empty", "")
    write_file("tapes/flac", "fLaC")
    write_file("both.raw", both)
    expect run_command("{copy_options} out {name} both.raw", both) == CommandResult {
      ..planned(["both.raw,0,2000,0:00:00.0,0:00:02.0,unrelated,separate"]),
      exit_code: 1,
      stderr: "tapecheck: {name}: {message}\n",
    }

    expect files_in("out") == ["both.left.wav", "both.right.wav"]
  })
}

test "if there can be no folder for the copies, nothing is printed" with scenarios {
  folder = each("out", "out/new")
  with_tool(() => {
    write_file("talk.raw", encode([1], [1]))
    write_file("out", "not a folder")
    result = run_command("{copy_options} {folder} talk.raw")
    expect result.exit_code == 3
      and result.stdout == ""
      and result.stderr.contains("isn't a folder")
  })
}

test "a 24-bit reel is copied at the longest delay that's tried" with scenarios {
  sound = noise(2000, 2_700_000, 1)
  with_tool(() => {
    expect_copies_as_printed(sound, delayed(sound, -8), :bits24)
    expect run_command("{copy_options} again --bits 24 x")
      == planned(["x,0,2000,0:00:00.0,0:00:02.0,mono,realign right 8 later; combine"])
  })
}
