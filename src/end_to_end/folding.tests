// Folding short stretches with `--shortest`.
import server/scenarios { read_file_bytes, run_command, write_file }
import ../main { with_tool }
import ../pcm { Depth }
import ../wav
import ./reels { FewWindows, Passage, reel_of }
import ./runs {
  brief_rows, copy_options, expect_copies_as_printed, files_in, low_rate_options, planned,
}

const fold_options = "{low_rate_options} --shortest 10"

type FewSeconds = Int where 1 <= it <= 6

test "--shortest folds a dropout that's shorter, in a file, a stream or a copy" with scenarios {
  input = reel_of([(:mono, 6000), (:dead, 4000), (:mono, 6000)])
  (more, name) = each(("", "x"), ("", "-"), (" --copies out", "x"))
  kept = each("", " --shortest 0", " --shortest 4", " --shortest 7", " --shortest 3600")
  with_tool(() => {
    write_file("x", input)
    expect run_command("{low_rate_options}{more} --shortest 5 {name}", input)
      == planned(["{name},0,16000,0:00:00.0,0:00:16.0,mono,combine"])
    scenarios.remove_file("out/x.wav")
    expect run_command("{low_rate_options}{more}{kept} {name}", input) == planned([
      "{name},0,6000,0:00:00.0,0:00:06.0,mono,combine",
      "{name},6000,10000,0:00:06.0,0:00:10.0,dead right,keep left",
      "{name},10000,16000,0:00:10.0,0:00:16.0,mono,combine",
    ])
  })
}

test "--shortest folds each reel by itself, by the lengths before any folding" with scenarios {
  with_tool(() => {
    write_file("intro", reel_of([(:mono, 7500), (:stereo, 12_250)]))
    write_file("links", reel_of([
      (:programs, 9000),
      (:mono, 5000),
      (:reversed_mono, 5000),
      (:mono, 9000),
    ]))
    write_file("brief", reel_of([(:mono, 5000), (:reversed_mono, 5000)]))
    write_file("tail", reel_of([(:mono, 8000), (:dead, 4000)]))
    expect run_command("{low_rate_options} intro links brief tail").stdout.lines().size == 11
    expect run_command("{low_rate_options} --shortest 8 intro links brief tail") == planned([
      "intro,0,19750,0:00:00.0,0:00:19.7,stereo,keep both",
      "links,0,19000,0:00:00.0,0:00:19.0,unrelated,separate",
      "links,19000,28000,0:00:19.0,0:00:28.0,mono,combine",
      "brief,0,5000,0:00:00.0,0:00:05.0,mono,combine",
      "brief,5000,10000,0:00:05.0,0:00:10.0,reversed mono,flip right; combine",
      "tail,0,12000,0:00:00.0,0:00:12.0,mono,combine",
    ])
  })
}

test "at an odd rate, eight windows are shorter than four seconds" with scenarios {
  input = reel_of([(:mono, 6000), (:dead, 4000), (:mono, 6000)])
  with_tool(() => {
    expect run_command("--rate 1001 --max-delay 8 --shortest 4 -", input)
      == planned(["-,0,16000,0:00:00.0,0:00:15.9,mono,combine"])
  })
}

test "--shortest never mixes two programs, cancels sound or drops it" with scenarios {
  (around, inside) =
    each((Passage.mono, Passage.programs), (:mono, :reversed_mono), (:dead, :stereo))
  input = reel_of([(around, 20_000), (inside, each(500, 4000)), (around, 20_000)])
  with_tool(() => {
    unfolded = run_command("{low_rate_options} -", input)
    expect unfolded.stdout.lines().size == 4
    expect run_command("{low_rate_options} --shortest 5 -", input) == unfolded
  })
}

test "a short row that stays doesn't take the short ones after it" with scenarios {
  talk: List<(Passage, Int)> = [(:mono, 6000), (:dead, 4000)]
  jingle =
    reel_of([(:mono, 10_000), (:reversed_stereo, 4000)]) + reel_of(talk + talk + [(:mono, 10_000)])
  clicks = reel_of([(:dead, 40_000), (:programs, 500), (:dead, 9000)])
  insert = reel_of([(:mono, 10_000), (:reversed_mono, 4000), (:dead, 4000)]) + reel_of(talk)
  with_tool(() => {
    expect brief_rows(fold_options, jingle)
      == ["10000,mono,combine", "14000,reversed stereo,flip right; keep both", "44000,mono,combine"]
    expect brief_rows(fold_options, clicks)
      == ["40000,dead right,keep left", "40500,unclear,keep both", "49500,dead right,keep left"]
    expect brief_rows(fold_options, insert) == [
      "10000,mono,combine",
      "14000,reversed mono,flip right; combine",
      "18000,dead right,keep left",
      "28000,mono,combine",
    ]
  })
}

test "short mono keeps its row where folding would add or remove its flip" with scenarios {
  with_tool(() => {
    expect brief_rows(fold_options, reel_of([(:reversed_stereo, 10_000), (:mono, 6000)]))
      == ["10000,reversed stereo,flip right; keep both", "16000,mono,combine"]
    expect brief_rows(fold_options, reel_of([(:reversed_mono, 6000), (:stereo, 10_000)]))
      == ["6000,reversed mono,flip right; combine", "16000,stereo,keep both"]
    expect brief_rows(fold_options, reel_of([(:reversed_stereo, 10_000), (:reversed_mono, 8000)]))
      == ["18000,reversed stereo,flip right; keep both"]
  })
}

test "the copies' names follow the folded plan" with scenarios {
  input = reel_of([(:stereo, 11_000), (:programs, 8000), (:stereo, 11_000)])
  with_tool(() => {
    write_file("concert.raw", input)
    expect run_command("{copy_options} whole concert.raw").exit_code == 0
    expect files_in("whole") == ["concert.left.wav", "concert.right.wav"]
    expect run_command("{copy_options} out --shortest 10 concert.raw")
      == planned(["concert.raw,0,30000,0:00:00.0,0:00:30.0,stereo,keep both"])
    expect files_in("out") == ["concert.wav"]
    expect read_file_bytes("out/concert.wav") == wav.header(30_000, 1000, :bits16) + input
  })
}

test "each copy is what its folded rows give by hand" (
  passages: ((Passage, FewWindows), (Passage, FewWindows), (Passage, FewWindows)),
  shortest: FewSeconds,
) with scenarios {
  bytes = Passage.mono.frames(8, 9)
    + [passages.0, passages.1, passages.2].flat_map(((one, windows)) => one.frames(windows, 1))
  frames = List.filled_by(bytes.size / 4, i => Depth.bits16.frame_at(bytes, i))
  with_tool(() => {
    expect_copies_as_printed(frames.map(one => one.0), frames.map(one => one.1), :bits16, shortest)
  })
}
