// Each arrangement is recognized, and each change between two starts a row.
import server/scenarios { run_command, write_file }
import ../main { with_tool }
import ../pcm { Depth }
import ../signals { delayed, encode, encode_as_loud, level, mixed, noise, scaled }
import ./reels { SmallDelay, hiss, program, reel_of, second }
import ./runs { brief_rows, low_rate_options, mono_verdict, options, planned }

type SlowRate = Int where 1000 <= it <= 1100
type Windows = Int where 0 <= it <= 70

test "each arrangement is recognized, at each depth" with scenarios {
  (a, b, c) = (program(1), program(2), program(3))
  cases: List<(List<Int>, List<Int>, Str)> = [
    (hiss(1), hiss(2), "silent,keep both"),
    (a, a, "mono,combine"),
    (a, delayed(a, 2), "mono,realign right 2 earlier; combine"),
    (a, scaled(a, -100), "reversed mono,flip right; combine"),
    (a, delayed(scaled(a, -70), -3), "reversed mono,flip right; realign right 3 later; combine"),
    (mixed(a, b), mixed(a, c), "stereo,keep both"),
    (mixed(a, b), scaled(mixed(a, c), -100), "reversed stereo,flip right; keep both"),
    (a, b, "unrelated,separate"),
    (a, hiss(2), "dead right,keep left"),
    (hiss(2), a, "dead left,keep right"),
  ]

  (left, right, verdict) = cases[each(0..10)]
  depth = each(Depth.all)
  input = encode_as_loud(left, right, depth)
  with_tool(() => {
    expect run_command("{options} --bits {depth.bits} -", input)
      == planned(["-,0,8000,0:00:00.0,0:00:04.0,{verdict}"])
  })
}

// The tracks correlate by about 0.94, and all that differs between them is silent.
test "soft mono under hiss is mono" with scenarios {
  soft = noise(4 * second, 400, 1)
  left = mixed(soft, noise(4 * second, 100, 2))
  right = mixed(delayed(soft, 2), noise(4 * second, 100, 3))
  with_tool(() => {
    expect run_command("{options} -", encode(left, right))
      == planned(["-,0,8000,0:00:00.0,0:00:04.0,mono,realign right 2 earlier; combine"])
  })
}

test "one sound on both tracks is mono at any level, with or without hiss" (
  seed: u32,
  delay: SmallDelay,
  is_reversed: Bool,
) with scenarios {
  with_tool(() => {
    // Each sound is above the level of silence, and the difference between two hisses is below it.
    for peak in [250, 400, 700, 8000] {
      sound = noise(second, peak, seed)
      late = delayed(scaled(sound, if is_reversed { -100 } else { 100 }), delay)
      for hiss_peak in [0, 50, 100] {
        left = mixed(sound, noise(second, hiss_peak, u64(seed) + 1))
        right = mixed(late, noise(second, hiss_peak, u64(seed) + 2))
        expect run_command("{options} -", encode(left, right))
          == planned(["-,0,2000,0:00:00.0,0:00:01.0,{mono_verdict(delay, is_reversed)}"])
      }
    }
  })
}

// As they stand, these tracks only correlate by chance.
test "reversed stereo with one track late is reversed throughout" with scenarios {
  (a, b, c) =
    (noise(30 * second, 8000, 1), noise(30 * second, 8000, 2), noise(30 * second, 8000, 3))
  with_tool(() => {
    expect run_command("{options} -", encode(mixed(a, b), delayed(scaled(mixed(a, c), -100), 2)))
      == planned(["-,0,60000,0:00:00.0,0:00:30.0,reversed stereo,flip right; keep both"])
  })
}

test "stereo has its own polarity, whichever track is late" (seed: u32, delay: SmallDelay)
    with scenarios {
  with_tool(() => {
    // Each reel is one window, so none can be outvoted by its neighbors.
    for i in 0..4 {
      first = u64(seed) + u64(3 * i)
      common = noise(1000, 8000, first)
      left = mixed(common, noise(1000, 8000, first + 1))
      right = delayed(mixed(common, noise(1000, 8000, first + 2)), delay)
      expect run_command("{options} -", encode(left, right))
        == planned(["-,0,1000,0:00:00.0,0:00:00.5,stereo,keep both"])
      expect run_command("{options} -", encode(left, scaled(right, -100)))
        == planned(["-,0,1000,0:00:00.0,0:00:00.5,reversed stereo,flip right; keep both"])
    }
  })
}

test "a reel that changes has a row for each stretch" with scenarios {
  left = hiss(1) + program(1) + hiss(2) + program(2) + [7]
  right = hiss(3) + program(1) + hiss(4) + program(3) + [7]
  with_tool(() => {
    write_file("a,b", encode(left, right))
    expect run_command("{options} a,b") == planned([
      `"a,b",0,24000,0:00:00.0,0:00:12.0,mono,combine`,
      `"a,b",24000,32001,0:00:12.0,0:00:16.0,unrelated,separate`,
    ])
  })
}

test "a change is found at its window, at any rate and length, in a file or a stream" (
  rate: SlowRate,
  before: Windows,
  left_over: u8,
) with scenarios {
  // At these rates a read takes about 32 windows.
  change = (8 + before) * (rate / 2)
  frames = change + 8 * (rate / 2) + left_over
  (left, other) = (noise(frames, 8000, 1), noise(frames, 8000, 2))
  input = encode(left, left[..change] + other[change..])
  with_tool(() => {
    write_file("x", input)
    for name in ["x", "-"] {
      rows = run_command("--rate {rate} {name}", input).stdout.lines()
      expect rows.size == 3
      expect rows[1].starts_with("{name},0,{change},") and rows[1].ends_with(",mono,combine")
      expect rows[2].starts_with("{name},{change},{frames},") and rows[2].ends_with(",separate")
    }
  })
}

test "half a second of another program is left out of a mix" with scenarios {
  left = program(1) + noise(1000, 8000, 2) + program(1)
  right = program(1) + noise(1000, 8000, 3) + program(1)
  with_tool(() => {
    expect run_command("{options} -", encode(left, right)) == planned([
      "-,0,8000,0:00:00.0,0:00:04.0,mono,combine",
      "-,8000,9000,0:00:04.0,0:00:04.5,unclear,keep both",
      "-,9000,17000,0:00:04.5,0:00:08.5,mono,combine",
    ])
  })
}

// The left track is at about -49 dBFS there and the right at -51, so their average is at -70.
test "faint sound isn't combined with a silent track that opposes it" with scenarios {
  faint = noise(4 * second, 205, 2)
  left = program(1) + faint + program(1)
  right = program(1) + scaled(faint, -80) + program(1)
  with_tool(() => {
    expect run_command("{options} -", encode(left, right)) == planned([
      "-,0,8000,0:00:00.0,0:00:04.0,mono,combine",
      "-,8000,16000,0:00:04.0,0:00:08.0,unclear,keep both",
      "-,16000,24000,0:00:08.0,0:00:12.0,mono,combine",
    ])
  })
}

test "at an odd rate, a pause belongs to the stretch before it, or else to the first"
    with scenarios {
  talk = level(1000, 0) + noise(4000, 10_000, 1) + level(3000, 0)
  input = encode(talk + noise(4321, 10_000, 2), talk + noise(4321, 10_000, 3))
  with_tool(() => {
    expect run_command("--rate 1001 --max-delay 8 -", input) == planned([
      "-,0,8000,0:00:00.0,0:00:07.9,mono,combine",
      "-,8000,12321,0:00:07.9,0:00:12.3,unrelated,separate",
    ])
  })
}

test "one of two programs may pause for ten seconds, but is dead after a last twenty"
    with scenarios {
  pause = reel_of([(:programs, 4000), (:dead, 10_000), (:programs, 4000)])
  over = reel_of([(:programs, 4000), (:dead, 20_000)])
  with_tool(() => {
    expect brief_rows(low_rate_options, pause) == ["18000,unrelated,separate"]
    expect brief_rows(low_rate_options, over)
      == ["4000,unrelated,separate", "24000,dead right,keep left"]
  })
}
