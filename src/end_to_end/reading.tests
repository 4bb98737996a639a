// Reading reels whole or in parts, and refusing those that can't be read.
import system { FakeDisk, FakeEnv, FakeLog, FakeStdin, FakeStdout }
import server/scenarios { CommandResult, run_command, write_file }
import ../main { run_main, with_tool }
import ../pcm { Depth }
import ../report
import ../signals { encode, encode_as_loud, level, mixed, noise }
import ./reels { program }
import ./runs { few_delays_options, low_rate_options, options, planned, refused }

const killed = 137  // the exit code when the simulation kills the program

// `reads` has the number of bytes that each read gave.
data FakeRun { result: CommandResult, copy_sizes: List<Int>, reads: List<Int> }

// Runs main on two blank reels, x with this many frames and y with one. The first reads are given
// these answers, which takes plain fakes and not a scenario.
fn run_with_reads(arguments: Str, frames: Size, answers: [Int]) -> FakeRun {
  env = FakeEnv { arguments: arguments.words().map(word => Text(word)), trusts_arguments: true }
  with Fs, Disk, FileInfo, FileControl = FakeDisk.new(),
      Env = take env,
      Log = FakeLog.new(),
      Stdin = FakeStdin.new([0, 0, 0, 0]),
      Stdout = FakeStdout.new() {
    Fs.files["x"] = List.filled(4 * frames, u8(0))
    Fs.files["y"] = [0, 0, 0, 0]
    for count in answers { Disk.read_at_yielding.answer_next(:ok(count)) }
    exit_code = run_main()
    stderr = Log.lines.map(line => Text("{line}\n")).join("")
    FakeRun {
      result: CommandResult { exit_code, stdout: Stdout.out.utf8_lossy(), stderr },
      copy_sizes: Fs.files.filter_map((path, bytes) => {
        if path.starts_with("out/") { some(Int(bytes.size)) } else { none }
      }),
      reads: Disk.read_at_yielding.calls.filter_map(call => {
        if call.result is some(:ok(count)) { some(count) } else { none }
      }),
    }
  }
}

type SomeFrames = Int where 1 <= it <= 9000

test "every frame is covered, wherever the reel ends" with scenarios {
  frames = each(1, 999, 1000, 1001, 1999, 2000, 2001, 3000)
  with_tool(() => {
    result = run_command("{options} -", encode(level(frames, 0), level(frames, 0)))
    expect result.stdout.lines().size == 2 and result.stdout.contains("\n-,0,{frames},")
  })
}

test "a file that's read in parts gets the same plan as a stream" with scenarios {
  frames = each(999, 1000, 16_501, 63_999, 64_000, 64_499, 64_500, 129_001)
  (left, other) = (noise(frames, 8000, 1), noise(frames, 8000, 2))
  right = List.filled_by(frames, i => if i < 9000 or i > 64_200 { left[i] } else { other[i] })
  depth = each(Depth.all)
  input = encode_as_loud(left, right, depth)
  with_tool(() => {
    write_file("x", input)
    streamed = run_command("{few_delays_options} --bits {depth.bits} -", input).stdout
    expect streamed.contains(",{frames},")
    expect run_command("{few_delays_options} --bits {depth.bits} x")
      == CommandResult { stdout: streamed.replace("\n-,", "\nx,") }
  })
}

test "reels are planned in order, and a bad one doesn't stop the rest" with scenarios {
  with_tool(() => {
    write_file("long", encode(program(1) + program(2), program(3) + program(4)))
    write_file("short", encode([0], [0]))
    plans = planned([
      "long,0,16000,0:00:00.0,0:00:08.0,unrelated,separate",
      "-,0,8000,0:00:00.0,0:00:04.0,mono,combine",
      "short,0,1,0:00:00.0,0:00:00.0,silent,keep both",
    ])

    expect run_command("{options} long x - short", encode(program(1), program(1)))
      == CommandResult { ..plans, exit_code: 1, stderr: "tapecheck: x: no such file or folder\n" }
  })
}

test "more files than are open at once are planned in order" with scenarios {
  with_tool(() => {
    var names = "", rows = List<Text>()
    for i in 0..70 {
      write_file("r{i}", List.filled(4 * (1000 + i), u8(0)))
      names.add(" r{i}")
      rows.push("r{i},0,{1000 + i},0:00:00.0,0:00:01.0,silent,keep both")
    }

    names.add(" x r0")
    rows.push(rows[0])
    expect run_command("{few_delays_options}{names}") == CommandResult {
      exit_code: 1,
      stdout: report.header + rows.join("\n") + "\n",
      stderr: "tapecheck: x: no such file or folder\n",
    }
  })
}

test "a reel that can't be read whole gets no plan" with scenarios {
  with_tool(() => {
    expect run_command("x") == refused("x: no such file or folder")
    expect run_command("-") == refused("-: there are no samples")
    expect run_command("{options} -", encode(program(1), program(1)) + [0, 0])
      == refused("-: the last frame is incomplete: check --bits, and that the file is whole")
    expect run_command("-", "RIFF1234WAVEfmt ")
      == refused("-: this is a WAV file, and only raw samples can be read")
  })
}

test "a long file with a flaw gets no plan" with scenarios {
  sound = encode(program(1), program(1))
  with_tool(() => {
    write_file("x", sound + [0, 0])
    expect run_command("{options} x")
      == refused("x: the last frame is incomplete: check --bits, and that the file is whole")
    write_file("x", concat(["RIFF1234WAVE", sound]))
    expect run_command("{options} x")
      == refused("x: this is a WAV file, and only raw samples can be read")
  })
}

test "a reel is refused if a read wrongly reports its end" {
  run = run_with_reads("--copies out x y", 240_000, [4096, 0])
  expect run.result == CommandResult {
    ..planned(["y,0,1,0:00:00.0,0:00:00.0,silent,keep both"]),
    exit_code: 1,
    stderr: "tapecheck: x: reading it gave fewer bytes than its size\n",
  }

  expect run.copy_sizes == [48]
}

// A file is read in parts, or whole if it's short, is copied, or is named beside a stream.
test "whichever read ends early, a reel gets its whole plan and copy, or is refused" (
  frames: SomeFrames,
  share: u8,
) {
  arguments = "--rate 1000 --max-delay 0 " + each("x", "x -", "--copies out x")
  clean = run_with_reads(arguments, frames, [])
  expect clean.result.stdout.contains("\nx,0,{frames},") and not clean.reads.is_empty()

  other_rows = clean.result.stdout.lines().filter(row => not row.starts_with("x,"))
  for i, count in clean.reads {
    // The second answer is for a reader that asks again.
    for ending in [[0, 0], [count * share / 256, 0]] {
      run = run_with_reads(arguments, frames, clean.reads[..i] + ending)
      if run.result.exit_code == 0 {
        expect run.result == clean.result and run.copy_sizes == clean.copy_sizes
      } else {
        expect run.result.exit_code == 1 and run.result.stderr.starts_with("tapecheck: x: ")
        expect run.result.stdout.lines() == other_rows and run.copy_sizes.is_empty()
      }
    }
  }
}

// The first reel has two parts, and they and the other reels are read at the same time.
test "whatever fails, and in any order, a reel gets its own whole plan or none" with scenarios {
  set_time_limit(120s)
  burst = noise(500, 8000, 1)
  quiet = List.filled(4 * 64_000, u8(0))
  plans = [
    "a,0,64500,0:00:00.0,0:01:04.5,mono,combine\n",
    "b,0,1000,0:00:00.0,0:00:01.0,unrelated,separate\n",
    "c,0,500,0:00:00.0,0:00:00.5,dead right,keep left\n",
  ]

  with_tool(() => {
    write_file("a", quiet + encode(burst, burst))
    write_file("b", encode(noise(1000, 8000, 1), noise(1000, 8000, 2)))
    write_file("c", encode(burst, level(500, 0)))
    result = simulate(() => run_command("--rate 1000 --max-delay 0 a b c"))
    read = plans.filter(plan => not result.stderr.contains("tapecheck: {plan[..1]}: "))
    whole = report.header + read.join("")
    if result.exit_code == killed {
      expect whole.starts_with(result.stdout)
    } else if result.stderr.contains(`the plan is incomplete: "standard output"`) {
      expect result.exit_code == 3 and whole.starts_with(result.stdout)
    } else {
      expect result.stdout == whole
      expect result.exit_code == if read.size == plans.size { 0 } else { 1 }
    }
  })
}

test "a name with quotes and a comma is quoted in its row" with scenarios {
  offset = level(2000, 20_321)
  with_tool(() => {
    write_file("blank.raw", encode(offset[..1250], offset[..1250]))
    write_file(`side "b", 1968.raw`, encode(offset, mixed(offset, noise(2000, 10_000, 1))))
    expect run_command(low_rate_options + ` blank.raw 'side "b", 1968.raw'`) == planned([
      "blank.raw,0,1250,0:00:00.0,0:00:01.2,silent,keep both",
      `"side ""b"", 1968.raw",0,2000,0:00:00.0,0:00:02.0,dead left,keep right`,
    ])
  })
}

test "each reel that's refused gets its own message, in order" with scenarios {
  sound = encode(noise(1000, 10_000, 1), noise(1000, 10_000, 1))
  with_tool(() => {
    write_file("empty.raw", "")
    write_file("cut.raw", sound[..3998])
    write_file("good.raw", sound)
    expect run_command("{low_rate_options} empty.raw cut.raw missing.raw good.raw")
      == CommandResult {
        ..planned(["good.raw,0,1000,0:00:00.0,0:00:01.0,mono,combine"]),
        exit_code: 1,
        stderr: "tapecheck: empty.raw: there are no samples\n"
          + "tapecheck: cut.raw: the last frame is incomplete: check --bits, and that the file is whole\n"
          + "tapecheck: missing.raw: no such file or folder\n",
      }
  })
}
