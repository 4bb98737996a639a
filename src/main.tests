// These tests run the real main on a simulated machine, mostly at a low rate to keep the reels
// small. This file has those of the options and the exit codes. end_to_end/ has a file for each
// other subject, and the helpers that they share are in runs.tests and reels.tests there.
import server/scenarios { CommandResult, run_command, start_command, write_file }
import ./signals { delayed, encode }
import ./end_to_end/reels { hiss, program }
import ./end_to_end/runs { low_rate_options, options, planned }

pub fn with_tool(scene: fn()) { scenarios.run(main, autostart: false, scene) }

// This is for tests that provide their own fakes.
pub fn run_main() -> u8 { main() }

test "--silence sets what counts as sound" with scenarios {
  with_tool(() => {
    expect run_command("{options} --silence -70 -", encode(hiss(1), hiss(2)))
      == planned(["-,0,8000,0:00:00.0,0:00:04.0,unrelated,separate"])
  })
}

test "a wrong command line exits with 2" with scenarios {
  arguments = each("", "- -", "--bits 8 x", "--rate 0 x", "--max-delay 129 x", "--silence 1 x")
  with_tool(() => {
    expect run_command(arguments) is CommandResult { exit_code: 2, stdout: "", .. }
  })
}

test "lost output exits with 3" with scenarios {
  with_tool(() => {
    write_file("reel", encode(hiss(1), hiss(2)))
    process = start_command("reel")
    process.close_output()
    expect process.wait_for_exit(1m) == 3
  })
}

test "by default, delays are tried up to 1/6000 of a second, rounded up" with scenarios {
  (rate, delay, verdict) = each(
    (6000, 1, "mono,realign right 1 earlier; combine"),
    (6000, 2, "unrelated,separate"),
    (6001, 2, "mono,realign right 2 earlier; combine"),
    (6001, 3, "unrelated,separate"),
  )

  with_tool(() => {
    result = run_command("--rate {rate} -", encode(program(1), delayed(program(1), delay)))
    expect result.stdout.lines().size == 2 and result.stdout.ends_with(",{verdict}\n")
  })
}

test "by default, silence ends at -50 dBFS, at each depth" with scenarios {
  (depth, loudest_silence) = each((Depth.bits16, 103), (Depth.bits24, 26_527))
  (peak, verdict) =
    each((loudest_silence, "silent,keep both"), (loudest_silence + 1, "mono,combine"))
  square = List.filled_by(1000, i => if i % 20 < 10 { peak } else { -peak })
  with_tool(() => {
    expect run_command("{options} --bits {depth.bits} -", encode(square, square, depth))
      == planned(["-,0,1000,0:00:00.0,0:00:00.5,{verdict}"])
  })
}

test "a wrong --shortest exits with 2, and is named" with scenarios {
  value = each(" 3601", " -1", "=-1", " 1.5", " 5s", " five", "=", "", " 99999999999999999999")
  with_tool(() => {
    result = run_command("x --shortest{value}")
    expect result.exit_code == 2 and result.stdout == "" and result.stderr.contains("--shortest")
  })
}

// At 16 bits, -20 dBFS is a square wave of 3,276.8.
test "a higher --silence makes louder sound silent" with scenarios {
  (peak, verdict) = each((3072, "silent,keep both"), (3328, "mono,combine"))
  square = List.filled_by(1000, i => if i % 100 < 50 { peak } else { -peak })
  with_tool(() => {
    expect run_command("{low_rate_options} --silence -20 -", encode(square, square))
      == planned(["-,0,1000,0:00:00.0,0:00:01.0,{verdict}"])
  })
}
