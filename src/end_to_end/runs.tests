// Helpers that give the command its options, and read what it printed or wrote.
import server/scenarios { CommandResult, main_host, read_file_bytes, run_command, write_file }
import ../by_hand
import ../evidence { Side }
import ../pcm { Depth }
import ../report
import ../signals { encode }
import ../wav

pub const options = "--rate 2000 --max-delay 3"

// At this rate a window has 500 frames, so a part has 64,000. The delays are the default ones of a
// reel at 48 kHz, so a sound here stands for one that's 48 times as high.
pub const low_rate_options = "--rate 1000 --max-delay 8"
pub const copy_options = "{low_rate_options} --copies"

// This is quicker, for reels whose delay doesn't matter.
pub const few_delays_options = "--rate 1000 --max-delay 1"

pub fn planned(rows: [Str]) -> CommandResult {
  CommandResult { stdout: report.header + rows.join("\n") + "\n" }
}

pub fn refused(message: Str) -> CommandResult {
  CommandResult { exit_code: 1, stdout: report.header, stderr: "tapecheck: {message}\n" }
}

pub const aiff_message = "this is an AIFF file, and only raw samples can be read"
pub const flac_message = "this is a FLAC file, and only raw samples can be read"

// A printed row, whose `verdict` is its arrangement and its plan.
pub data Row { start: Int, end: Int, plan: Text, verdict: Text }

// No reel's name may have a comma.
pub fn rows_of(result: CommandResult) -> List<Row> {
  result.stdout.lines()[1..].map(line => {
    [_, start, end, _, _, arrangement, plan] = line.split(',').list() else {
      panic("a row has seven cells")
    }

    Row {
      start: start.to_int() else panic("a row's start is a number"),
      end: end.to_int() else panic("a row's end is a number"),
      plan,
      verdict: "{arrangement},{plan}",
    }
  })
}

// Checks a reel on standard input, and gives each row's end and verdict.
pub fn brief_rows(arguments: Str, input: [u8]) -> List<Text> {
  rows_of(run_command("{arguments} -", input)).map(row => Text("{row.end},{row.verdict}"))
}

pub fn mono_verdict(delay: Int, is_reversed: Bool = false) -> Text {
  label = if is_reversed { "reversed mono,flip right; " } else { "mono," }
  direction = if delay > 0 { "earlier" } else { "later" }
  realign = if delay == 0 { "" } else { "realign right {delay.abs()} {direction}; " }
  "{label}{realign}combine"
}

// The files below a folder, hidden ones too, in order.
pub fn files_in(folder: Str) -> List<Text> {
  paths = main_host().edit_disk(disk => disk.files.keys())
  paths.filter_map(path => Text(try path.strip_prefix("{folder}/"))).sorted()
}

pub fn wav_of(left: [Int], right: [Int]) -> List<u8> {
  wav.header(left.size, 1000, :bits16) + encode(left, right)
}

// Follows the printed rows by hand, and compares that with each copy of a reel called x.
pub fn expect_copies_as_printed(left: [Int], right: [Int], depth: Depth, shortest: Int? = none) {
  more = "--bits {depth.bits}" + (shortest.map(seconds => " --shortest {seconds}") else "")
  write_file("x", encode(left, right, depth))
  result = run_command("{copy_options} out {more} x")
  expect result == run_command("{low_rate_options} {more} x") and result.exit_code == 0

  names: List<Text> = if result.stdout.contains("separate") {
    ["x.left.wav", "x.right.wav"]
  } else {
    ["x.wav"]
  }

  expect files_in("out") == names
  for i, name in names {
    var expected = wav.header(left.size, 1000, depth)
    for Row { start, end, plan, .. } in rows_of(result) {
      expected += by_hand.follow(plan, left[start..end], right[start..end], Side.all[i], depth)
    }

    expect read_file_bytes("out/{name}") == expected
  }
}
