// Writes plans as CSV, with a row for each stretch.
import csv
import system
import ./arrangement { Arrangement }
import ./plan { Plan, Stretch }
import ./reel { Rate }

pub const header = "reel,start,end,from,to,arrangement,plan\n"

pub fn rows(reel_name: Str, stretches: [Stretch], rate: Rate) -> List<u8> {
  var text = ""
  for stretch in stretches {
    cells: List<Text> = [
      reel_name,
      "{stretch.start}",
      "{stretch.end}",
      clock_time(stretch.start, rate),
      clock_time(stretch.end, rate),
      describe(stretch.arrangement),
      instructions(stretch.plan),
    ]

    csv.add_exact_row(edit text, cells, ',', line_ending: :lf)
  }

  // A name that isn't UTF-8 gets its own bytes back, so that it still names the file.
  system.raw_name_bytes(text)
}

fn clock_time(frame: Size, rate: Rate) -> Text {
  seconds = frame / rate
  tenths = frame % rate * 10 / rate
  "{seconds / 3600}:{(seconds / 60 % 60).zero_pad(2)}:{(seconds % 60).zero_pad(2)}.{tenths}"
}

expect clock_time(0, 48_000) == "0:00:00.0"
expect clock_time(3723 * 44_100 + 44_099, 44_100) == "1:02:03.9"

fn describe(arrangement: Arrangement) -> Text {
  match arrangement {
    :silent => "silent"
    :unclear => "unclear"
    :stereo(:normal) => "stereo"
    :stereo(:reversed) => "reversed stereo"
    :unrelated => "unrelated"
    :mono(alignment) => if alignment.polarity is :normal { "mono" } else { "reversed mono" }
    :dead(side) => "dead {side.name}"
  }
}

fn instructions(plan: Plan) -> Text {
  var text = ""
  if plan.flip { text.add("flip right; ") }
  if plan.advance != 0 {
    direction = if plan.advance > 0 { "earlier" } else { "later" }
    text.add("realign right {plan.advance.abs()} {direction}; ")
  }

  text + match plan.output {
    :keep => "keep both"
    :keep_only(side) => "keep {side.name}"
    :combine => "combine"
    :separate => "separate"
  }
}
