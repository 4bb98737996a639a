import cli
import cores
import io
import system
import ./pcm { Depth }
import ./plan { plan_reel }
import ./reel { Method, Rate }
import ./report
import ./sums { MaxDelay }

type Reels = List<cli.FileOrDash> where it.size > 0
type Bits = Int where it == 16 or it == 24, "has to be 16 or 24"
type Decibels = Int where -144 <= it <= 0

// Compares the two channels of digitized tapes, and prints a plan for listening copies as CSV.
// A reel is raw samples: signed, little-endian, left then right. Write - for standard input.
data Options {
  reels: Reels,
  rate: Rate = 48_000,      // frames a second
  bits: Bits = 16,          // bits in a sample, 16 or 24
  max_delay: MaxDelay?,     // the longest delay to try, in frames (default: 1/6000 of a second)
  silence: Decibels = -50,  // a track at or below this level, in dBFS, is silent
} where reels.count(file => file.file() is none) <= 1, "standard input can only be read once"

Options is cli.Cli { reels as "REEL", silence as "--silence DB" }

fn Options.method(self) -> Method {
  depth: Depth = if @bits == 16 { :bits16 } else { :bits24 }
  max_delay = @max_delay else @rate.ceil_div(6000)
  Method {
    rate: @rate,
    depth,
    max_delay,
    silent_power: depth.power_at(@silence),
    width: Chip.vector_width(),
  }
}

// A reel has either all of its rows or none.
type Outcome = planned(rows: Text) | refused(message: Text)

fn check_reel(file: cli.FileOrDash, method: Method) -> Outcome {
  survey = reel.survey(io.reader_or_stdin(file.path()), method) catch e {
    return match e {
      reel.Flaw(flaw) => :refused("{file.text()}: {flaw.message}")
      io.Error(error) => :refused("{error.unquoted()}")
    }
  }

  :planned(report.rows(file.text(), plan_reel(survey, method.max_delay), method.rate))
}

// Checks the reels on all cores, and prints their plans in the order that they were named.
fn run(options: Options) -> u8 {
  method = options.method()
  io.write_stdout(report.header)
  cores.fold(
    options.reels,
    :in_order,
    u8(0),
    file => check_reel(file, method),
    (edit exit_code, take outcome) => match outcome {
      :planned(rows) => io.write_stdout(rows)
      :refused(message) => exit_code = io.report(1, "tapecheck: {system.unquoted_line(message)}")
    },
  )
}

fn main() -> u8 {
  options = cli.read<Options>("tapecheck") catch e { return cli.report(e) }
  run(options) catch e {
    return io.report(3, "tapecheck: the plan is incomplete: {e}")
  }
}
