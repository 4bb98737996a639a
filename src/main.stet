import cli
import io
import ./batch
import ./copies
import ./pcm { Depth }
import ./reel { Method, Rate, Shortest }
import ./sums { MaxDelay }

type Reels = List<cli.FileOrDash> where it.size > 0
type Bits = Int where it == 16 or it == 24, "has to be 16 or 24"
type Decibels = Int where -144 <= it <= 0

// Compares the two channels of digitized tapes, and prints a plan for listening copies as CSV.
// A reel is raw samples: signed, little-endian, left then right. Write - for standard input.
data Options {
  reels: Reels,
  rate: Rate = 48_000,      // frames a second
  bits: Bits = 16,          // bits in a sample, 16 or 24
  max_delay: MaxDelay?,     // the longest delay to try, in frames (default: 1/6000 of a second)
  silence: Decibels = -50,  // a track at or below this level, in dBFS, is silent
  shortest: Shortest = 0,   // fold shorter stretches into a neighbor, unless that spoils sound
  copies: cli.File?,        // also make the listening copies, as WAV files in this folder
} where reels.count(file => file.file() is none) <= 1, "standard input can only be read once"

Options is cli.Cli {
  reels as "REEL",
  silence as "--silence DB",
  shortest as "--shortest SECONDS",
  copies as "--copies FOLDER"
}

fn Options.method(self) -> Method {
  depth: Depth = if @bits == 16 { :bits16 } else { :bits24 }
  max_delay = @max_delay else @rate.ceil_div(6000)
  Method {
    rate: @rate,
    depth,
    max_delay,
    silent_power: depth.power_at(@silence),
    width: if Chip.vector_width() is :bytes64 { :wide } else { :narrow },
    shortest: @shortest,
  }
}

// No file is read but the reels that are named, and what's in the folder for copies. The limits in
// package.stet can't say that without denying some links, so these claims do.
spec fn is_named_reel(path: Path?) -> Bool {
  any cli.read<Options>(_, _, _, _, _) returned options {
    any named in options.reels { named.path() == path }
  }
}

claim before io.stat(path) { is_named_reel(path) }
claim before io.open(path) { is_named_reel(path) }
claim before io.reader_or_stdin(path) { is_named_reel(path) }

claim before io.Folder.open_or_create(path) {
  any cli.read<Options>(_, _, _, _, _) returned options { options.copies?.path() == path }
}

// Only those four take a path. The rest use a file that's open, or can't leave their folder.
claim never uses files except [
  io.stat,
  io.open,
  io.reader_or_stdin,
  io.Folder.open_or_create,
  io.File.add,
  io.File.read_at,
  io.File.read_exact,
  io.File.reader,
  io.File.size,
  io.File.stat,
  io.File.sync,
  io.Reader.fill,
  io.Folder.create_new,
  io.Folder.lock,
  io.Folder.remove,
  io.Folder.rename_new,
  io.Folder.stat,
  io.Folder.sync,
]

fn main() -> u8 {
  options = cli.read<Options>("tapecheck") catch e { return cli.report(e) }
  match options.copies {
    none => batch.check(options.reels, options.method())
    some(folder) => copies.make_all(options.reels, options.method(), folder.path())
  } catch e {
    return io.report(3, "tapecheck: the plan is incomplete: {e}")
  }
}
