// Plans a list of reels and makes their listening copies, a reel at a time.
import cli { FileOrDash }
import io { Folder }
import system
import ./drafts { Draft, Kind, Taken }
import ./mix
import ./pcm { Depth }
import ./plan { Stretch, Survey, plan_reel }
import ./reel { Method }
import ./report
import ./wav

// A reel gets no copy, and the run goes on. Trouble with the folder is an io.Error, which stops it.
type Refused { message: Text }

// A reel, which stays open from the start of its check to the end of its copying.
type Source { path: Path, file: io.File, first_seen: io.Stat }

fn Source.open(named: FileOrDash) -> Source {
  not_ordinary = Refused { message: "{named.text()}: only an ordinary file can be copied" }
  path = named.path() else fail not_ordinary
  {
    // Opening a named pipe and closing it again would end its writer.
    first_seen = io.stat(path) else fail io.error(path, :missing)
    if first_seen.kind is not :file { fail not_ordinary }
    Source { path, file: io.open(path), first_seen }
  } catch io.Error(e) {
    fail Refused { message: e.unquoted() }
  }
}

fn Source.survey(self, method: Method) -> Survey {
  reel.survey(@file.reader(), method) catch e {
    match e {
      reel.Flaw(flaw) => fail Refused { message: "{@file.name}: {flaw.message}" }
      io.Error(error) => fail Refused { message: error.unquoted() }
    }
  }
}

fn Source.changed(self) -> Refused {
  Refused { message: "{@file.name}: it changed while it was being read" }
}

fn Source.read(self, at: Size, edit into: [u8]) {
  count = @file.read_at(at, edit into) catch e { fail Refused { message: e.unquoted() } }
  if count < into.size { fail @changed() }
}

// Its name is looked up too, in case that now leads to another file.
fn Source.confirm_unchanged(self) {
  is_same = (@file.stat() == @first_seen and io.stat(@path) == @first_seen) catch e {
    fail Refused { message: e.unquoted() }
  }

  if not is_same { fail @changed() }
}

// A stretch is copied in pieces that fit in the processor's cache.
const piece_frames = 32_768

fn add_stretch(source: Source, stretch: Stretch, depth: Depth, edit draft: Draft) {
  reach = stretch.plan.advance.abs()
  var input = List<u8>(), output = List<u8>()
  for from in stretch.start..stretch.end by piece_frames {
    to = min(from + piece_frames, stretch.end)

    // A realignment takes samples from beside the piece, but never from outside the stretch.
    (first, end) = (max(from - reach, stretch.start), min(to + reach, stretch.end))
    input_size = (end - first) * depth.frame_bytes
    output_size = (to - from) * depth.frame_bytes
    input.grow_to(input_size, 0)
    output.grow_to(output_size, 0)

    source.read(first * depth.frame_bytes, edit input[..input_size])
    mix.render(
      input[..input_size],
      from - first,
      stretch.plan,
      draft.kind.side,
      depth,
      edit output[..output_size],
    )
    draft.add(output[..output_size])
  }
}

fn fill(source: Source, stretches: [Stretch], method: Method, edit draft: Draft) {
  frames = stretches[stretches.size - 1].end
  draft.add(wav.header(frames, method.rate, method.depth))
  for stretch in stretches { add_stretch(source, stretch, method.depth, edit draft) }
  draft.finish()
}

fn kinds(stretches: [Stretch]) -> List<Kind> {
  if stretches.any(stretch => stretch.plan.output is :separate) { [:left, :right] } else { [:only] }
}

// Puts all of a reel's copies in place, or leaves nothing of it in the folder.
fn make(source: Source, stretches: [Stretch], method: Method, folder: Folder, name: Str) {
  var made = List<Draft>()
  {
    for i, kind in kinds(stretches) {
      made.push(Draft(folder, kind))
      fill(source, stretches, method, edit made[i])
    }

    source.confirm_unchanged()
    drafts.place(folder, name, made)
  } catch e {
    for draft in made {
      draft.discard(folder, name) catch left_over {
        Log.line("tapecheck: a draft may be left over: {left_over}")
      }
    }

    fail e
  }
}

// Returns a reel's rows, once its copies are in place.
fn carry_out(named: FileOrDash, method: Method, folder: Folder) -> List<u8> {
  // Looking first saves reading a reel that an earlier run has done.
  drafts.confirm_names_are_free(folder, named.text())
  source = Source.open(named)
  stretches = plan_reel(source.survey(method))
  make(source, stretches, method, folder, named.text())
  system.raw_name_bytes(report.rows(named.text(), stretches, method.rate))
}

fn complain(exit_code: u8, message: Str) -> u8 {
  io.report(exit_code, "tapecheck: {system.unquoted_line(message)}")
}

// Prints the plans of the reels that were copied, and returns the exit code.
pub fn make_all(reels: [FileOrDash], method: Method, path: Path) -> u8 {
  folder = Folder.open_or_create(path) catch e {
    return complain(3, "there's no folder for the copies: {e.unquoted()}")
  }

  io.write_stdout(report.header)
  var exit_code = u8(0)
  for named in reels {
    rows = carry_out(named, method, folder) catch e {
      exit_code = match e {
        Refused(refused) => complain(1, refused.message)
        Taken(taken) => complain(1, "{named.text()}: {taken.path} already exists")
        io.Error(error) => {
          return complain(3, "{named.text()}: its copy can't be written: {error.unquoted()}")
        }
      }

      continue
    }

    io.write_stdout(rows)
  }

  exit_code
}
