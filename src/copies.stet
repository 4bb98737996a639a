// Plans a list of reels and makes their listening copies, a reel at a time. Trouble with a reel
// only refuses that reel. Trouble with the folder is an io.Error, which stops the run.
import cli { FileOrDash }
import io { Folder }
import ./copy_rules { bytes_of, follows_plan, has_copied, is_copy_of_stretch, is_wav_copy }
import ./drafts { Draft, Kind, Taken }
import ./evidence { Side }
import ./mix
import ./pcm { Depth }
import ./plan { Stretch, Survey }
import ./planner
import ./reel { Method }
import ./refusal { Refused, complain, refuse_if_it_fails }
import ./report
import ./rules
import ./wav

part proofs/copies

// A reel, which stays open from the start of its check to the end of its copying.
type Source { path: Path, file: io.File, first_seen: io.Stat }

fn Source.open(named: FileOrDash) -> Source {
  not_ordinary = Refused { message: "{named.text()}: only an ordinary file can be copied" }
  path = named.path() else fail not_ordinary
  {
    // Opening a named pipe and closing it again would end its writer.
    first_seen = io.stat(path) else fail io.error(path, :missing)
    if first_seen.kind is not :file { fail not_ordinary }
    Source { path, file: io.open(path), first_seen }
  } catch io.Error(e) {
    fail Refused { message: e.unquoted() }
  }
}

fn Source.survey(self, method: Method) -> Survey {
  claim never uses files except [files.read]
  claim if succeeds { result.frames * method.depth.frame_bytes >= @first_seen.size }
  claim every bytes: List<u8> {
    if succeeds and io.holds(@file.name, bytes) { method.is_survey_of(result, bytes) }
  }

  refuse_if_it_fails(@file.name, () => reel.survey(@file.reader(), @first_seen.size, method))
}

fn Source.changed(self) -> Refused {
  Refused { message: "{@file.name}: it changed while it was being read" }
}

fn Source.read(self, at: Size, edit into: [u8]) {
  claim never uses files except [files.read]
  claim every bytes: List<u8> {
    if succeeds and io.holds(@file.name, bytes) and at + into.size <= bytes.size {
      into == bytes[at..at + into.size]
    }
  }

  count = @file.read_at(at, edit into) catch e { fail Refused { message: e.unquoted() } }
  if count < into.size { fail @changed() }
}

// Its name is looked up too, in case that now leads to another file.
fn Source.confirm_unchanged(self) {
  is_same = (@file.stat() == @first_seen and io.stat(@path) == @first_seen) catch e {
    fail Refused { message: e.unquoted() }
  }

  if not is_same { fail @changed() }
}

// A stretch is copied in pieces that fit in the processor's cache.
const piece_frames = 32_768

// Adds a stretch's copy to a draft.
fn add_stretch(source: Source, stretch: Stretch, depth: Depth, edit draft: Draft) {
  spec before = (old draft).contents
  spec side = (old draft).kind.side

  require stretch.start < stretch.end
  claim draft.kind == old draft.kind
  claim if succeeds {
    before.is_prefix_of(draft.contents)
      and draft.contents.size == before.size + (stretch.end - stretch.start) * depth.frame_bytes
  }

  claim every bytes: List<u8> {
    if succeeds
        and io.holds(source.file.name, bytes)
        and stretch.end * depth.frame_bytes <= bytes.size {
      is_copy_of_stretch(draft.contents[before.size..], stretch, bytes, side, depth)
    }
  }

  reach = stretch.plan.advance.abs()
  var input_buffer = List<u8>(), piece_buffer = List<u8>()
  for from in stretch.start..stretch.end by piece_frames {
    invariant draft.kind == old draft.kind
    invariant has_pieces(draft, before, min(from, stretch.end), source, stretch, depth)

    to = min(from + piece_frames, stretch.end)

    // A realignment takes samples from beside the piece, but never from outside the stretch.
    (first, end) = (max(from - reach, stretch.start), min(to + reach, stretch.end))
    input_size = (end - first) * depth.frame_bytes
    piece_size = (to - from) * depth.frame_bytes
    input_buffer.grow_to(input_size, 0)
    piece_buffer.grow_to(piece_size, 0)
    edit input = input_buffer[..input_size]
    edit piece = piece_buffer[..piece_size]

    source.read(first * depth.frame_bytes, edit input)
    mix.render(input, from - first, stretch.plan, draft.kind.side, depth, edit piece)
    proof piece_is_next(draft.contents[before.size..], input, piece, stretch, side, depth)
    draft.add(piece)
  }
}

// Whether these stretches reach, with no gap, from a reel's start to the size that it had when it
// was opened.
spec fn cover_whole_file(stretches: [Stretch], source: Source, depth: Depth) -> Bool {
  stretches.size > 0
    and stretches[0].start == 0
    and (every i in 1..stretches.size { stretches[i - 1].end == stretches[i].start })
    and stretches[stretches.size - 1].end * depth.frame_bytes >= source.first_seen.size
}

// Whether a draft is all of the copy that these stretches make of a reel.
spec fn is_ready(draft: Draft, source: Source, stretches: [Stretch], method: Method) -> Bool {
  draft.is_finished and every bytes: List<u8> {
    if io.holds(source.file.name, bytes) and rules.cover(stretches, bytes, method) {
      is_wav_copy(draft.contents, stretches, bytes, draft.kind.side, method)
    }
  }
}

// Unlike `is_ready`, this doesn't take the reel's reads to be right. A header has 44 bytes or more.
spec fn is_long_enough(draft: Draft, source: Source) -> Bool {
  draft.contents.size >= 44 + source.first_seen.size
}

// Makes an empty draft into a whole copy of the reel, and syncs it.
fn write_copy(source: Source, stretches: [Stretch], method: Method, edit draft: Draft) {
  proved require draft.contents.is_empty(), cover_whole_file(stretches, source, method.depth)
  claim draft.kind == old draft.kind
  claim if succeeds { is_ready(draft, source, stretches, method) }
  claim if succeeds { is_long_enough(draft, source) }

  header = wav.header(stretches[stretches.size - 1].end, method.rate, method.depth)
  draft.add(header)
  for i, stretch in stretches {
    invariant has_stretches(draft, header, i, source, stretches, method)

    spec before = draft.contents
    add_stretch(source, stretch, method.depth, edit draft)
    proof stretch_is_next(draft, before, header, i, stretches, method)
  }

  draft.finish()
}

fn kinds(stretches: [Stretch]) -> List<Kind> {
  // Each track of a separated stretch is in one of the copies.
  claim every stretch in stretches {
    if stretch.plan.output is :separate { result.map(kind => kind.side) == [:left, :right] }
  }

  if stretches.any(stretch => stretch.plan.output is :separate) { [:left, :right] } else { [:only] }
}

// Puts all of a reel's copies in place, or leaves nothing of it in the folder.
fn make(source: Source, stretches: [Stretch], method: Method, folder: Folder, name: Str) {
  proved require cover_whole_file(stretches, source, method.depth)

  // No copy is shorter than its reel.
  claim before drafts.place(_, _, placed) {
    every draft in placed { is_long_enough(draft, source) }
  }

  claim before drafts.place(_, _, placed) {
    placed.map(draft => draft.kind) == kinds(stretches)
      and every draft in placed { is_ready(draft, source, stretches, method) }
  }

  claim before drafts.place(_, _, _) { Source.confirm_unchanged returned _ }
  claim if succeeds { drafts.place returned _ }

  var made = List<Draft>()
  {
    for i, kind in kinds(stretches) {
      // Writing one draft leaves the one before it ready.
      invariant every draft in made { is_ready(draft, source, stretches, method) }

      made.push(Draft(folder, kind))
      write_copy(source, stretches, method, edit made[i])
    }

    source.confirm_unchanged()
    drafts.place(folder, name, made)
  } catch e {
    for draft in made {
      draft.discard(folder, name) catch left_over {
        Log.line("tapecheck: a draft may be left over: {left_over}")
      }
    }

    fail e
  }
}

// Returns a reel's rows, once its copies are in place.
fn carry_out(named: FileOrDash, method: Method, folder: Folder) -> List<u8> {
  // The stretches that are copied keep the rules, for the reel that's copied.
  claim before make(source, copied, made_by, _, _) {
    made_by == method and any planner.stretches(survey, _) returned _ {
      every bytes: List<u8> {
        if io.holds(source.file.name, bytes) { rules.are_kept(copied, survey, bytes, method) }
      }
    }
  }

  // They're the ones that are printed, and only once the copies are in place.
  claim before report.rows(_, printed, _) {
    any make(_, copied, _, _, _) returned _ { copied == printed }
  }

  // Looking first saves reading a reel that an earlier run has done.
  drafts.confirm_names_are_free(folder, named.text())
  source = Source.open(named)
  stretches = planner.stretches(source.survey(method), method)
  make(source, stretches, method, folder, named.text())
  report.rows(named.text(), stretches, method.rate)
}

// Prints the plans of the reels that were copied, and returns the exit code.
pub fn make_all(reels: [FileOrDash], method: Method, path: Path) -> u8 {
  claim never uses report.rows except [carry_out]
  claim never uses drafts.place except [make]

  // Apart from making the folder, it only changes the disk through drafts.
  claim never uses files except [
    files.read,
    Folder.open_or_create,
    Draft.new,
    Draft.add,
    Draft.finish,
    drafts.place,
    Draft.discard,
  ]

  folder = Folder.open_or_create(path) catch e {
    return complain(3, "there's no folder for the copies: {e.unquoted()}")
  }

  io.write_stdout(report.header)
  var exit_code = u8(0)
  for named in reels {
    rows = carry_out(named, method, folder) catch e {
      exit_code = match e {
        Refused(refused) => complain(1, refused.message)
        Taken(taken) => complain(1, "{named.text()}: {taken.path} already exists")
        io.Error(error) => {
          return complain(3, "{named.text()}: its copy can't be written: {error.unquoted()}")
        }
      }

      continue
    }

    io.write_stdout(rows)
  }

  exit_code
}
