// Checks a list of reels on all cores. A file is cut into parts, so that even one keeps them busy.
import cli { FileOrDash }
import cores
import io
import system
import ./division { Divider }
import ./plan { Survey, plan_reel }
import ./reel { Findings, Method, ReelFile }
import ./report

// A part takes a core a millisecond or two, so little time is lost to dealing them out, or at the
// end of a run. Its evidence waits in memory, which limits it when windows are short.
fn part_windows(method: Method) -> Size { (1_500_000 / method.window_frames()).clamp(16, 128) }

// Reels are taken in batches, so that thousands can be named without running out of descriptors.
const most_open_files = 32

// Some windows of one of a batch's files.
type Part { file: Size, first: Size, end: Size }

// A job with no part reads all of its reel.
type Job { reel: Size, part: Part? }
type Batch { files: List<ReelFile> = [], jobs: List<Job> = [] }

fn Batch.add(edit self, reels: [FileOrDash], index: Size, may_cut: Bool, method: Method) {
  if may_cut and reels[index].path() is some(path) and reel.open(path, method) is some(file) {
    step = part_windows(method)
    for first in 0..file.windows by step {
      part = Part { file: @files.size, first, end: min(first + step, file.windows) }
      @jobs.push(Job { reel: index, part })
    }

    @files.push(file)
  } else {
    @jobs.push(Job { reel: index, part: none })
  }
}

type Outcome = found(Findings) | planned(rows: Text) | refused(message: Text)
type Done { name: Text, outcome: Outcome, ends_reel: Bool }

fn rows(name: Str, survey: Survey, method: Method) -> Text {
  report.rows(name, plan_reel(survey), method.rate)
}

fn Job.run(self, reels: [FileOrDash], files: [ReelFile], method: Method) -> Done {
  name = reels[@reel].text()
  outcome: Outcome = match @part {
    some(part) => :found(files[part.file].read(part.first, part.end, method))
    none => {
      input = io.reader_or_stdin(reels[@reel].path())
      :planned(rows(name, reel.survey(input, method), method))
    }
  } catch e {
    match e {
      reel.Flaw(flaw) => :refused("{name}: {flaw.message}")
      io.Error(error) => :refused("{error.unquoted()}")
    }
  }

  ends_reel = @part is not some(part) or part.end == files[part.file].windows
  Done { name, outcome, ends_reel }
}

// Takes the jobs' results in order. `frames` and `divider` have the current reel so far.
type Printer { frames: Size = 0, divider: Divider, is_refused: Bool = false, exit_code: u8 }

fn Printer.new(method: Method, exit_code: u8 = 0) -> Printer {
  Printer { divider: Divider(method.max_delay), exit_code }
}

// A reel has either all of its rows or none.
fn Printer.add(edit self, take done: Done, method: Method) {
  match take done.outcome {
    _ if @is_refused => {}
    :found(findings) => {
      @frames += findings.frames
      for window in findings.windows { @divider.add(window) }
      if done.ends_reel {
        survey = Survey {
          frames: @frames,
          window_frames: method.window_frames(),
          divider: @divider,
        }

        io.write_stdout(rows(done.name, survey, method))
      }
    }
    :planned(text) => io.write_stdout(text)
    :refused(message) => {
      @exit_code = io.report(1, "tapecheck: {system.unquoted_line(message)}")
      @is_refused = true
    }
  }

  if done.ends_reel { self = Printer(method, @exit_code) }
}

// A reel that can't be looked at will be refused as soon as it's read.
fn is_stream(file: FileOrDash) -> Bool {
  path = file.path() else return true
  stat = io.stat(path) catch _ { none }
  stat?.kind is some(:pipe | :socket | :char_device)
}

// Prints the reels' plans in the order that they were named, and returns the exit code.
pub fn check(reels: [FileOrDash], method: Method) -> u8 {
  io.write_stdout(report.header)

  // Only a few jobs can start ahead of the oldest. So a file's parts would wait behind a stream,
  // and hold back any stream after them, whose writer may be the same.
  may_cut = not reels.any(is_stream)
  var printer = Printer(method), next = 0
  while next < reels.size {
    var batch = Batch {}
    while next < reels.size and batch.files.size < most_open_files {
      batch.add(reels, next, may_cut, method)
      next += 1
    }

    printer = cores.fold(
      batch.jobs,
      :in_order,
      printer,
      job => job.run(reels, batch.files, method),
      (edit so_far, take done) => so_far.add(done, method),
    )
  }

  printer.exit_code
}
