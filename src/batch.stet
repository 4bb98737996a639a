// Checks a list of reels on all cores. A file is cut into parts, so that even one keeps them busy.
import cli { FileOrDash }
import cores
import io
import ./division { Divider }
import ./plan { Survey }
import ./planner
import ./reel { Findings, Method, ReelFile }
import ./refusal { complain, refuse_if_it_fails }
import ./report
import ./rules

// A part takes a core a millisecond or two, so little time is lost to dealing them out, or at the
// end of a run. Its evidence waits in memory, which limits it when windows are short.
fn part_windows(method: Method) -> Size { (1_500_000 / method.window_frames()).clamp(16, 128) }

// Reels are taken in batches, so that thousands can be named without running out of descriptors.
const most_open_files = 32

// Some windows of one of a batch's files.
type Part { file: Size, first: Size, end: Size }

// A job with no part reads all of its reel.
type Job { reel: Size, part: Part? }
type Batch { files: List<ReelFile> = [], jobs: List<Job> = [] }

// Whether these jobs' parts have each of a file's windows once, and in order.
spec fn are_parts_of(jobs: [Job], file: Int, windows: Int) -> Bool {
  jobs.size > 0 and every i in 0..jobs.size {
    jobs[i].part is some(part)
      and part.file == file
      and part.first < part.end <= windows
      and part.first == (if i == 0 { 0 } else { jobs[i - 1].part?.end else -1 })
      and (part.end == windows) == (i == jobs.size - 1)
  }
}

fn Batch.add(edit self, reels: [FileOrDash], index: Size, may_cut: Bool, method: Method) {
  // The reel gets one job for all of it, or else parts that cover its file.
  claim (old @jobs).is_prefix_of(@jobs)
  claim every job in @jobs[old @jobs.size..] { job.reel == index }
  claim if @files.size == old @files.size {
    @jobs[old @jobs.size..] == [Job { reel: index, part: none }]
  } else {
    @files.size == old @files.size + 1
      and are_parts_of(@jobs[old @jobs.size..], old @files.size, @files[old @files.size].windows)
  }

  if may_cut and reels[index].path() is some(path) and reel.open(path, method) is some(file) {
    step = part_windows(method)
    for first in 0..file.windows by step {
      invariant if first == 0 {
        @jobs.size == old @jobs.size
      } else {
        are_parts_of(@jobs[old @jobs.size..], @files.size, min(first, file.windows))
      }

      part = Part { file: @files.size, first, end: min(first + step, file.windows) }
      @jobs.push(Job { reel: index, part })
    }

    @files.push(file)
  } else {
    @jobs.push(Job { reel: index, part: none })
  }
}

type Outcome = found(Findings) | planned(rows: List<u8>) | refused(message: Text)
type Done { name: Text, outcome: Outcome, ends_reel: Bool }

fn rows(name: Str, survey: Survey, method: Method) -> List<u8> {
  // The stretches that are printed keep the rules, for the reel that was surveyed.
  claim before report.rows(_, printed, _) {
    every bytes: List<u8> {
      if method.is_survey_of(survey, bytes) { rules.are_kept(printed, survey, bytes, method) }
    }
  }

  report.rows(name, planner.stretches(survey, method), method.rate)
}

fn Job.run(self, reels: [FileOrDash], files: [ReelFile], method: Method) -> Done {
  // A whole reel is planned from what was read of it.
  claim before rows(_, survey, planned_by) {
    any reel.survey(_, _, read_by) returned read {
      identical(read, survey) and read_by == planned_by
    }
  }

  // A part's findings are those of its windows, and only a file's last part ends its reel.
  claim if @part is some(part) {
    file = files[part.file]
    result.ends_reel == (part.end == file.windows) and match result.outcome {
      :found(findings) => findings.first == part.first
        and findings.windows.size == part.end - part.first
        and every bytes: List<u8> {
          if io.holds(file.name(), bytes) and file.fits(bytes, method) {
            findings.are_of(bytes, method)
          }
        }
      :planned(_) => false
      :refused(_) => true
    }
  }

  name = reels[@reel].text()
  outcome = refuse_if_it_fails<Outcome>(name, () => match @part {
    some(part) => :found(files[part.file].read(part.first, part.end, method))
    none => {
      path = reels[@reel].path()
      input = io.reader_or_stdin(path)
      least_bytes = if path is none { 0 } else { input.size() else 0 }
      :planned(rows(name, reel.survey(input, least_bytes, method), method))
    }
  }) catch refused {
    :refused(refused.message)
  }

  ends_reel = @part is not some(part) or part.end == files[part.file].windows
  Done { name, outcome, ends_reel }
}

// Takes the jobs' results in order. `divider` has the current reel so far.
type Printer { divider: Divider, is_refused: Bool = false, exit_code: u8 }

fn Printer.new(method: Method, exit_code: u8 = 0) -> Printer {
  Printer { divider: method.new_divider(), exit_code }
}

// Whether the windows so far, and those that this job found, are all of one reel.
spec fn Printer.is_reading(self, bytes: [u8], done: Done, method: Method) -> Bool {
  method.are_windows_of(@divider.windows, bytes, 0)
    and done.outcome is :found(findings)
    and findings.are_of(bytes, method)
}

// A reel has either all of its rows or none.
fn Printer.add(edit self, take done: Done, method: Method) {
  // If every part is of one reel, then what's planned is all of that reel.
  claim before rows(_, survey, planned_by) {
    every bytes: List<u8> {
      if (old self).is_reading(bytes, old done, method) { planned_by.is_survey_of(survey, bytes) }
    }
  }

  claim every bytes: List<u8> {
    if succeeds and (old self).is_reading(bytes, old done, method) {
      method.are_windows_of(@divider.windows, bytes, 0)
    }
  }

  claim if succeeds and (old done).ends_reel { @divider.count == 0 and not @is_refused }

  match take done.outcome {
    _ if @is_refused => {}
    :found(findings) => {
      findings.add_to(edit @divider)
      if done.ends_reel {
        survey = Survey {
          frames: findings.reel_frames,
          window_frames: method.window_frames(),
          divider: @divider,
        }

        io.write_stdout(rows(done.name, survey, method))
      }
    }
    :planned(lines) => io.write_stdout(lines)
    :refused(message) => {
      @exit_code = complain(1, message)
      @is_refused = true
    }
  }

  if done.ends_reel { self = Printer(method, @exit_code) }
}

// A reel that can't be looked at will be refused as soon as it's read.
fn is_stream(file: FileOrDash) -> Bool {
  path = file.path() else return true
  stat = io.stat(path) catch _ { none }
  stat?.kind is some(:pipe | :socket | :char_device)
}

// Prints the reels' plans in the order that they were named, and returns the exit code.
pub fn check(reels: [FileOrDash], method: Method) -> u8 {
  claim never uses report.rows except [rows]
  claim never uses files except [files.read]

  io.write_stdout(report.header)

  // Only a few jobs can start ahead of the oldest. So a file's parts would wait behind a stream,
  // and hold back any stream after them, whose writer may be the same.
  may_cut = not reels.any(is_stream)
  var printer = Printer(method), next = 0
  while next < reels.size {
    var batch = Batch {}
    while next < reels.size and batch.files.size < most_open_files {
      batch.add(reels, next, may_cut, method)
      next += 1
    }

    printer = cores.fold(
      batch.jobs,
      :in_order,
      printer,
      job => job.run(reels, batch.files, method),
      (edit so_far, take done) => so_far.add(done, method),
    )
  }

  printer.exit_code
}
