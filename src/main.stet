// The command line, and all input and output.
import cli
import io
import system
import ./comparison { compare }
import ./folded { Folded }
import ./frames { Frames }
import ./hitches { Limits, explain }
import ./replay { Replay }
import ./report
import ./samples { Samples }
import ./sections { Section }
import ./trace
import ./verdicts { Judged, Rules }

// Folds a game profiler's trace into call stacks. Reads standard input if there's no FILE.
data Options { command: Command }

type Command =
  | fold(FoldOptions)        // write each call path with its own ticks
  | compare(CompareOptions)  // rank the paths that grew most in slow frames
  | hitches(HitchesOptions)  // explain each slow frame, and count them by cause

type Positive = Int where it >= 1

data FoldOptions {
  file: cli.FileOrDash?,
  frame: Int?,  // count only the ticks in the frame that's started by the line with this number
}

data CompareOptions {
  file: cli.FileOrDash?,
  deadline: Positive,  // a frame that takes more ticks than this is slow
  top: Positive = 20,  // show at most N paths in each list
  thread: Text?,       // count only the ticks that were spent on this thread
  keep_unknown: Bool,  // also compare frames that ran a section whose begin line was lost
}

data HitchesOptions {
  file: cli.FileOrDash?,
  deadline: Positive,   // a frame that takes more ticks than this is slow
  top: Positive = 5,    // show at most N frames
  paths: Positive = 3,  // show at most N paths in each of a frame's lists
  thread: Text?,        // count only the ticks that were spent on this thread
  keep_unknown: Bool,   // also compare frames that ran a section whose begin line was lost
}

Options is cli.Cli { command as "COMMAND" }
FoldOptions is cli.Cli { file as "FILE", frame as "--frame NUMBER" }

CompareOptions is cli.Cli {
  file as "FILE", deadline as "--deadline TICKS", thread as "--thread NAME"
}

HitchesOptions is cli.Cli {
  file as "FILE", deadline as "--deadline TICKS", thread as "--thread NAME"
}

data MissingFrame { number: Int }

fn read_trace(file: cli.FileOrDash?, thread: Text?, on_section: fn(Section, Frames)) -> Replay {
  var reader = trace.Reader(thread)
  io.reader_or_stdin(file?.path()).each_line(line => reader.add_line(line, on_section))
  replay = reader.finish(on_section)
  lost = replay.losses.line_count()
  if lost > 0 {
    io.print_error("framefold: the trace has lost {lost.with_noun("line", "lines")}")
  }

  replay
}

fn run_fold(options: FoldOptions) -> Text {
  var folded = Folded()
  replay = read_trace(options.file, none, (section, frames) => match options.frame {
    some(number) => folded.add_in_frame(section, frames, number)
    none => folded.add(section)
  })

  if options.frame is some(number) {
    frame = replay.frames.find(number) else fail MissingFrame { number }
    if replay.frames.all[frame].has_loss() {
      io.print_error("framefold: frame {number} has lost lines, and may include later frames")
    }
  }

  folded.text(replay.paths)
}

fn read_judged(file: cli.FileOrDash?, thread: Text?, deadline: Int, keep_unknown: Bool) -> Judged {
  var samples = Samples()
  replay = read_trace(file, thread, (section, frames) => samples.add(section, frames))
  Judged(samples, replay, Rules { deadline, keep_unknown })
}

fn run_compare(options: CompareOptions) -> Text {
  judged = read_judged(options.file, options.thread, options.deadline, options.keep_unknown)
  report.comparison_text(compare(judged, options.top), judged.verdicts, judged.overdue)
}

fn run_hitches(options: HitchesOptions) -> Text {
  judged = read_judged(options.file, options.thread, options.deadline, options.keep_unknown)
  limits = Limits { frames: options.top, paths: options.paths }
  report.hitches_text(explain(judged, limits), judged.verdicts, judged.overdue)
}

fn run(command: Command) -> Text {
  match command {
    :fold(options) => run_fold(options)
    :compare(options) => run_compare(options)
    :hitches(options) => run_hitches(options)
  }
}

fn main() -> u8 {
  options = cli.read<Options>("framefold") catch e { return cli.report(e) }
  output = run(options.command) catch e {
    return match e {
      trace.BadLine(bad) =>
        io.report(1, "framefold: line {bad.line_number}: {system.unquoted_line(bad.problem)}")
      trace.MissingThread(missing) =>
        io.report(2, "framefold: no line of the trace has the thread {missing.name}")
      MissingFrame(missing) =>
        io.report(2, "framefold: no frame line of the trace has the number {missing.number}")
      io.Error(reason) => io.report(2, "framefold: {reason}")
    }
  }

  io.with_stdout(add => add(output)) catch e {
    return io.report(3, "framefold: output was lost: {e}")
  }

  0
}
