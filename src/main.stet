// The command line, and all input and output.
import cli
import io
import system
import ./folded { Folded }
import ./frames { Frames }
import ./replay { Replay }
import ./sections { Section }
import ./trace

// Folds a game profiler's trace into call stacks. Reads standard input if there's no FILE.
data Options { command: Command }

type Command =
  | fold(Fold)  // write each call path with its own ticks

data Fold { file: cli.FileOrDash? }

Options is cli.Cli { command as "COMMAND" }
Fold is cli.Cli { file as "FILE" }

fn read_trace(file: cli.FileOrDash?, on_section: fn(Section, Frames)) -> Replay {
  var reader = trace.Reader()
  io.reader_or_stdin(file?.path()).each_line(line => reader.add_line(line, on_section))
  replay = reader.finish(on_section)
  lost = replay.losses.line_count()
  if lost > 0 {
    io.print_error("framefold: the trace has lost {lost.with_noun("line", "lines")}")
  }

  replay
}

fn run_fold(options: Fold) -> Text {
  var folded = Folded()
  replay = read_trace(options.file, (section, _) => folded.add(section))
  folded.text(replay.paths)
}

fn run(command: Command) -> Text {
  match command {
    :fold(options) => run_fold(options)
  }
}

fn main() -> u8 {
  options = cli.read<Options>("framefold") catch e { return cli.report(e) }
  output = run(options.command) catch e {
    return match e {
      trace.BadLine(bad) =>
        io.report(1, "framefold: line {bad.line_number}: {system.unquoted_line(bad.problem)}")
      io.Error(reason) => io.report(2, "framefold: {reason}")
    }
  }

  io.with_stdout(add => add(output)) catch e {
    return io.report(3, "framefold: output was lost: {e}")
  }

  0
}
