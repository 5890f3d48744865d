// A loss mustn't multiply the memory that it takes to compare a trace. Here jobs wait deep in their
// calls, and do nothing but resume and pause through many frames.
import tasks
import ./comparison { Limits, Rules, Samples }
import ./trace { Reader }

type Loss = nothing | one_line | begin_lines

data Waiting { jobs: Int, depth: Int, rounds: Int }

type Writer { lines: List<Text> = [], number: Int = 0, tick: Int = 0 }

// Returns the line's number.
fn Writer.put(edit self, event: Str) -> Int {
  @number += 1
  @tick += 1
  @lines.push("{@number} {@tick} w {event}")
  @number
}

// Returns the numbers of the begin lines, outermost first.
fn Writer.begin_job(edit self, name: Str, depth: Int, loses_calls: Bool) -> List<Int> {
  var stack: List<Int> = [@put("begin - {name}")]
  for at in 0..depth {
    stack.push(@put("begin {stack[at]} call"))
    if loses_calls { _ = @lines.pop() }
  }

  stack
}

fn Writer.end_job(edit self, stack: [Int]) {
  for section in reverse stack { _ = @put("end {section}") }
}

fn Waiting.lines(self, loss: Loss) -> List<Text> {
  var out = Writer {}, stacks = List<List<Int>>()
  for _ in 0..@jobs {
    stack = out.begin_job("script", @depth, loss == :begin_lines)
    _ = out.put("pause {stack[0]}")
    stacks.push(stack)
  }

  if loss == :one_line { out.number += 1 }
  for round in 0..@rounds {
    _ = out.put("frame")
    if round % 2 == 0 { out.tick += deadline }
    for stack in stacks {
      _ = out.put("resume {stack[0]}")
      _ = out.put("pause {stack[0]}")
    }
  }

  if loss == :begin_lines {
    for stack in stacks {
      _ = out.put("resume {stack[0]}")
      out.end_job(stack)
    }
  }

  out.lines
}

const deadline = 1000

// The test fails if comparing and explaining the trace takes more than this many bytes.
fn expect_fits(lines: [Text], memory: Int) {
  has_both_kinds = tasks.isolated(limits: tasks.Limits { memory }, () => {
    var reader = Reader(), samples = Samples()
    for line in lines {
      reader.add_line(line, (section, frames) => samples.add(section, frames))
    }

    replay = reader.finish((section, frames) => samples.add(section, frames))
    rules = Rules { deadline, keep_unknown: true }
    _ = samples.explain(replay.frames, replay.paths, rules, Limits { frames: 5, paths: 3 })
    comparison.has_both_kinds(samples.compare(replay.frames, replay.paths, rules).verdicts)
  })

  expect has_both_kinds
}

test "jobs that wait deep in their calls fit in the same memory after one lost line" {
  lines = Waiting { jobs: 10, depth: 30, rounds: 1000 }.lines(each(:nothing, :one_line))
  expect_fits(lines, 1_500_000)
}

test "a job fits in the same memory if it lost the begin lines of its calls" {
  lines = Waiting { jobs: 1, depth: 100, rounds: 4000 }.lines(each(:nothing, :begin_lines))
  expect_fits(lines, 1_500_000)
}
