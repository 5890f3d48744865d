// A loss mustn't multiply the memory that it takes to compare a trace. Here jobs wait deep in their
// calls, and do nothing but resume and pause through many frames.
import tasks
import ./comparison { compare }
import ./hitches { Limits, explain }
import ./trace { read_all }
import ./verdicts { Rules, judge_trace }

type Loss =
  | nothing
  | one_line     // before the first round
  | many_lines   // one in every fourth round
  | begin_lines  // those of the jobs' calls, which end after the last round

data Waiting {
  jobs: Int,
  depth: Int,
  rounds: Int,
  skips_frames: Bool = false,    // the jobs don't run in the frame after each round
  has_own_names: Bool = false,   // no two jobs share a path
  has_run_before: Bool = false,  // each path has a complete section too
}

type Writer { lines: List<Text> = [], number: Int = 0, tick: Int = 0 }

// Returns the line's number.
fn Writer.put(edit self, event: Str) -> Int {
  @number += 1
  @tick += 1
  @lines.push("{@number} {@tick} w {event}")
  @number
}

// Returns the numbers of the begin lines, outermost first.
fn Writer.begin_job(edit self, name: Str, depth: Int, loses_calls: Bool) -> List<Int> {
  var stack: List<Int> = [@put("begin - {name}")]
  for at in 0..depth {
    stack.push(@put("begin {stack[at]} f"))
    if loses_calls { _ = @lines.pop() }
  }

  stack
}

fn Writer.end_job(edit self, stack: [Int]) {
  for section in reverse stack { _ = @put("end {section}") }
}

fn Waiting.lines(self, loss: Loss) -> List<Text> {
  var out = Writer {}, stacks = List<List<Int>>()
  _ = out.put("frame")
  for job in 0..@jobs {
    name: Text = if @has_own_names { "script {job}" } else { "script" }
    if @has_run_before { out.end_job(out.begin_job(name, @depth, false)) }
    stack = out.begin_job(name, @depth, loss == :begin_lines)
    _ = out.put("pause {stack[0]}")
    stacks.push(stack)
  }

  if loss == :one_line { out.number += 1 }
  for round in 0..@rounds {
    _ = out.put("frame")
    if round % 3 == 0 { out.tick += deadline }
    for stack in stacks {
      _ = out.put("resume {stack[0]}")
      _ = out.put("pause {stack[0]}")
    }

    if @skips_frames { _ = out.put("frame") }
    if loss == :many_lines and round % 4 == 0 { out.number += 1 }
  }

  if loss == :begin_lines {
    for stack in stacks {
      _ = out.put("resume {stack[0]}")
      out.end_job(stack)
    }
  }

  out.lines
}

const deadline = 1000

// The test fails if comparing and explaining the trace takes more than this many bytes.
fn expect_fits(lines: [Text], memory: Int, top: Int = 5) {
  trace = lines.join("\n")
  has_both_kinds = tasks.isolated(limits: tasks.Limits { memory }, () => {
    judged = judge_trace(trace, Rules { deadline, keep_unknown: true })
    _ = explain(judged, Limits { frames: top, paths: 3 })
    _ = compare(judged, 20)
    verdicts.has_both_kinds(judged.verdicts)
  })

  expect has_both_kinds
}

test "jobs that wait deep in their calls fit in the same memory after one lost line" {
  lines = Waiting { jobs: 10, depth: 30, rounds: 1000 }.lines(each(:nothing, :one_line))
  expect_fits(lines, 1_500_000)
}

test "a job fits in the same memory if it lost the begin lines of its calls" {
  lines = Waiting { jobs: 1, depth: 100, rounds: 4000 }.lines(each(:nothing, :begin_lines))
  expect_fits(lines, 1_500_000)
}

// A record of each waiting call in each round would take several times the limit.
test "however jobs wait, and whatever is lost, the memory goes by the trace's length" (
  size: (u8, u8),
  skips_frames: Bool,
  has_own_names: Bool,
  has_run_before: Bool,
  shows_every_frame: Bool,
) {
  waiting = Waiting {
    jobs: 1 + size.0 % 3,
    depth: 100 + size.1 % 50,
    rounds: 2000,
    skips_frames,
    has_own_names,
    has_run_before,
  }

  lines = waiting.lines(each(Loss.all))
  expect_fits(lines, 200 * lines.size, top: if shows_every_frame { lines.size } else { 5 })
}

test "a job's spans are passed on once, however many unknown sections turn up in it" {
  lines = Waiting { jobs: 1, depth: 50, rounds: 100 }.lines(:begin_lines)
  var unseen = 0
  _ = read_all(lines.join("\n"), (section, _) => { unseen += section.unseen.size })
  expect 100 <= unseen <= 200
}
