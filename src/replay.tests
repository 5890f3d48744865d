import ./folded { Folded }
import ./trace { read_all }

// Folds a trace. A bar stands for a line break, both in the trace and in the output.
fn fold(lines: Str) -> Text {
  var folded = Folded()
  replay = read_all(lines.replace("|", "\n"), (section, _) => folded.add(section))
  folded.text(replay.paths).lines().join(" | ")
}

fn expect_refused(lines: Str, line_number: Int, why: Contradiction) {
  expect fold(lines) fails trace.BadLine(bad)
    and bad == trace.BadLine { line_number, problem: why.message }
}

test "a section's own ticks leave out its children's" {
  expect fold("1 10 t begin - a | 2 12 t begin 1 b | 3 17 t end 2 | 4 20 t end 1") == "a 5 | a;b 5"
}

test "a section may call itself, and take no time" {
  expect fold("1 0 t begin - a | 2 3 t begin 1 a | 3 3 t end 2 | 4 4 t end 1") == "a 4 | a;a 0"
}

test "threads nest separately, and an idle one is charged nothing" {
  lines = """
    1 0 t begin - a
    2 1 u begin - b
    3 5 t end 1
    4 9 u end 2
    5 20 t begin - b
    6 21 t end 5
    """
  expect fold(lines) == "a 5 | b 9"
}

test "a section that never ends is incomplete, and runs to the last line" {
  expect fold("1 0 t begin - a | 2 2 t begin 1 b | 3 9 u frame")
    == "a;[incomplete] 2 | a;b;[incomplete] 7"
}

test "a line that contradicts the earlier ones is refused" {
  expect_refused("1 0 t frame | 1 0 t frame", 2, :number_not_rising)
  expect_refused("1 5 t frame | # comment | 2 4 u frame", 3, :tick_went_back)
  expect_refused("1 0 t begin - a | 2 0 u begin 1 b", 2, :wrong_caller)
  expect_refused("1 0 t begin - a | 2 0 t begin 1 b | 3 0 t end 1", 3, :wrong_end)
  expect_refused("1 0 t begin - a | 2 0 t end 1 | 3 0 t end 1", 3, :wrong_end)
}

test "a job keeps its path on another thread, and is charged nothing while it's paused" {
  lines = """
    1 0 t begin - job
    2 1 t begin 1 read
    3 3 t pause 1
    4 100 u resume 1
    5 104 u end 2
    6 112 u end 1
    """
  expect fold(lines) == "job 9 | job;read 6"
}

test "a section waits while a job runs on top of it" {
  lines = """
    1 0 t begin - job
    2 1 t pause 1
    3 2 u begin - wait
    4 4 u resume 1
    5 8 u end 1
    6 16 u end 3
    """
  expect fold(lines) == "job 5 | wait 10"
}

test "a job that never resumes is incomplete, and stops at its pause" {
  expect fold("1 0 t begin - job | 2 3 t pause 1 | 3 50 t frame") == "job;[incomplete] 3"
}

test "only the running job can pause, and only a paused one can resume" {
  expect_refused("1 0 t begin - job | 2 0 u pause 1", 2, :not_running)
  expect_refused("1 0 t begin - job | 2 0 t begin 1 a | 3 0 t pause 2", 3, :not_running)
  expect_refused("1 0 t begin - job | 2 0 t begin - other | 3 0 t pause 1", 3, :not_running)
  expect_refused("1 0 t begin - job | 2 0 u resume 1", 2, :not_paused)
  expect_refused("1 0 t begin - job | 2 0 t pause 1 | 3 0 t end 1", 3, :wrong_end)
}

test "a loss cuts what's open, and later sections still find their callers" {
  lines = """
    1 0 t begin - a
    2 1 t begin 1 b
    3 3 u frame
    7 100 u frame
    8 104 t begin 1 c
    9 112 t end 8
    10 128 t end 1
    """
  expect fold(lines) == "a;[incomplete] 21 | a;b;[incomplete] 2 | a;c 8"
}

test "a section whose begin line was lost is unknown, and so is its caller" {
  lines = """
    1 0 t begin - a
    3 10 t begin 2 c
    4 12 t end 3
    5 16 t end 2
    6 24 t end 1
    """
  expect fold(lines) == "[unknown];[incomplete] 4 | [unknown];c 2 | a;[incomplete] 8"
}

test "a trace may have lost its first lines" {
  expect fold("5 10 t frame | 6 13 t end 2") == "[unknown];[incomplete] 3"
}

test "a job that's paused during a loss is incomplete, since it may have run" {
  lines = """
    1 0 t begin - job
    2 1 t begin 1 read
    3 3 t pause 1
    6 50 t frame
    7 100 u resume 1
    8 104 u end 2
    9 112 u end 1
    """
  expect fold(lines) == "job;[incomplete] 9 | job;read;[incomplete] 6"
}

test "a job whose resume line was lost takes its later sections along when it pauses" {
  lines = """
    1 0 t begin - job
    2 1 t pause 1
    5 10 u begin 4 parse
    6 12 u pause 1
    7 100 t resume 1
    8 104 t end 5
    9 112 t end 4
    10 128 t end 1
    """
  expect fold(lines) == "[unknown];[incomplete] 8 | [unknown];parse 6 | job;[incomplete] 17"
}

test "a loss excuses only what it could explain" {
  expect_refused("1 0 t frame | 3 0 t end 1", 2, :wrong_end)
  expect_refused("1 0 t frame | 3 0 t end 2 | 4 0 t end 2", 3, :wrong_end)
  expect_refused("1 0 t begin - a | 3 0 t end 1 | 5 0 t end 1", 3, :wrong_end)
  expect_refused("2 0 t begin - a | 3 0 t begin 1 b", 2, :wrong_caller)
  expect_refused("2 0 t begin - a | 3 0 t pause 1", 2, :not_running)
  expect_refused("1 0 t begin - a | 2 0 t begin 1 b | 4 0 t resume 2", 3, :not_paused)
}

test "a frame line doesn't hide the ticks of a section that's named later" {
  expect fold("1 0 t begin - a | 3 10 t frame | 4 15 t frame | 5 17 t end 1") == "a;[incomplete] 7"
}

const job_with_read = "1 0 t begin - job | 2 1 t begin 1 read"

test "a cut section can't run while its job is paused" {
  expect_refused("{job_with_read} | 4 10 t pause 1 | 5 100 t end 2", 4, :wrong_end)
  expect_refused("{job_with_read} | 4 10 t pause 1 | 5 100 u begin 2 a", 4, :wrong_caller)
}

test "a cut section has ended if a line shows that its caller is innermost" {
  expect_refused("{job_with_read} | 4 10 t end 1 | {each(5, 6)} 100 t end 2", 4, :wrong_end)
  expect_refused(
    "{job_with_read} | 4 10 t begin 1 a | 5 10 t end 4 | {each(6, 7)} 100 t end 2",
    5,
    :wrong_end,
  )
}

test "a cut job is on the thread that names a section in it, and nowhere else" {
  lines = "{job_with_read} | 4 10 t frame | 5 100 t end 2"
  expect_refused("{lines} | 6 100 u end 1", 5, :wrong_end)
  expect_refused("{lines} | 6 100 u pause 1", 5, :not_running)
  expect_refused("{lines} | 6 100 u resume 1", 5, :not_paused)
  expect_refused("{job_with_read} | 4 10 t resume 1 | 5 100 u end 2", 4, :wrong_end)
  expect fold("{lines} | 6 104 {each("t end 1", "u frame", "t pause 1")}")
    == "job;[incomplete] 5 | job;read;[incomplete] 90"
}

test "a cut section can't turn up inside another job" {
  expect_refused("{job_with_read} | 3 1 u begin - a | 5 9 u resume 3 | 6 9 u end 2", 5, :wrong_end)
}

test "an unknown section stays with the job that it was found in, through another loss" {
  lines = "{job_with_read} | 4 10 t begin 3 a | 5 10 t pause 1"
  expect_refused("{lines} | 7 20 t pause 1 | 8 30 t end 4", 6, :wrong_end)
  expect fold("{lines} | 7 20 u end 4 | 8 22 u end 3 | 9 26 u end 2 | 10 34 u end 1")
    == "[unknown];[incomplete] 2 | [unknown];a;[incomplete] 0"
      + " | job;[incomplete] 9 | job;read;[incomplete] 4"
}

test "a job hides nothing more once a line has named a section that it called" {
  expect_refused("{job_with_read} | 4 10 t end 2 | 5 20 t end 3", 4, :wrong_end)
}

test "a section may stay hidden through several losses" {
  expect fold("{job_with_read} | 4 10 t pause 1 | 6 20 u resume 1 | 7 24 u end 2 | 8 26 u end 1")
    == "job;[incomplete] 3 | job;read;[incomplete] 4"
}

test "an unknown section that has paused or resumed is a job, and so isn't inside another" {
  expect_refused("1 0 t begin - job | 5 1 t resume 2 | 6 5 t pause 1", 3, :not_running)
  expect_refused("1 0 t begin - job | 5 1 t pause 2 | 7 5 u resume 1 | 8 9 u end 2", 4, :wrong_end)
}

test "an unknown section isn't inside a job that began after it" {
  expect_refused("2 0 t begin - job | 5 1 t resume 2 | 6 5 t end 1", 3, :wrong_end)
  expect_refused("2 0 t begin - job | 5 1 t begin 1 a | 6 5 t pause 2", 3, :not_running)
  expect_refused("5 1 t resume 2 | 6 5 t end 1", 2, :wrong_end)
}

test "an unknown section isn't inside a job that has been seen without it" {
  lines = "1 0 t begin - job | 3 1 t begin 1 a | 4 2 t end 3 | 7 3 t resume 1"
  expect_refused("{lines} | 8 9 t end 2", 5, :wrong_end)
  expect fold("{lines} | 8 9 t end 5") == "[unknown];[incomplete] 6 | job;[incomplete] 0 | job;a 1"
}
