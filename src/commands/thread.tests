// Runs `compare` and `hitches` with --thread.
import server/scenarios { CommandResult, run_command }
import ../main { expect_output, loss_note, with_tool }

const moving_job = """
  1 0 main frame
  2 0 w begin - stream
  3 0 w begin 2 unzip
  4 0 main begin - tick
  5 8 main end 4
  6 10 main frame
  7 10 main begin - tick
  8 18 main begin 7 gc
  9 38 main end 8
  10 38 main end 7
  11 40 w pause 2
  12 42 main resume 2
  13 47 main end 3
  14 48 main end 2
  15 50 main frame
  """

test "a job that moved counts for just the part that it ran on the thread" with scenarios {
  stdout = """
    Compared 1 slow frame with 1 ordinary frame.

    frames  over  worst  cause
         1    24      6  tick;gc

    Frame 6 at tick 10 took 40 ticks, 24 over.
    growth  ticks  ordinary  path
     +20.0     20       0.0  tick;gc
      +5.0      5       0.0  stream;unzip
      +1.0      1       0.0  stream

    """
  expect_output("hitches --deadline 16 --thread main", moving_job, stdout)
}

test "compare takes --thread too" with scenarios {
  stdout = """
    Compared 1 slow frame with 1 ordinary frame.

    growth  slow  ordinary  path (mean own ticks per frame)
     +20.0  30.0      10.0  stream;unzip

    """
  expect_output("compare --deadline 16 --thread w", moving_job, stdout)
}

test "an open section on another thread doesn't hide a cause" with scenarios {
  input = """
    1 0 m frame
    2 0 w begin - wait
    3 0 m begin - wait
    4 5 m end 3
    5 10 m frame
    6 10 m begin - wait
    7 100 m end 6
    8 100 m frame
    """
  stdout = """
    Compared 1 slow frame with 1 ordinary frame.

    frames  over  worst  cause
         1    80      5  wait

    Frame 5 at tick 10 took 90 ticks, 80 over.
    growth  ticks  ordinary  path
     +85.0     90       5.0  wait

    """
  expect_output("hitches --deadline 10 --thread m", input, stdout)
}

test "an open section keeps out just the frames in which it ran on the thread" with scenarios {
  input = """
    1 0 m frame
    2 0 w begin - job
    3 0 m begin - job
    4 4 m end 3
    5 10 m frame
    6 10 m begin - job
    7 40 m end 6
    8 40 m frame
    9 45 w pause 2
    10 45 m resume 2
    11 90 m frame
    """
  stdout = """
    Compared 2 slow frames with 1 ordinary frame.

    frames  over  worst  cause
         1    20      5  job
    No single cause in 1 slow frame.

    Frame 8 at tick 40 took 50 ticks, 40 over.
    No compared path grew.
    Not compared:
      job

    Frame 5 at tick 10 took 30 ticks, 20 over.
    growth  ticks  ordinary  path
     +26.0     30       4.0  job

    """
  expect_output("hitches --deadline 10 --thread m", input, stdout)
}

test "a section on another thread still hides its path if a loss cut it" with scenarios {
  frames = "5 0 m frame\n6 10 m frame\n7 10 m begin - wait\n8 100 m end 7\n9 100 m frame\n"
  (input, ending) = each(
    ("2 0 m frame\n3 0 m frame\n4 0 w begin - wait\n{frames}", "0.0  wait\n"),
    ("1 0 w begin - wait\n3 0 w pause 1\n4 0 w resume 1\n{frames}", "Not compared:\n  wait\n"),
    ("3 0 m frame\n4 0 w begin - wait\n{frames}11 100 m frame", "Not compared:\n  wait\n"),
  )
  with_tool(() => {
    expect run_command("hitches --deadline 10 --thread m", input: input).stdout.ends_with(ending)
  })
}

test "a thread that no line has gives exit code 2, unless a line is bad" with scenarios {
  command = "{each("hitches", "compare")} --deadline 16 --thread Main"
  input = each("1 0 main frame\n2 10 main frame\n3 50 main frame\n", "# 1 0 Main frame\n", "")
  with_tool(() => {
    expect run_command(command, input: input) == CommandResult {
      exit_code: 2,
      stderr: "framefold: no line of the trace has the thread Main\n",
    }

    expect run_command(command, input: input + "nonsense").exit_code == 1
  })
}

test "a frame line shows a thread, even if lines are lost after it" with scenarios {
  input = "1 0 timer frame\n3 10 main frame\n"
  stdout = """
    Compared 0 slow frames with 0 ordinary frames.
    Left out 1 frame with lost lines.

    There are no whole frames to compare.

    """
  expect_output("hitches --deadline 16 --thread timer", input, stdout, loss_note(1))
}
