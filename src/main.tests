// These tests run the real main on a simulated machine.
import server/scenarios { CommandResult, run_command, start_command }
import ./game

const nested =
  "1 0 main begin - update\n2 2 main begin 1 physics\n3 9 main end 2\n4 10 main end 1\n"

pub const hitch: [u8] = embed "../examples/hitch.trace"

pub fn with_tool(scene: fn()) {
  scenarios.run(main, autostart: false, files: [("nested", nested)], scene)
}

// The command has to exit with 0, and write just this.
pub fn expect_output(command: Str, input: Str, stdout: Str, stderr: Str = "") {
  with_tool(() => {
    expect run_command(command, input: input) == CommandResult { stdout, stderr }
  })
}

// What each command writes to standard error if the trace has lost this many lines.
pub fn loss_note(lines: Int) -> Text {
  "framefold: the trace has lost {lines} {if lines == 1 { "line" } else { "lines" }}\n"
}

test "fold reads a file or standard input" with scenarios {
  with_tool(() => {
    folded = CommandResult { stdout: "update 3\nupdate;physics 7\n" }
    expect run_command("fold nested") == folded
    expect run_command("fold", input: nested) == folded
    expect run_command("fold -", input: nested.replace("\n", "\r\n").trim()) == folded
    expect run_command("fold", input: "") == CommandResult {}
  })
}

test "lost lines are reported, and aren't an error" with scenarios {
  cut_update = "1 0 main begin - update\n4 10 main end 1\n"
  expect_output("fold", cut_update, "update;[incomplete] 0\n", loss_note(2))
  expect_output("fold", "2 0 main frame\n5 1 main frame\n10 2 main frame\n", "", loss_note(7))
}

test "the sample trace" with scenarios {
  stderr = loss_note(3)
  folded = """
    stream level 15
    stream level;decompress 100
    update 160
    update;[incomplete] 20
    update;animate 30
    update;physics 290
    update;physics;[incomplete] 0

    """
  compared = """
    Compared 1 slow frame with 2 ordinary frames.
    Left out 1 frame with lost lines.

    growth   slow  ordinary  path (mean own ticks per frame)
    +215.0  240.0      25.0  update;physics
     +70.0   80.0      10.0  stream level;decompress

    """
  explained = """
    Compared 1 slow frame with 2 ordinary frames.
    Left out 1 frame with lost lines.

    frames  over  worst  cause
         1   140     12  update;physics

    Frame 12 at tick 300 took 300 ticks, 140 over.
    growth  ticks  ordinary  path
    +215.0    240      25.0  update;physics
     +70.0     80      10.0  stream level;decompress

    """
  slow_frame = """
    stream level 5
    stream level;decompress 80
    update 50
    update;physics 240

    """
  with_tool(() => {
    expect run_command("fold", input: hitch) == CommandResult { stdout: folded, stderr }
    expect run_command("compare --deadline 160", input: hitch)
      == CommandResult { stdout: compared, stderr }
    expect run_command("hitches --deadline 160", input: hitch)
      == CommandResult { stdout: explained, stderr }
    expect run_command("fold --frame 12", input: hitch)
      == CommandResult { stdout: slow_frame, stderr }
    expect run_command("hitches --deadline 160 --thread main", input: hitch).stdout
      == explained.trim_suffix(" +70.0     80      10.0  stream level;decompress\n")
  })
}

test "a last frame that's already over the deadline is named" with scenarios {
  input = "1 0 m frame\n2 10 m frame\n3 10 m begin - hang\n4 9000 m end 3\n"
  stdout = """
    Compared 0 slow frames with 1 ordinary frame.
    Left out frame 2, which was already 8980 over when the trace ended.

    None of the compared frames missed the deadline.

    """
  expect_output("hitches --deadline 10", input, stdout)
  expect_output("compare --deadline 10", input, stdout)
}

test "that frame ends the summary, and isn't compared" with scenarios {
  input = """
    1 0 m frame
    2 10 m frame
    3 10 m begin - gc
    4 30 m end 3
    5 30 m frame
    7 40 m frame
    8 40 m begin - save
    9 51 m begin 8 write
    """
  stdout = """
    Compared 1 slow frame with 1 ordinary frame.
    Left out 1 frame with lost lines.
    Left out frame 7, which was already 1 over when the trace ended.

    growth  slow  ordinary  path (mean own ticks per frame)
     +20.0  20.0       0.0  gc

    """
  expect_output("compare --deadline 10", input, stdout, loss_note(1))
}

test "a last frame isn't named if it's just on time, or lost lines" with scenarios {
  input = "1 0 m frame\n2 10 m frame\n" + each("3 20 m begin - a\n", "4 9000 m begin - a\n")
  with_tool(() => {
    expect run_command("{each("hitches", "compare")} --deadline 10", input: input).stdout
      .starts_with("Compared 0 slow frames with 1 ordinary frame.\n\n")
  })
}

test "wherever a game stops, the summary accounts for each frame that's known to be slow" (
  seed: u32,
) with scenarios {
  played = game.play(seed, 60, each(0, 4), stops_anywhere: true)
  deadline = 1 + seed % 8
  starts = played.frame_starts()
  var slow = 0, notes = List<Text>()
  for at, start in starts {
    end = starts.get(at + 1) else played.lines[played.lines.size - 1]
    over = end.tick - start.tick - deadline
    if over <= 0 or played.has_lost_any(start.number, end.number) { continue }
    if at < starts.size - 1 {
      slow += 1
    } else {
      notes.push(
        "Left out frame {start.number}, which was already {over} over when the trace ended."
      )
    }
  }

  command = "{each("hitches", "compare")} --deadline {deadline} --keep-unknown"
  with_tool(() => {
    stdout = run_command(command, input: played.trace()).stdout
    summary = stdout.cut_text("\n\n").0.lines()
    expect summary[0].starts_with("Compared {slow} slow")
    expect summary[1..].filter(line => not line.ends_with("lost lines.")).map(line => Text(line))
      == notes
  })
}

const moving_job = """
  1 0 main frame
  2 0 w begin - stream
  3 0 w begin 2 unzip
  4 0 main begin - tick
  5 8 main end 4
  6 10 main frame
  7 10 main begin - tick
  8 18 main begin 7 gc
  9 38 main end 8
  10 38 main end 7
  11 40 w pause 2
  12 42 main resume 2
  13 47 main end 3
  14 48 main end 2
  15 50 main frame
  """

test "a job that moved counts for just the part that it ran on the thread" with scenarios {
  stdout = """
    Compared 1 slow frame with 1 ordinary frame.

    frames  over  worst  cause
         1    24      6  tick;gc

    Frame 6 at tick 10 took 40 ticks, 24 over.
    growth  ticks  ordinary  path
     +20.0     20       0.0  tick;gc
      +5.0      5       0.0  stream;unzip
      +1.0      1       0.0  stream

    """
  expect_output("hitches --deadline 16 --thread main", moving_job, stdout)
}

test "compare takes --thread too" with scenarios {
  stdout = """
    Compared 1 slow frame with 1 ordinary frame.

    growth  slow  ordinary  path (mean own ticks per frame)
     +20.0  30.0      10.0  stream;unzip

    """
  expect_output("compare --deadline 16 --thread w", moving_job, stdout)
}

test "an open section on another thread doesn't hide a cause" with scenarios {
  input = """
    1 0 m frame
    2 0 w begin - wait
    3 0 m begin - wait
    4 5 m end 3
    5 10 m frame
    6 10 m begin - wait
    7 100 m end 6
    8 100 m frame
    """
  stdout = """
    Compared 1 slow frame with 1 ordinary frame.

    frames  over  worst  cause
         1    80      5  wait

    Frame 5 at tick 10 took 90 ticks, 80 over.
    growth  ticks  ordinary  path
     +85.0     90       5.0  wait

    """
  expect_output("hitches --deadline 10 --thread m", input, stdout)
}

test "an open section keeps out just the frames in which it ran on the thread" with scenarios {
  input = """
    1 0 m frame
    2 0 w begin - job
    3 0 m begin - job
    4 4 m end 3
    5 10 m frame
    6 10 m begin - job
    7 40 m end 6
    8 40 m frame
    9 45 w pause 2
    10 45 m resume 2
    11 90 m frame
    """
  stdout = """
    Compared 2 slow frames with 1 ordinary frame.

    frames  over  worst  cause
         1    20      5  job
    No single cause in 1 slow frame.

    Frame 8 at tick 40 took 50 ticks, 40 over.
    No compared path grew.
    Not compared:
      job

    Frame 5 at tick 10 took 30 ticks, 20 over.
    growth  ticks  ordinary  path
     +26.0     30       4.0  job

    """
  expect_output("hitches --deadline 10 --thread m", input, stdout)
}

test "a section on another thread still hides its path if a loss cut it" with scenarios {
  frames = "5 0 m frame\n6 10 m frame\n7 10 m begin - wait\n8 100 m end 7\n9 100 m frame\n"
  (input, ending) = each(
    ("2 0 m frame\n3 0 m frame\n4 0 w begin - wait\n{frames}", "0.0  wait\n"),
    ("1 0 w begin - wait\n3 0 w pause 1\n4 0 w resume 1\n{frames}", "Not compared:\n  wait\n"),
    ("3 0 m frame\n4 0 w begin - wait\n{frames}11 100 m frame", "Not compared:\n  wait\n"),
  )
  with_tool(() => {
    expect run_command("hitches --deadline 10 --thread m", input: input).stdout.ends_with(ending)
  })
}

test "a thread that no line has gives exit code 2, unless a line is bad" with scenarios {
  command = "{each("hitches", "compare")} --deadline 16 --thread Main"
  input = each("1 0 main frame\n2 10 main frame\n3 50 main frame\n", "# 1 0 Main frame\n", "")
  with_tool(() => {
    expect run_command(command, input: input) == CommandResult {
      exit_code: 2,
      stderr: "framefold: no line of the trace has the thread Main\n",
    }

    expect run_command(command, input: input + "nonsense").exit_code == 1
  })
}

test "a frame line shows a thread, even if lines are lost after it" with scenarios {
  input = "1 0 timer frame\n3 10 main frame\n"
  stdout = """
    Compared 0 slow frames with 0 ordinary frames.
    Left out 1 frame with lost lines.

    There are no whole frames to compare.

    """
  expect_output("hitches --deadline 16 --thread timer", input, stdout, loss_note(1))
}

test "a bad line gives exit code 1 and no output" with scenarios {
  with_tool(() => {
    expect run_command("fold", input: nested + "\n5 11 main begin -\n")
      == CommandResult { exit_code: 1, stderr: "framefold: line 6: expected the section's name\n" }
  })
}

test "a comment needn't be UTF-8, but any other line has to be" with scenarios {
  latin_name = concat(["Ren", [u8(0xe9)], "\n"])
  comment = concat(["# ", latin_name])
  with_tool(() => {
    expect run_command("fold", input: concat([comment, "1 0 m begin - a\n2 5 m end 1\n"]))
      == CommandResult { stdout: "a 5\n" }
    expect run_command("fold", input: concat([comment, "1 0 m begin - ", latin_name]))
      == CommandResult { exit_code: 1, stderr: "framefold: line 2: the line isn't UTF-8\n" }
  })
}

test "a comment changes nothing but a later line's position, whatever it holds" (
  bytes: List<u8>,
  position: u8,
) with scenarios {
  comment = concat([each("#", " \t#"), bytes.filter(byte => byte != '\n'), "\n"])
  lines = nested.lines().map(line => "{line}\n")
  at = position % (lines.size + 1)
  input = concat([lines[..at].join(""), comment, lines[at..].join("")])
  with_tool(() => {
    expect run_command("fold", input: input) == run_command("fold nested")
    expect run_command("fold", input: concat([input, "5 11 main begin -"]))
      == CommandResult { exit_code: 1, stderr: "framefold: line 6: expected the section's name\n" }
  })
}

test "a missing file or a wrong command gives exit code 2" with scenarios {
  with_tool(() => {
    expect run_command("fold x")
      == CommandResult { exit_code: 2, stderr: "framefold: \"x\": no such file or folder\n" }
    expect run_command("unfold nested").exit_code == 2
  })
}

test "a reader that goes away ends the tool with 141" with scenarios {
  with_tool(() => {
    process = start_command("fold nested")
    process.close_output()
    expect process.wait_for_exit(1m) == 141
  })
}
