// These tests run the real main on a simulated machine. They cover input, errors and the sample
// trace. The files in commands/ use the same helpers to test each command and option.
import server/scenarios { CommandResult, run_command, start_command }

const nested =
  "1 0 main begin - update\n2 2 main begin 1 physics\n3 9 main end 2\n4 10 main end 1\n"

pub const hitch: [u8] = embed "../examples/hitch.trace"

pub fn with_tool(scene: fn()) {
  scenarios.run(main, autostart: false, files: [("nested", nested)], scene)
}

// The command has to exit with 0, and write just this.
pub fn expect_output(command: Str, input: Str, stdout: Str, stderr: Str = "") {
  with_tool(() => {
    expect run_command(command, input: input) == CommandResult { stdout, stderr }
  })
}

// What each command writes to standard error if the trace has lost this many lines.
pub fn loss_note(lines: Int) -> Text {
  "framefold: the trace has lost {lines} {if lines == 1 { "line" } else { "lines" }}\n"
}

test "fold reads a file or standard input" with scenarios {
  with_tool(() => {
    folded = CommandResult { stdout: "update 3\nupdate;physics 7\n" }
    expect run_command("fold nested") == folded
    expect run_command("fold", input: nested) == folded
    expect run_command("fold -", input: nested.replace("\n", "\r\n").trim()) == folded
    expect run_command("fold", input: "") == CommandResult {}
  })
}

test "a trace may have CR LF, tabs, comments and names with spaces" with scenarios {
  input = "# level 3\r\n\r\n1 0 main begin - load level\r\n"
    + "2\t4\tmain\tbegin 1 Map<K, V>::find #2 \r\n"
    + "  # still loading\r\n3 9 main end 2\r\n4 12 main end 1"
  expect_output("fold -", input, "load level 7\nload level;Map<K, V>::find #2 5\n")
}

test "the sample trace" with scenarios {
  stderr = loss_note(3)
  folded = """
    stream level 15
    stream level;decompress 100
    update 160
    update;[incomplete] 20
    update;animate 30
    update;physics 290
    update;physics;[incomplete] 0

    """
  compared = """
    Compared 1 slow frame with 2 ordinary frames.
    Left out 1 frame with lost lines.

    growth   slow  ordinary  path (mean own ticks per frame)
    +215.0  240.0      25.0  update;physics
     +70.0   80.0      10.0  stream level;decompress

    """
  explained = """
    Compared 1 slow frame with 2 ordinary frames.
    Left out 1 frame with lost lines.

    frames  over  worst  cause
         1   140     12  update;physics

    Frame 12 at tick 300 took 300 ticks, 140 over.
    growth  ticks  ordinary  path
    +215.0    240      25.0  update;physics
     +70.0     80      10.0  stream level;decompress

    """
  slow_frame = """
    stream level 5
    stream level;decompress 80
    update 50
    update;physics 240

    """
  with_tool(() => {
    expect run_command("fold", input: hitch) == CommandResult { stdout: folded, stderr }
    expect run_command("compare --deadline 160", input: hitch)
      == CommandResult { stdout: compared, stderr }
    expect run_command("hitches --deadline 160", input: hitch)
      == CommandResult { stdout: explained, stderr }
    expect run_command("fold --frame 12", input: hitch)
      == CommandResult { stdout: slow_frame, stderr }
    expect run_command("hitches --deadline 160 --thread main", input: hitch).stdout
      == explained.trim_suffix(" +70.0     80      10.0  stream level;decompress\n")
  })
}

test "a bad line gives exit code 1 and no output" with scenarios {
  with_tool(() => {
    expect run_command("fold", input: nested + "\n5 11 main begin -\n")
      == CommandResult { exit_code: 1, stderr: "framefold: line 6: expected the section's name\n" }
  })
}

test "a bad line is reported by its position, counting comments and blank lines" with scenarios {
  input = "# level 3\n\n1 0 main begin - update\n2 4 main begin 1 ai;plan\n3 9 main end 2\n"
  with_tool(() => {
    expect run_command("fold", input: input) == CommandResult {
      exit_code: 1,
      stderr: "framefold: line 4: a name can't hold a semicolon or a control character\n",
    }
  })
}

test "a loss doesn't excuse the end of a section in a paused job" with scenarios {
  input = "1 0 w begin - stream\n2 1 w begin 1 read\n4 10 w pause 1\n5 30 w end 2\n"
  with_tool(() => {
    expect run_command("fold", input: input) == CommandResult {
      exit_code: 1,
      stderr: "framefold: line 4: the section that ends isn't the innermost one on this thread\n",
    }
  })
}

test "a comment needn't be UTF-8, but any other line has to be" with scenarios {
  latin_name = concat(["Ren", [u8(0xe9)], "\n"])
  comment = concat(["# ", latin_name])
  with_tool(() => {
    expect run_command("fold", input: concat([comment, "1 0 m begin - a\n2 5 m end 1\n"]))
      == CommandResult { stdout: "a 5\n" }
    expect run_command("fold", input: concat([comment, "1 0 m begin - ", latin_name]))
      == CommandResult { exit_code: 1, stderr: "framefold: line 2: the line isn't UTF-8\n" }
  })
}

test "a comment changes nothing but a later line's position, whatever it holds" (
  bytes: List<u8>,
  position: u8,
) with scenarios {
  comment = concat([each("#", " \t#"), bytes.filter(byte => byte != '\n'), "\n"])
  lines = nested.lines().map(line => "{line}\n")
  at = position % (lines.size + 1)
  input = concat([lines[..at].join(""), comment, lines[at..].join("")])
  with_tool(() => {
    expect run_command("fold", input: input) == run_command("fold nested")
    expect run_command("fold", input: concat([input, "5 11 main begin -"]))
      == CommandResult { exit_code: 1, stderr: "framefold: line 6: expected the section's name\n" }
  })
}

test "a missing file or a wrong command gives exit code 2" with scenarios {
  with_tool(() => {
    expect run_command("fold x")
      == CommandResult { exit_code: 2, stderr: "framefold: \"x\": no such file or folder\n" }
    expect run_command("unfold nested").exit_code == 2
  })
}

test "a reader that goes away ends the tool with 141" with scenarios {
  with_tool(() => {
    process = start_command("fold nested")
    process.close_output()
    expect process.wait_for_exit(1m) == 141
  })
}
