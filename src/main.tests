// These tests run the real main on a simulated machine.
import server/scenarios { CommandResult, run_command, start_command }

const nested =
  "1 0 main begin - update\n2 2 main begin 1 physics\n3 9 main end 2\n4 10 main end 1\n"

const hitch: [u8] = embed "../examples/hitch.trace"

const not_compared = "Not compared (incomplete in every slow frame, or in every ordinary one):"

fn with_tool(scene: fn()) {
  scenarios.run(main, autostart: false, files: [("nested", nested)], scene)
}

test "fold reads a file or standard input" with scenarios {
  with_tool(() => {
    folded = CommandResult { stdout: "update 3\nupdate;physics 7\n" }
    expect run_command("fold nested") == folded
    expect run_command("fold", input: nested) == folded
    expect run_command("fold -", input: nested.replace("\n", "\r\n").trim()) == folded
    expect run_command("fold", input: "") == CommandResult {}
  })
}

test "lost lines are reported, and aren't an error" with scenarios {
  with_tool(() => {
    expect run_command("fold", input: "1 0 main begin - update\n4 10 main end 1\n")
      == CommandResult {
        stdout: "update;[incomplete] 0\n",
        stderr: "framefold: the trace has lost 2 lines\n",
      }

    expect run_command("fold", input: "2 0 main frame\n5 1 main frame\n10 2 main frame\n")
      == CommandResult { stderr: "framefold: the trace has lost 7 lines\n" }
  })
}

test "the sample trace" with scenarios {
  stderr = "framefold: the trace has lost 3 lines\n"
  folded = """
    stream level 15
    stream level;decompress 100
    update 160
    update;[incomplete] 20
    update;animate 30
    update;physics 290
    update;physics;[incomplete] 0

    """
  compared = """
    Compared 1 slow frame with 2 ordinary frames.
    Left out 1 frame with lost lines.

    growth   slow  ordinary  path (mean own ticks per frame)
    +215.0  240.0      25.0  update;physics
     +70.0   80.0      10.0  stream level;decompress

    """
  with_tool(() => {
    expect run_command("fold", input: hitch) == CommandResult { stdout: folded, stderr }
    expect run_command("compare --deadline 160", input: hitch)
      == CommandResult { stdout: compared, stderr }
  })
}

test "compare takes its options" with scenarios {
  lost_start = "2 0 t frame\n3 10 t frame\n4 30 t begin 1 draw\n5 35 t end 4\n6 40 t frame\n"
  with_tool(() => {
    expect run_command("compare --deadline 160 --top 1", input: hitch).stdout
      .ends_with("physics\nand 1 more (see --top)\n")
    expect run_command("compare --deadline 10", input: lost_start).stdout
      .contains("no whole frames")
    expect run_command("compare --deadline 10 --keep-unknown", input: lost_start).stdout
      .ends_with("[unknown];draw\n\n{not_compared}\n  [unknown]\n")
    for options in ["", "--deadline 0", "--deadline 1 --top 0"] {
      expect run_command("compare nested {options}").exit_code == 2
    }
  })
}

const open_loop = """
  1 0 main begin - loop
  2 0 main frame
  3 2 main begin 1 draw
  4 7 main end 3
  5 10 main frame
  6 12 main begin 1 draw
  7 17 main end 6
  8 110 main frame
  """

test "a main loop that's open at the trace's end is listed as not compared" with scenarios {
  stdout = """
    Compared 1 slow frame with 1 ordinary frame.

    No compared path grew in the slow frames.

    Not compared (incomplete in every slow frame, or in every ordinary one):
      loop

    """
  with_tool(() => {
    expect run_command("compare --deadline 16", input: open_loop) == CommandResult { stdout }
  })
}

test "a bad line gives exit code 1 and no output" with scenarios {
  with_tool(() => {
    expect run_command("fold", input: nested + "\n5 11 main begin -\n")
      == CommandResult { exit_code: 1, stderr: "framefold: line 6: expected the section's name\n" }
  })
}

test "a missing file or a wrong command gives exit code 2" with scenarios {
  with_tool(() => {
    expect run_command("fold x")
      == CommandResult { exit_code: 2, stderr: "framefold: \"x\": no such file or folder\n" }
    expect run_command("unfold nested").exit_code == 2
  })
}

test "a reader that goes away ends the tool with 141" with scenarios {
  with_tool(() => {
    process = start_command("fold nested")
    process.close_output()
    expect process.wait_for_exit(1m) == 141
  })
}
