// These tests run the real main on a simulated machine.
import server/scenarios { CommandResult, run_command, start_command }

const nested =
  "1 0 main begin - update\n2 2 main begin 1 physics\n3 9 main end 2\n4 10 main end 1\n"

fn with_tool(scene: fn()) {
  scenarios.run(main, autostart: false, files: [("nested", nested)], scene)
}

test "fold reads a file or standard input" with scenarios {
  with_tool(() => {
    folded = CommandResult { stdout: "update 3\nupdate;physics 7\n" }
    expect run_command("fold nested") == folded
    expect run_command("fold", input: nested) == folded
    expect run_command("fold -", input: nested.replace("\n", "\r\n").trim()) == folded
    expect run_command("fold", input: "") == CommandResult {}
  })
}

test "lost lines are reported, and aren't an error" with scenarios {
  with_tool(() => {
    expect run_command("fold", input: "1 0 main begin - update\n4 10 main end 1\n")
      == CommandResult {
        stdout: "update;[incomplete] 0\n",
        stderr: "framefold: the trace has lost 2 lines\n",
      }
  })
}

test "a bad line gives exit code 1 and no output" with scenarios {
  with_tool(() => {
    expect run_command("fold", input: nested + "\n5 11 main begin -\n")
      == CommandResult { exit_code: 1, stderr: "framefold: line 6: expected the section's name\n" }
  })
}

test "a missing file or a wrong command gives exit code 2" with scenarios {
  with_tool(() => {
    expect run_command("fold x")
      == CommandResult { exit_code: 2, stderr: "framefold: \"x\": no such file or folder\n" }
    expect run_command("unfold nested").exit_code == 2
  })
}

test "a reader that goes away ends the tool with 141" with scenarios {
  with_tool(() => {
    process = start_command("fold nested")
    process.close_output()
    expect process.wait_for_exit(1m) == 141
  })
}
