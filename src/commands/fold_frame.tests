// Runs `fold --frame` on traces that were written by hand.
import server/scenarios { CommandResult, run_command, write_file }
import ../main { expect_output, hitch, loss_note, with_tool }

// What goes to standard error if some of the trace's lost lines were in the frame.
fn frame_loss_notes(lines: Int, frame: Int) -> Text {
  loss_note(lines) + "framefold: frame {frame} has lost lines, and may include later frames\n"
}

const gc_hitch = """
  1 0 main frame
  2 0 main begin - update
  3 2 main begin 2 physics
  4 7 main end 3
  5 8 main begin 2 audio
  6 9 main end 5
  7 10 main end 2
  8 16 main frame
  9 16 main begin - update
  10 17 main begin 9 physics
  11 21 main end 10
  12 21 main begin 9 gc
  13 51 main end 12
  14 51 main begin 9 physics
  15 53 main end 14
  16 53 main begin 9 log
  17 53 main end 16
  18 55 main end 9
  19 56 main frame
  20 56 main begin - update
  21 60 main end 20
  22 72 main frame
  """

test "--frame folds one frame, without the paths that took no time in it" with scenarios {
  with_tool(() => {
    write_file("play.trace", gc_hitch)
    expect run_command("fold --frame 8 play.trace")
      == CommandResult { stdout: "update 3\nupdate;gc 30\nupdate;physics 6\n" }
  })
}

const long_load = """
  1 0 main begin - game
  2 5 main frame
  3 8 main begin 1 load level
  4 10 main begin 3 read file
  5 20 main frame
  6 45 main frame
  7 50 main end 4
  8 52 main end 3
  9 60 main frame
  10 63 main begin 1 save
  11 70 main end 10
  12 71 main end 1
  """

test "a section that spans frames counts for its part in each, under its whole path"
    with scenarios {
  expect_output(
    "fold --frame 2",
    long_load,
    "game 3\ngame;load level 2\ngame;load level;read file 10\n",
  )
  expect_output("fold --frame 5", long_load, "game;load level;read file 25\n")
}

test "the last frame lasts until the trace's last line" with scenarios {
  expect_output("fold --frame 9", long_load, "game 4\ngame;save 7\n")
}

test "a frame's ticks are added up over all threads" with scenarios {
  input = """
    1 0 main frame
    2 1 w1 begin - stream
    3 3 w1 begin 2 decompress
    4 12 main frame
    5 14 w1 pause 2
    6 14 w1 begin - mix
    7 15 w3 begin - mix
    8 20 w2 resume 2
    9 26 w1 end 6
    10 27 w3 end 7
    11 30 main frame
    12 34 w2 end 3
    13 35 w2 end 2
    14 40 main frame
    """
  expect_output("fold --frame 4", input, "mix 24\nstream;decompress 12\n")
}

test "a frame in which nothing ran has no lines" with scenarios {
  input = """
    1 0 main frame
    2 1 w1 begin - stream
    3 4 w1 pause 2
    4 10 main frame
    5 20 main frame
    6 22 w2 resume 2
    7 25 w2 end 2
    8 30 main frame
    """
  expect_output("fold --frame {each(4, 8)}", input, "")
}

test "a section that never ends is marked in each frame that it ran in" with scenarios {
  input = "1 0 main begin - game\n2 5 main frame\n3 20 main frame\n4 26 w begin - save\n"
  expect_output("fold --frame 2", input, "game;[incomplete] 15\n")
  expect_output("fold --frame 3", input, "game;[incomplete] 6\n")
}

test "a frame runs on over lost lines, which start no frame and get no ticks" with scenarios {
  input = """
    1 0 main frame
    2 0 main begin - update
    3 4 main begin 2 physics
    6 30 main begin 5 draw
    7 35 main end 6
    8 37 main end 5
    9 40 main frame
    """
  stdout = """
    [unknown];[incomplete] 2
    [unknown];draw 5
    update;[incomplete] 4
    update;physics;[incomplete] 0

    """
  expect_output("fold --frame 1", input, stdout, frame_loss_notes(2, 1))
  with_tool(() => {
    expect run_command("fold --frame 4", input: input) == CommandResult {
      exit_code: 2,
      stderr: loss_note(2) + "framefold: no frame line of the trace has the number 4\n",
    }
  })
}

test "a section that a loss cut is marked in that frame, even with no ticks" with scenarios {
  input = "1 0 m frame\n2 0 m begin - physics\n3 5 m end 2\n4 5 m begin - physics\n6 90 m frame\n"
  expect_output(
    "fold --frame 1",
    input,
    "physics 5\nphysics;[incomplete] 0\n",
    frame_loss_notes(1, 1),
  )

  stdout = "update;[incomplete] 20\nupdate;animate 30\nupdate;physics;[incomplete] 0\n"
  expect_output("fold --frame 20", hitch.utf8_lossy(), stdout, frame_loss_notes(3, 20))
}

test "a cut section is marked in a frame that it may have run in unseen" with scenarios {
  input = "1 0 w begin - load\n3 0 m frame\n4 10 m frame\n5 100 m frame\n7 110 w end 1\n"
  expect_output("fold --frame 4", input, "load;[incomplete] 0\n", loss_note(2))
}

test "a section that's cut in another frame isn't marked where it only waited" with scenarios {
  input = """
    1 0 w begin - save
    2 3 w pause 1
    3 5 m begin - game
    4 5 m frame
    5 5 m begin 3 draw
    6 15 m end 5
    7 15 m frame
    9 30 m frame
    """
  expect_output("fold --frame 4", input, "game;draw 10\n", loss_note(1))
  expect_output(
    "fold --frame 7",
    input,
    "game;[incomplete] 0\nsave;[incomplete] 0\n",
    frame_loss_notes(1, 7),
  )
  expect_output("fold --frame 9", input, "", loss_note(1))
}

test "a number that no frame line has gives exit code 2" with scenarios {
  number = each(12, 23, 0, -1)
  with_tool(() => {
    expect run_command("fold --frame {number}", input: each(gc_hitch, "")) == CommandResult {
      exit_code: 2,
      stderr: "framefold: no frame line of the trace has the number {number}\n",
    }
  })
}

test "a bad line anywhere gives exit code 1, whether or not the frame exists" with scenarios {
  number = each(1, 12)
  with_tool(() => {
    expect run_command("fold --frame {number}", input: gc_hitch + "\n23 73 main end 9\n")
      == CommandResult {
        exit_code: 1,
        stderr: "framefold: line 23: the section that ends isn't the innermost one on this thread\n",
      }
  })
}
