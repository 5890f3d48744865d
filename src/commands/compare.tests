// Runs `compare` on traces that were written by hand.
import server/scenarios { run_command }
import ../main { expect_output, hitch, loss_note, with_tool }

const not_compared = "Not compared (incomplete in every slow frame, or in every ordinary one):"

test "compare takes its options" with scenarios {
  lost_start = "2 0 t frame\n3 10 t frame\n4 30 t begin 1 draw\n5 35 t end 4\n6 40 t frame\n"
  with_tool(() => {
    expect run_command("compare --deadline 160 --top 1", input: hitch).stdout
      .ends_with("physics\nand 1 more (see --top)\n")
    expect run_command("compare --deadline 10", input: lost_start).stdout
      .contains("no whole frames")
    expect run_command("compare --deadline 10 --keep-unknown", input: lost_start).stdout
      .ends_with("[unknown];draw\n\n{not_compared}\n  [unknown]\n")
    for options in ["", "--deadline 0", "--deadline 1 --top 0"] {
      expect run_command("compare nested {options}").exit_code == 2
    }
  })
}

pub const open_loop = """
  1 0 main begin - loop
  2 0 main frame
  3 2 main begin 1 draw
  4 7 main end 3
  5 10 main frame
  6 12 main begin 1 draw
  7 17 main end 6
  8 110 main frame
  """

test "a main loop that's open at the trace's end is listed as not compared" with scenarios {
  stdout = """
    Compared 1 slow frame with 1 ordinary frame.

    No compared path grew in the slow frames.

    Not compared (incomplete in every slow frame, or in every ordinary one):
      loop

    """
  expect_output("compare --deadline 16", open_loop, stdout)
}

test "a path that never had a complete section is listed after the ranking" with scenarios {
  input = """
    1 0 main begin - game
    2 0 main frame
    3 0 main begin 1 draw
    4 10 main end 3
    5 10 main frame
    6 10 main begin 1 draw
    7 20 w begin - load level
    8 50 main end 6
    9 50 main frame
    """
  stdout = """
    Compared 1 slow frame with 1 ordinary frame.

    growth  slow  ordinary  path (mean own ticks per frame)
     +30.0  40.0      10.0  game;draw

    Not compared (incomplete in every slow frame, or in every ordinary one):
      load level

    """
  expect_output("compare --deadline 16", input, stdout)
}

test "a path that a loss cut in every ordinary frame is listed" with scenarios {
  input = """
    1 0 main frame
    2 0 w begin - stream
    3 10 main frame
    6 15 w end 2
    7 20 main frame
    8 20 w begin - stream
    9 60 w end 8
    10 60 main frame
    """
  stdout = """
    Compared 1 slow frame with 1 ordinary frame.
    Left out 1 frame with lost lines.

    No compared path grew in the slow frames.

    Not compared (incomplete in every slow frame, or in every ordinary one):
      stream

    """
  expect_output("compare --deadline 16", input, stdout, loss_note(2))
}

test "a section that's hidden in a cut job is listed along with it" with scenarios {
  input = """
    1 0 w begin - stream
    2 1 w begin 1 read
    3 2 w pause 1
    6 5 main frame
    7 15 main frame
    8 20 w resume 1
    9 50 w pause 1
    10 55 main frame
    """
  stdout = """
    Compared 1 slow frame with 1 ordinary frame.

    No compared path grew in the slow frames.

    Not compared (incomplete in every slow frame, or in every ordinary one):
      stream
      stream;read

    """
  expect_output("compare --deadline 16", input, stdout, loss_note(2))
}

test "--top cuts the ranking and the list, which is in order of path" with scenarios {
  input = """
    1 0 w1 begin - stream
    2 0 w2 begin - audio
    3 0 w2 begin 2 mix
    4 0 w3 begin - net
    5 0 main frame
    6 10 main frame
    7 10 main begin - a
    8 15 main end 7
    9 15 main begin - b
    10 35 main end 9
    11 35 main begin - c
    12 45 main end 11
    13 50 main frame
    """
  stdout = """
    Compared 1 slow frame with 1 ordinary frame.

    growth  slow  ordinary  path (mean own ticks per frame)
     +20.0  20.0       0.0  b
     +10.0  10.0       0.0  c
    and 1 more (see --top)

    Not compared (incomplete in every slow frame, or in every ordinary one):
      audio;mix
      net
    and 1 more (see --top)

    """
  expect_output("compare --deadline 16 --top 2", input, stdout)
}

test "a path that keeps a frame of each kind is ranked, and not listed" with scenarios {
  input = """
    1 0 main frame
    2 0 w begin - stream
    3 4 w end 2
    4 10 main frame
    5 10 w begin - stream
    6 40 w end 5
    7 40 main frame
    8 40 w begin - stream
    9 140 main frame
    """
  stdout = """
    Compared 2 slow frames with 1 ordinary frame.

    growth  slow  ordinary  path (mean own ticks per frame)
     +26.0  30.0       4.0  stream

    """
  expect_output("compare --deadline 16", input, stdout)
}

test "an incomplete job that's paused in every frame isn't listed" with scenarios {
  input = """
    1 0 w begin - save
    2 3 w pause 1
    3 5 main frame
    4 15 main frame
    5 55 main frame
    """
  stdout = """
    Compared 1 slow frame with 1 ordinary frame.

    No path grew in the slow frames.

    """
  expect_output("compare --deadline 16", input, stdout)
}

test "no path is listed unless both kinds of frame were compared" with scenarios {
  expect_output("compare --deadline 100", open_loop, """
    Compared 0 slow frames with 2 ordinary frames.

    None of the compared frames missed the deadline.

    """)
  expect_output("compare --deadline 9", open_loop, """
    Compared 2 slow frames with 0 ordinary frames.

    All of the compared frames missed the deadline, so there's nothing to contrast them with.

    """)
}

test "frames that ran an unknown caller are left out, and counted" with scenarios {
  input = """
    2 0 main frame
    3 0 main begin 1 draw
    4 8 main end 3
    5 10 main frame
    6 10 main begin 1 draw
    7 38 main end 6
    8 40 main frame
    """
  stdout = """
    Compared 0 slow frames with 0 ordinary frames.
    Left out 2 frames with unknown callers (see --keep-unknown).

    There are no whole frames to compare.

    """
  expect_output("compare --deadline 16", input, stdout, loss_note(1))
}

test "means are rounded before they are subtracted, and equal growths go by path" with scenarios {
  input = """
    1 0 main frame
    2 0 main begin - net
    3 1 main end 2
    4 10 main frame
    5 10 main begin - ai
    6 11 main end 5
    7 20 main frame
    8 30 main frame
    9 46 main frame
    10 46 main begin - net
    11 56 main end 10
    12 56 main begin - ai
    13 66 main end 12
    14 66 main frame
    """
  stdout = """
    Compared 1 slow frame with 4 ordinary frames.

    growth  slow  ordinary  path (mean own ticks per frame)
      +9.7  10.0       0.3  ai
      +9.7  10.0       0.3  net

    """
  expect_output("compare --deadline 16", input, stdout)
}
