// Runs `hitches` on traces that were written by hand.
import server/scenarios { run_command }
import ../main { expect_output, hitch, loss_note, with_tool }
import ./compare { open_loop }

test "hitches takes its options" with scenarios {
  lost_start = "2 0 t frame\n3 10 t frame\n4 30 t begin 1 draw\n5 35 t end 4\n6 40 t frame\n"
  most = Int.max_value()
  with_tool(() => {
    expect run_command("hitches --deadline 160 --top {most} --paths {most}", input: hitch)
      == run_command("hitches --deadline 160 --top 1 --paths 2", input: hitch)
    expect run_command("hitches --deadline 10", input: lost_start).stdout
      .contains("no whole frames")
    expect run_command("hitches --deadline 10 --keep-unknown", input: lost_start).stdout
      .contains("[unknown];draw\n")
    for options in ["", "--deadline 0", "--deadline 1 --top 0", "--deadline 1 --paths 0"] {
      expect run_command("hitches nested {options}").exit_code == 2
    }
  })
}

test "hitches fails as compare does" with scenarios {
  (options, exit_code) = each(("--deadline 1", 1), ("--deadline 1 x", 2))
  with_tool(() => {
    failure = run_command("hitches {options}", input: "nonsense")
    expect failure.exit_code == exit_code
    expect failure == run_command("compare {options}", input: "nonsense")
  })
}

test "without both kinds of frame, hitches writes what compare does" with scenarios {
  input = each(open_loop, "")
  options = each("--deadline 9", "--deadline 100")
  with_tool(() => {
    expect run_command("hitches {options}", input: input)
      == run_command("compare {options}", input: input)
  })
}

test "a frequent cause comes before one long load" with scenarios {
  input = """
    1 0 main frame
    2 0 main begin - tick
    3 10 main end 2
    4 10 main frame
    5 10 main begin - tick
    6 20 main begin 5 gc
    7 32 main end 6
    8 32 main end 5
    9 32 main frame
    10 32 main begin - tick
    11 43 main end 10
    12 43 main frame
    13 43 main begin - tick
    14 55 main begin 13 load level
    15 1255 main end 14
    16 1255 main end 13
    17 1255 main frame
    18 1255 main begin - tick
    19 1265 main begin 18 gc
    20 1280 main end 19
    21 1280 main end 18
    22 1280 main frame
    """
  stdout = """
    Compared 3 slow frames with 2 ordinary frames.

    frames  over  worst  cause
         2    15     17  tick;gc
         1  1196     12  tick;load level

    Frame 12 at tick 43 took 1212 ticks, 1196 over.
     growth  ticks  ordinary  path
    +1200.0   1200       0.0  tick;load level
       +1.5     12      10.5  tick

    Frame 17 at tick 1255 took 25 ticks, 9 over.
    growth  ticks  ordinary  path
     +15.0     15       0.0  tick;gc

    Frame 4 at tick 10 took 22 ticks, 6 over.
    growth  ticks  ordinary  path
     +12.0     12       0.0  tick;gc

    """
  expect_output("hitches --deadline 16", input, stdout)
}

test "a cause has to grow by at least half of the overrun" with scenarios {
  input = """
    1 0 main frame
    2 0 main begin - draw
    3 4 main end 2
    4 10 main frame
    5 10 main begin - draw
    6 19 main end 5
    7 36 main frame
    8 36 main begin - draw
    9 45 main end 8
    10 63 main frame
    11 63 main begin - draw
    12 67 main end 11
    13 83 main frame
    """
  stdout = """
    Compared 3 slow frames with 1 ordinary frame.

    frames  over  worst  cause
         1    10      4  draw
    No single cause in 2 slow frames.

    Frame 7 at tick 36 took 27 ticks, 11 over.
    growth  ticks  ordinary  path
      +5.0      9       4.0  draw

    Frame 4 at tick 10 took 26 ticks, 10 over.
    growth  ticks  ordinary  path
      +5.0      9       4.0  draw

    Frame 10 at tick 63 took 20 ticks, 4 over.
    No compared path grew.

    """
  expect_output("hitches --deadline 16", input, stdout)
}

test "a growth may be larger than any tick" with scenarios {
  most = Int.max_value()
  input = """
    1 0 t frame
    2 0 t frame
    3 0 t begin - wait
    4 0 u begin - wait
    5 {most} t end 3
    6 {most} u end 4
    7 {most} t frame
    """
  stdout = """
    Compared 1 slow frame with 1 ordinary frame.

    frames                 over  worst  cause
         1  9223372036854775806      2  wait

    Frame 2 at tick 0 took 9223372036854775807 ticks, 9223372036854775806 over.
                     growth                 ticks  ordinary  path
    +18446744073709551614.0  18446744073709551614       0.0  wait

    """
  expect_output("hitches --deadline 1", input, stdout)
}

test "--top and --paths cut the frames and their paths, but not the causes" with scenarios {
  input = """
    1 0 main frame
    2 10 main frame
    3 10 main begin - b
    4 20 main end 3
    5 20 main begin - a
    6 30 main end 5
    7 30 main frame
    8 30 main begin - c
    9 50 main end 8
    10 50 main frame
    11 50 main begin - a
    12 70 main end 11
    13 70 main frame
    14 70 main begin - d
    15 88 main end 14
    16 88 main frame
    17 88 main begin - e
    18 108 main end 17
    19 108 main frame
    """
  stdout = """
    Compared 5 slow frames with 1 ordinary frame.

    frames  over  worst  cause
         2     8      2  a
         1     4      7  c
         1     4     16  e
         1     2     13  d

    Frame 2 at tick 10 took 20 ticks, 4 over.
    growth  ticks  ordinary  path
     +10.0     10       0.0  a
    and 1 more (see --paths)

    Frame 7 at tick 30 took 20 ticks, 4 over.
    growth  ticks  ordinary  path
     +20.0     20       0.0  c

    and 3 more (see --top)

    """
  expect_output("hitches --deadline 16 --top 2 --paths 1", input, stdout)
}

test "a path with no ordinary mean isn't compared in a slow frame" with scenarios {
  input = """
    1 0 main begin - loop
    2 0 w begin - audio
    3 0 main frame
    4 2 main begin 1 draw
    5 7 main end 4
    6 10 main frame
    7 12 main begin 1 draw
    8 18 main end 7
    9 110 main frame
    """
  stdout = """
    Compared 1 slow frame with 1 ordinary frame.

    No single cause in 1 slow frame.

    Frame 6 at tick 10 took 100 ticks, 84 over.
    growth  ticks  ordinary  path
      +1.0      6       5.0  loop;draw
    Not compared:
      audio
    and 1 more (see --paths)

    """
  expect_output("hitches --deadline 16 --paths 1", input, stdout)
}

test "a cut section is no cause, though its path is one in another frame" with scenarios {
  input = """
    1 0 main frame
    2 0 w begin - stream
    3 4 w end 2
    4 10 main frame
    5 10 w begin - stream
    6 40 w end 5
    7 40 main frame
    8 40 w begin - stream
    9 90 main frame
    12 95 w end 8
    13 190 main frame
    """
  stdout = """
    Compared 2 slow frames with 1 ordinary frame.
    Left out 1 frame with lost lines.

    frames  over  worst  cause
         1    14      4  stream
    No single cause in 1 slow frame.

    Frame 7 at tick 40 took 50 ticks, 34 over.
    No compared path grew.
    Not compared:
      stream

    Frame 4 at tick 10 took 30 ticks, 14 over.
    growth  ticks  ordinary  path
     +26.0     30       4.0  stream

    """
  expect_output("hitches --deadline 16", input, stdout, loss_note(2))
}

test "with --keep-unknown, a path under an unknown caller may be the cause" with scenarios {
  input = """
    2 0 main frame
    3 0 main begin 1 draw
    4 8 main end 3
    5 10 main frame
    6 10 main begin 1 draw
    7 38 main end 6
    8 40 main frame
    """
  stdout = """
    Compared 1 slow frame with 1 ordinary frame.

    frames  over  worst  cause
         1    14      5  [unknown];draw

    Frame 5 at tick 10 took 30 ticks, 14 over.
    growth  ticks  ordinary  path
     +20.0     28       8.0  [unknown];draw
    Not compared:
      [unknown]

    """
  expect_output("hitches --deadline 16 --keep-unknown", input, stdout, loss_note(1))
}
