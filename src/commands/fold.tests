// Runs `fold` on whole traces that were written by hand.
import server/scenarios
import ../main { expect_output, loss_note }

test "a job that resumes on top of a section keeps its own path, and stops that one"
    with scenarios {
  input = """
    1 0 w1 begin - stream
    2 2 w1 begin 1 read
    3 5 w1 pause 1
    4 6 main begin - update
    5 7 main begin 4 update
    6 7 main end 5
    7 20 main resume 1
    8 24 main end 2
    9 25 main end 1
    10 30 main end 4
    """
  stdout = """
    stream 3
    stream;read 7
    update 19
    update;update 0

    """
  expect_output("fold", input, stdout)
}

test "lost lines are reported, and aren't an error" with scenarios {
  cut_update = "1 0 main begin - update\n4 10 main end 1\n"
  expect_output("fold", cut_update, "update;[incomplete] 0\n", loss_note(2))
  expect_output("fold", "2 0 main frame\n5 1 main frame\n10 2 main frame\n", "", loss_note(7))
}

test "a loss cuts the open sections, and a lost caller is unknown" with scenarios {
  input = """
    1 0 main begin - update
    2 3 main begin 1 physics
    5 20 main begin 4 draw
    6 26 main end 5
    7 28 main end 4
    8 31 main begin 1 audio
    9 35 main end 8
    10 40 main end 1
    """
  stdout = """
    [unknown];[incomplete] 2
    [unknown];draw 6
    update;[incomplete] 11
    update;audio 4
    update;physics;[incomplete] 0

    """
  expect_output("fold", input, stdout, loss_note(2))
}
