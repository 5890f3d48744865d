import ./verdicts { Rules, judge_trace }

test "a section counts in each frame that it ran in, and as 0 in the others" {
  lines = """
    1 0 t frame
    2 10 t frame
    3 17 t begin - load
    4 20 t frame
    5 32 t end 3
    6 40 t frame
    """
  expect whole_ranking(judge_trace(lines))
    == [Growth { path: "load", slow: :mean(120), ordinary: 15 }]
}

test "only paths that grew are ranked, by growth and then by name" {
  rows = [("b", 5, 3), ("same", 9, 9), ("a", 2, 0), ("less", 1, 9), ("most", 4, 1)].map(
    ((path, slow, ordinary)) => Growth { path, slow: :mean(slow), ordinary }
  )
  expect ranked(rows).map(row => row.path) == ["most", "a", "b"]
}

test "a frame in which a path ran incomplete doesn't count toward that path's mean" {
  lines = """
    1 0 t frame
    2 0 t begin - load
    3 2 t end 2
    4 10 t frame
    5 10 t begin - load
    6 16 t end 5
    7 30 t frame
    8 30 t begin - load
    9 31 t end 8
    10 31 t begin - load
    11 90 t frame
    13 200 t end 10
    14 200 t frame
    """
  judged = judge_trace(lines)
  expect judged.verdicts == [:ordinary, :slow, :slow, :has_loss, :unfinished]
  expect whole_ranking(judged) == [Growth { path: "load", slow: :mean(60), ordinary: 20 }]
  expect all_not_compared(judged).is_empty()
}

// `read` takes 8 ticks in a slow frame and in an ordinary one. Then a third run of it begins.
const steady_read = """
  1 0 t frame
  2 0 t begin - job
  3 0 t begin 2 read
  4 8 t end 3
  5 8 t end 2
  6 20 t frame
  7 20 t begin - job
  8 20 t begin 7 read
  9 28 t end 8
  10 28 t end 7
  11 30 t frame
  12 30 t begin - job
  13 30 t begin 12 read

  """

test "a cut section doesn't count as 0 where its job got its ticks" {
  rest = """
    14 31 t pause 12
    16 40 t frame
    17 40 t resume 12
    18 48 t pause 12
    19 50 t frame

    """
  ending = each("", "20 50 t resume 12\n21 51 t end 13\n22 51 t end 12", "23 51 t end 12")
  judged = judge_trace(steady_read + rest + ending)
  expect judged.verdicts == [:slow, :ordinary, :has_loss, :ordinary, :unfinished]
  expect compare(judged, 20) == Comparison {}
}

test "a cut section doesn't count as 0 where nothing got its ticks" {
  rest = """
    15 40 t frame
    16 48 t begin - other
    17 50 t end 16
    18 50 t frame
    19 50 t {each("end 13", "pause 12")}
    """
  judged = judge_trace(steady_read + rest)
  expect judged.verdicts == [:slow, :ordinary, :has_loss, :ordinary, :unfinished]
  expect compare(judged, 20) == Comparison {}
}

test "a cut section leaves its path's mean alone while it's paused, or if it never shows again" {
  rest = "15 40 t frame\n16 50 t frame\n" + each("", "17 50 t resume 12\n18 51 t end 13")
  expect whole_ranking(judge_trace(steady_read + rest))
    == [Growth { path: "job;read", slow: :mean(80), ordinary: 40 }]
}

test "a cut section doesn't count as 0 between two losses that it could have ended in" {
  rest = "15 40 t frame\n16 50 t frame\n" + each(
    "18 55 t end 12",
    "18 55 t begin 12 write",
    "18 55 t resume 12\n19 56 t end 12",
    "18 55 t pause 12\n19 56 t resume 12\n20 57 t end 12",
  )
  judged = judge_trace(steady_read + rest)
  expect judged.verdicts == [:slow, :ordinary, :has_loss, :ordinary, :unfinished]
  expect compare(judged, 20) == Comparison {}
}

test "a frame is left out if a job that ran in it turns out to hold an unknown section" {
  rest = """
    16 40 t frame
    17 40 t resume 12
    18 48 t pause 12
    19 50 t frame
    20 60 t frame
    21 60 t resume 12
    22 61 t end 14
    """
  expect judge_trace(steady_read + rest).verdicts[3..] == [:has_unknown, :ordinary, :unfinished]
}

test "each unknown section in a job leaves out the frames since the one before it ended" {
  rest = """
    16 40 t frame
    17 40 t resume 12
    18 45 t end 15
    19 45 t pause 12
    20 50 t frame
    21 50 t resume 12
    22 55 t pause 12
    23 60 t frame
    24 70 t frame
    25 70 t resume 12
    26 70 t end 14
    27 75 t end 12
    28 80 t frame
    """
  expect judge_trace(steady_read + rest).verdicts[3..]
    == [:has_unknown, :has_unknown, :ordinary, :ordinary, :unfinished]
}

test "an unknown section can't have run before the loss that it began in" {
  rest = "15 40 t frame\n16 50 t frame\n20 60 t frame\n21 60 t resume 12\n22 61 t end 18"
  expect judge_trace(steady_read + rest).verdicts[3..] == [:ordinary, :has_loss, :unfinished]
}

test "a frame in which an unknown path ran is compared only on request" {
  lines = """
    2 0 t frame
    3 10 t frame
    4 10 t begin 1 draw
    5 25 t end 4
    6 30 t frame
    """
  judged = judge_trace(lines)
  expect judged.verdicts == [:has_unknown, :has_unknown, :unfinished]
  expect compare(judged, 20) == Comparison {}
  expect whole_ranking(judge_trace(lines, Rules { deadline: 10, keep_unknown: true }))
    == [Growth { path: "[unknown];draw", slow: :mean(150), ordinary: 0 }]
}
