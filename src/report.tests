// What `compare --top` writes for these lists.
fn text(verdicts: [Verdict], ranking: List<Growth>, not_compared: List<Text>, top: Int) -> Text {
  comparison = Comparison {
    ranking: Excerpt.of(ranking, top),
    not_compared: Excerpt.of(not_compared, top),
  }

  comparison_text(comparison, verdicts, none)
}

test "the table shows the top rows, and says what was left out" {
  verdicts: List<Verdict> = [:slow, :ordinary, :has_loss, :ordinary, :has_unknown, :unfinished]
  ranking: List<Growth> = [
    Growth { path: "update;physics", slow: :mean(123_456), ordinary: 5 },
    Growth { path: "draw", slow: :mean(30), ordinary: 0 },
    Growth { path: "audio", slow: :mean(2), ordinary: 1 },
  ]

  expect text(verdicts, ranking, [], 2) == """
    Compared 1 slow frame with 2 ordinary frames.
    Left out 1 frame with lost lines.
    Left out 1 frame with unknown callers (see --keep-unknown).

      growth     slow  ordinary  path (mean own ticks per frame)
    +12345.1  12345.6       0.5  update;physics
        +3.0      3.0       0.0  draw
    and 1 more (see --top)

    """
  expect text(verdicts, ranking, [], each(3, 4)).ends_with("  audio\n")
}

fn conclusion(verdicts: [Verdict]) -> Text {
  text(verdicts, [], [], 1).lines().last() else panic("a report has lines")
}

test "a report with no rows says why" {
  expect conclusion([:has_loss, :unfinished]) == "There are no whole frames to compare."
  expect conclusion([:ordinary]) == "None of the compared frames missed the deadline."
  expect conclusion([:slow]).starts_with("All of the compared frames missed the deadline")
  expect conclusion([:slow, :ordinary]) == "No path grew in the slow frames."
}

test "the paths that weren't compared come last, and --top cuts them apart from the ranking" {
  ranking: List<Growth> = [Growth { path: "draw", slow: :mean(30), ordinary: 0 }]
  not_compared: List<Text> = ["audio;mix", "load level", "net"]
  expect text([:slow, :ordinary], ranking, not_compared, 2) == """
    Compared 1 slow frame with 1 ordinary frame.

    growth  slow  ordinary  path (mean own ticks per frame)
      +3.0   3.0       0.0  draw

    Not compared (incomplete in every slow frame, or in every ordinary one):
      audio;mix
      load level
    and 1 more (see --top)

    """
  expect text([:slow, :ordinary], ranking, not_compared, each(3, 4))
    .ends_with("  load level\n  net\n")
}

test "a path that wasn't compared is spelled as the ranking would spell it" {
  path = "a\u{9b}b\u{202e}c\u{200e} d"
  lines =
    text([:slow, :ordinary], [Growth { path, slow: :mean(30), ordinary: 0 }], [path], 1).lines()
  expect lines[6] == "  a\u{fffd}b\u{fffd}c d" and lines[3].ends_with(lines[6])
}

test "hitches spells paths as compare does, and has commas only in counts of frames in sentences" {
  path = "a\u{9b}b\u{202e}c\u{200e} d"
  frame = hitches.SlowFrame { index: 0, number: 1000, start: 2000, length: 4000, overrun: 3000 }
  hitch = Hitch {
    frame,
    grown: Excerpt {
      shown: [Growth { path, slow: :in_frame(3500), ordinary: 10_005 }],
      total: 1001,
    },
    not_compared: Excerpt { shown: [path], total: 1002 },
  }

  verdicts = List.filled(2300, Verdict.slow) + [Verdict.ordinary]
  explanation = Explanation {
    causes: [Cause { path, frames: 1100, overrun: 5000, worst: frame }],
    without_cause: 1200,
    longest: Excerpt { shown: [hitch], total: 2300 },
  }

  expect hitches_text(explanation, verdicts, Overdue { number: 9000, overrun: 8000 }) == """
    Compared 2,300 slow frames with 1 ordinary frame.
    Left out frame 9000, which was already 8000 over when the trace ended.

    frames  over  worst  cause
      1100  5000   1000  a\u{fffd}b\u{fffd}c d
    No single cause in 1,200 slow frames.

    Frame 1000 at tick 2000 took 4000 ticks, 3000 over.
     growth  ticks  ordinary  path
    +2499.5   3500    1000.5  a\u{fffd}b\u{fffd}c d
    and 1000 more (see --paths)
    Not compared:
      a\u{fffd}b\u{fffd}c d
    and 1001 more (see --paths)

    and 2299 more (see --top)

    """
}
