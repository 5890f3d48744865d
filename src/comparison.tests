import ./trace { Reader }

fn compare(lines: Str, rules: Rules = Rules { deadline: 10 }) -> Comparison {
  var reader = Reader(), samples = Samples()
  for line in lines.lines() {
    reader.add_line(line, (section, frames) => samples.add(section, frames))
  }

  replay = reader.finish((section, frames) => samples.add(section, frames))
  samples.compare(replay.frames, replay.paths, rules)
}

test "a frame is slow only if it's longer than the deadline" {
  expect compare("1 0 t frame\n2 10 t frame\n3 21 t frame").verdicts
    == [:ordinary, :slow, :unfinished]
}

test "a section counts in each frame that it ran in, and as 0 in the others" {
  lines = """
    1 0 t frame
    2 10 t frame
    3 17 t begin - load
    4 20 t frame
    5 32 t end 3
    6 40 t frame
    """
  expect compare(lines).ranking == [Row { path: "load", slow: 120, ordinary: 15 }]
}

test "only paths that grew are ranked, by growth and then by name" {
  rows = [("b", 5, 3), ("same", 9, 9), ("a", 2, 0), ("less", 1, 9), ("most", 4, 1)].map(
    ((path, slow, ordinary)) => Row { path, slow, ordinary }
  )
  expect rank(rows).map(row => row.path) == ["most", "a", "b"]
}

test "a frame in which a path ran incomplete doesn't count toward that path's mean" {
  lines = """
    1 0 t frame
    2 0 t begin - load
    3 2 t end 2
    4 10 t frame
    5 10 t begin - load
    6 16 t end 5
    7 30 t frame
    8 30 t begin - load
    9 31 t end 8
    10 31 t begin - load
    11 90 t frame
    13 200 t end 10
    14 200 t frame
    """
  expect compare(lines) == Comparison {
    verdicts: [:ordinary, :slow, :slow, :has_loss, :unfinished],
    ranking: [Row { path: "load", slow: 60, ordinary: 20 }],
  }
}

test "a frame in which an unknown path ran is compared only on request" {
  lines = """
    2 0 t frame
    3 10 t frame
    4 10 t begin 1 draw
    5 25 t end 4
    6 30 t frame
    """
  expect compare(lines)
    == Comparison { verdicts: [:has_unknown, :has_unknown, :unfinished], ranking: [] }
  expect compare(lines, Rules { deadline: 10, keep_unknown: true }).ranking
    == [Row { path: "[unknown];draw", slow: 150, ordinary: 0 }]
}

test "a mean is rounded to the nearest tenth" {
  expect [mean_in_tenths(1, 3), mean_in_tenths(2, 3), mean_in_tenths(1, 4)] == [3, 7, 3]
}
