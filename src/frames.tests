fn frames_at(starts: [Tick]) -> Frames {
  var frames = Frames()
  for at, start in starts { frames.start(at + 1, start) }
  frames
}

test "a span is split where frames start" {
  frames = frames_at([10, 20, 20, 30])
  expect frames.split(Span { from: 0, to: 10 }).is_empty()
  expect frames.split(Span { from: 20, to: 30 }) == [Share { frame: 2, ticks: 10 }]
  expect frames.split(Span { from: 5, to: 33 }).map(share => (share.frame, share.ticks))
    == [(3, 3), (2, 10), (0, 10)]
}

test "a loss belongs to the latest frame, if one has started" {
  var frames = Frames()
  frames.mark_loss()
  frames.start(2, 0)
  frames.start(3, 5)
  frames.mark_loss()
  frames.start(5, 9)
  expect frames.all.map(frame => frame.has_loss) == [false, true, false]
}
