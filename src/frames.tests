fn frames_at(starts: [Tick]) -> Frames {
  var frames = Frames()
  for at, start in starts { frames.start(at + 1, start) }
  frames
}

test "a span is split where frames start" {
  frames = frames_at([10, 20, 20, 30])
  expect frames.split(Span { from: 0, to: 10 }).is_empty()
  expect frames.split(Span { from: 20, to: 30 }) == [Share { frame: 2, ticks: 10 }]
  expect frames.split(Span { from: 5, to: 33 }).map(share => (share.frame, share.ticks))
    == [(3, 3), (2, 10), (0, 10)]
}

test "a frame is found by the number of its line, and by no other" {
  var frames = Frames()
  expect frames.find(1) is none
  for number in [2, 3, 7] { frames.start(number, 0) }
  expect frames.find(2) == 0 and frames.find(3) == 1 and frames.find(7) == 2
  expect frames.find(each(-1, 0, 1, 4, 8)) is none
}

test "a span is clipped to a frame, and the latest frame has no end" {
  frames = frames_at([10, 20, 20, 30])
  whole = Span { from: 5, to: 33 }
  expect frames.clip(0, whole) == Span { from: 10, to: 20 }
  expect frames.clip(1, whole) is none
  expect frames.clip(3, whole) == Span { from: 30, to: 33 }
  expect frames.clip(each(0, 1, 3), Span { from: 20, to: 30 }) is none
}

test "a loss belongs to the latest frame, if one has started" {
  var frames = Frames()
  frames.mark_loss(1)
  frames.start(2, 0)
  frames.start(3, 5)
  frames.mark_loss(4)
  frames.start(5, 9)
  expect frames.all.map(frame => frame.last_lost_here) == [0, 4, 0]
}
