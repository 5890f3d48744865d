import ./sections { Span }

test "sections with one path share a line, unless only some are complete" {
  var paths = CallPaths(), folded = Folded()
  update = paths.extend(none, "update")
  physics = paths.extend(update, "physics")
  own: List<Span> = [Span { from: 0, to: 2 }, Span { from: 5, to: 6 }]
  folded.add(Section { number: 2, job: 1, path: physics, own })
  folded.add(Section { number: 4, job: 1, path: physics, own, is_complete: false })
  folded.add(Section { number: 6, job: 1, path: physics, own })
  folded.add(Section { number: 1, job: 1, path: update })
  expect folded.text(paths) == "update 0\nupdate;physics 6\nupdate;physics;[incomplete] 3\n"
}

test "a total may be larger than any tick" {
  var paths = CallPaths(), folded = Folded()
  path = paths.extend(none, "wait")
  for number in 1..=2 {
    folded.add(Section { number, job: number, path, own: [Span { from: 0, to: Int.max_value() }] })
  }

  expect folded.text(paths) == "wait 18446744073709551614\n"
}
