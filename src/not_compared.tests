import ./frame_sets { Ranges }

test "each shown frame lists the paths whose sets hold it" (
  ends: List<List<(u8, u8)>>,
  frames: List<u8>,
) {
  sets = ends.map(pairs => {
    var found = Ranges()
    for (first, size) in pairs {
      found.add(Range { first: first % 16, end: first % 16 + size % 4 })
    }

    FrameSet.of(found)
  })

  limit = each(1, 2, sets.size)
  shown = Chosen(List.filled_by(20, frame => frames.any(number => number % 20 == frame)))
  var lists = FrameLists(shown, limit)
  for at, set in sets { lists.add("path {at}", set) }

  indexes = List.filled_by(20, frame => frame).filter(frame => shown.flags[frame])
  expect lists.by_frame() == Map.of(indexes, frame => {
    paths =
      List.filled_by(sets.size, at => at).filter(at => sets[at].has(frame)).map(at => "path {at}")
    (frame, Excerpt { shown: copy paths.first_items(limit), total: paths.size })
  })
}
