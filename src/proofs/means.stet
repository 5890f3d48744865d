// The means are defined frame by frame, but worked out in one pass over the cells that were stored.
// These lemmas say what each cell adds to such a pass, given the cells that are `done`.
part of means

proof fn sum_differs_on(cells: [Cell], one: Cell, f: fn(Cell) -> Int, g: fn(Cell) -> Int) {
  require every cell in cells { cell == one or f(cell) == g(cell) }
  require cells.count(cell => cell == one) <= 1
  claim cells.sum(f) - cells.sum(g) == if cells.has(one) { f(one) - g(one) } else { 0 }

  if cells.size > 0 { sum_differs_on(cells[..cells.size - 1], one, f, g) }
}

spec fn ticks_among(judged: Judged, done: [Cell], path: PathId, kind: Verdict) -> Int {
  opaque

  cells_of(path, judged.verdicts.size)
    .sum(cell => if done.has(cell) and counts(judged, cell, kind) {
      judged.samples.ticks(cell)
    } else {
      0
    })
}

proof fn adds_ticks(judged: Judged, done: [Cell], next: Cell, kind: Verdict) {
  require not done.has(next)
  claim every path: PathId {
    ticks_among(judged, done + [next], path, kind)
      == ticks_among(judged, done, path, kind)
        + if path == next.path and counts(judged, next, kind) {
          judged.samples.ticks(next)
        } else {
          0
        }
  } by {
    sum_differs_on(
      cells_of(path, judged.verdicts.size),
      next,
      cell => if (done + [next]).has(cell) and counts(judged, cell, kind) {
        judged.samples.ticks(cell)
      } else {
        0
      },
      cell => if done.has(cell) and counts(judged, cell, kind) {
        judged.samples.ticks(cell)
      } else {
        0
      },
    )
  }
}

proof fn has_all_ticks(judged: Judged, done: [Cell], kind: Verdict) {
  require every cell: Cell { done.has(cell) == judged.samples.complete.has(cell) }
  claim every path: PathId {
    ticks_among(judged, done, path, kind) == tick_count(judged, path, kind)
  }
}

// Counting a path's frames one by one is the same as taking its ranges from all of them.
proof fn leaves_out_ranges(
  judged: Judged,
  path: PathId,
  left_out: FrameSet,
  not_empty: [Bool],
  end: Int,
  kind: Verdict,
) {
  require 0 <= end <= judged.verdicts.size <= Int.max_value()
    and not_empty.size == judged.verdicts.size
  require every frame in 0..end {
    left_out.holds(frame) == judged.samples.incomplete.holds(path, frame)
      and not_empty[frame] == (judged.verdicts[frame] == kind and not judged.frames.is_empty(frame))
  }

  claim cells_of(path, end).count(cell => counts(judged, cell, kind))
    == judged.verdicts[..end].count(verdict => verdict == kind)
      - left_out.count_before(not_empty, end)

  if end > 0 {
    leaves_out_ranges(judged, path, left_out, not_empty, end - 1, kind)
  }
}

// Every frame counts for a path that no incomplete section stands for.
proof fn leaves_out_none(judged: Judged, path: PathId, end: Int, kind: Verdict) {
  require 0 <= end <= judged.verdicts.size <= Int.max_value()
  claim (any frame in 0..end { judged.samples.incomplete.holds(path, frame) })
    or cells_of(path, end).count(cell => counts(judged, cell, kind))
      == judged.verdicts[..end].count(verdict => verdict == kind)

  if end > 0 { leaves_out_none(judged, path, end - 1, kind) }
}

pub proof fn no_ticks_without_a_run(judged: Judged, path: PathId, kind: Verdict) {
  claim judged.samples.has_run(path) or tick_count(judged, path, kind) == 0
}

pub proof fn no_mean_is_negative(judged: Judged, path: PathId, kind: Verdict) {
  claim mean_of(judged, path, kind) >= 0
}
