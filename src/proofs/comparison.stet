// The means are defined frame by frame, but worked out in one pass over the cells that were stored.
// These lemmas say what each cell adds to such a pass, given the cells that are `done`.
part of comparison

proof fn sum_differs_on(cells: [Cell], one: Cell, f: fn(Cell) -> Int, g: fn(Cell) -> Int) {
  require every cell in cells { cell == one or f(cell) == g(cell) }
  require cells.count(cell => cell == one) <= 1
  claim cells.sum(f) - cells.sum(g) == if cells.has(one) { f(one) - g(one) } else { 0 }

  if cells.size > 0 { sum_differs_on(cells[..cells.size - 1], one, f, g) }
}

spec fn Samples.ticks_among(
  self,
  done: [Cell],
  path: PathId,
  verdicts: [Verdict],
  kind: Verdict,
) -> Int {
  opaque

  cells_of(path, verdicts.size)
    .sum(cell => if done.has(cell) and @counts(cell, verdicts, kind) { @ticks(cell) } else { 0 })
}

proof fn adds_ticks(
  samples: Samples,
  done: [Cell],
  next: Cell,
  verdicts: [Verdict],
  kind: Verdict,
) {
  require not done.has(next)
  claim every path: PathId {
    samples.ticks_among(done + [next], path, verdicts, kind)
      == samples.ticks_among(done, path, verdicts, kind)
        + if path == next.path and samples.counts(next, verdicts, kind) {
          samples.ticks(next)
        } else {
          0
        }
  } by {
    sum_differs_on(
      cells_of(path, verdicts.size),
      next,
      cell => if (done + [next]).has(cell) and samples.counts(cell, verdicts, kind) {
        samples.ticks(cell)
      } else {
        0
      },
      cell => if done.has(cell) and samples.counts(cell, verdicts, kind) {
        samples.ticks(cell)
      } else {
        0
      },
    )
  }
}

proof fn has_all_ticks(samples: Samples, done: [Cell], verdicts: [Verdict], kind: Verdict) {
  require every cell: Cell { done.has(cell) == samples.complete.has(cell) }
  claim every path: PathId {
    samples.ticks_among(done, path, verdicts, kind) == samples.tick_count(path, verdicts, kind)
  }
}

spec fn frames_besides(done: [Cell], path: PathId, verdicts: [Verdict], kind: Verdict) -> Int {
  opaque

  cells_of(path, verdicts.size)
    .sum(cell => Int(verdicts.get(cell.frame) == kind and not done.has(cell)))
}

proof fn starts_with_all_frames(verdicts: [Verdict], kind: Verdict) {
  require verdicts.size <= Int.max_value()
  claim every path: PathId {
    frames_besides([], path, verdicts, kind) == verdicts.count(verdict => verdict == kind)
  } by {
    has_a_cell_for_each_frame(path, verdicts.size, verdicts, kind)
  }
}

proof fn has_a_cell_for_each_frame(path: PathId, frames: Int, verdicts: [Verdict], kind: Verdict) {
  require 0 <= frames <= verdicts.size <= Int.max_value()
  claim cells_of(path, frames).sum(cell => Int(verdicts.get(cell.frame) == kind))
    == verdicts[..frames].count(verdict => verdict == kind)

  if frames > 0 { has_a_cell_for_each_frame(path, frames - 1, verdicts, kind) }
}

proof fn drops_a_frame(done: [Cell], next: Cell, verdicts: [Verdict], kind: Verdict) {
  require not done.has(next)
  claim every path: PathId {
    frames_besides(done + [next], path, verdicts, kind)
      == frames_besides(done, path, verdicts, kind)
        - Int(path == next.path and verdicts.get(next.frame) == kind)
  } by {
    sum_differs_on(
      cells_of(path, verdicts.size),
      next,
      cell => Int(verdicts.get(cell.frame) == kind and not (done + [next]).has(cell)),
      cell => Int(verdicts.get(cell.frame) == kind and not done.has(cell)),
    )
  }
}

proof fn has_dropped_all(samples: Samples, done: [Cell], verdicts: [Verdict], kind: Verdict) {
  require every cell: Cell { done.has(cell) == samples.incomplete.has(cell) }
  claim every path: PathId {
    frames_besides(done, path, verdicts, kind) == samples.frame_count(path, verdicts, kind)
  }
}

proof fn no_ticks_without_a_run(
  samples: Samples,
  path: PathId,
  verdicts: [Verdict],
  kind: Verdict,
) {
  claim samples.has_run(path) or samples.tick_count(path, verdicts, kind) == 0
}
