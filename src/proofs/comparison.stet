// The means are defined frame by frame, but worked out in one pass over the cells that were stored.
// These lemmas say what each cell adds to such a pass, given the cells that are `done`.
part of comparison

proof fn sum_differs_on(cells: [Cell], one: Cell, f: fn(Cell) -> Int, g: fn(Cell) -> Int) {
  require every cell in cells { cell == one or f(cell) == g(cell) }
  require cells.count(cell => cell == one) <= 1
  claim cells.sum(f) - cells.sum(g) == if cells.has(one) { f(one) - g(one) } else { 0 }

  if cells.size > 0 { sum_differs_on(cells[..cells.size - 1], one, f, g) }
}

spec fn Samples.ticks_among(
  self,
  done: [Cell],
  path: PathId,
  frames: Frames,
  verdicts: [Verdict],
  kind: Verdict,
) -> Int {
  opaque

  cells_of(path, verdicts.size)
    .sum(cell => if done.has(cell) and @counts(cell, frames, verdicts, kind) {
      @ticks(cell)
    } else {
      0
    })
}

proof fn adds_ticks(
  samples: Samples,
  done: [Cell],
  next: Cell,
  frames: Frames,
  verdicts: [Verdict],
  kind: Verdict,
) {
  require not done.has(next)
  claim every path: PathId {
    samples.ticks_among(done + [next], path, frames, verdicts, kind)
      == samples.ticks_among(done, path, frames, verdicts, kind)
        + if path == next.path and samples.counts(next, frames, verdicts, kind) {
          samples.ticks(next)
        } else {
          0
        }
  } by {
    sum_differs_on(
      cells_of(path, verdicts.size),
      next,
      cell => if (done + [next]).has(cell) and samples.counts(cell, frames, verdicts, kind) {
        samples.ticks(cell)
      } else {
        0
      },
      cell => if done.has(cell) and samples.counts(cell, frames, verdicts, kind) {
        samples.ticks(cell)
      } else {
        0
      },
    )
  }
}

proof fn has_all_ticks(
  samples: Samples,
  done: [Cell],
  frames: Frames,
  verdicts: [Verdict],
  kind: Verdict,
) {
  require every cell: Cell { done.has(cell) == samples.complete.has(cell) }
  claim every path: PathId {
    samples.ticks_among(done, path, frames, verdicts, kind)
      == samples.tick_count(path, frames, verdicts, kind)
  }
}

// Counting a path's frames one by one is the same as taking its ranges from all of them.
proof fn leaves_out_ranges(
  samples: Samples,
  path: PathId,
  left_out: FrameSet,
  not_empty: [Bool],
  end: Int,
  frames: Frames,
  verdicts: [Verdict],
  kind: Verdict,
) {
  require 0 <= end <= verdicts.size <= Int.max_value() and not_empty.size == verdicts.size
  require every frame in 0..end {
    left_out.holds(frame) == samples.incomplete.holds(path, frame)
      and not_empty[frame] == (verdicts[frame] == kind and not frames.is_empty(frame))
  }

  claim cells_of(path, end).count(cell => samples.counts(cell, frames, verdicts, kind))
    == verdicts[..end].count(verdict => verdict == kind) - left_out.count_before(not_empty, end)

  if end > 0 {
    leaves_out_ranges(samples, path, left_out, not_empty, end - 1, frames, verdicts, kind)
  }
}

// Every frame counts for a path that no incomplete section stands for.
proof fn leaves_out_none(
  samples: Samples,
  path: PathId,
  end: Int,
  frames: Frames,
  verdicts: [Verdict],
  kind: Verdict,
) {
  require 0 <= end <= verdicts.size <= Int.max_value()
  claim (any frame in 0..end { samples.incomplete.holds(path, frame) })
    or cells_of(path, end).count(cell => samples.counts(cell, frames, verdicts, kind))
      == verdicts[..end].count(verdict => verdict == kind)

  if end > 0 {
    leaves_out_none(samples, path, end - 1, frames, verdicts, kind)
  }
}

proof fn no_ticks_without_a_run(
  samples: Samples,
  path: PathId,
  frames: Frames,
  verdicts: [Verdict],
  kind: Verdict,
) {
  claim samples.has_run(path) or samples.tick_count(path, frames, verdicts, kind) == 0
}

proof fn no_mean_is_negative(
  samples: Samples,
  path: PathId,
  frames: Frames,
  verdicts: [Verdict],
  kind: Verdict,
) {
  claim samples.mean(path, frames, verdicts, kind) >= 0
}

proof fn growth_from_baseline(
  samples: Samples,
  cell: Cell,
  frames: Frames,
  verdicts: [Verdict],
  baselines: Map<PathId, Baseline>,
) {
  require samples.has_baselines(baselines, frames, verdicts) and samples.complete.has(cell)
  require verdicts.get(cell.frame) != :slow or not frames.is_empty(cell.frame)
  claim samples.growth(cell, frames, verdicts)
    == if verdicts.get(cell.frame) == :slow
        and baselines.get(cell.path) is some(baseline)
        and not baseline.left_out_where_run.holds(cell.frame) {
          samples.ticks(cell) * 10 - baseline.mean
        } else {
          0
        }
}
