// Each path's mean own ticks in the slow frames, or in the ordinary ones.
part proofs/means

import ./call_paths { PathId }
import ./frame_sets { Chosen, FrameSet, Range, Ranges }
import ./growths { Tenths }
import ./samples { Cell, Samples }
import ./verdicts { Judged, Verdict }

// A frame in which a path didn't run counts as 0. One in which it may have run incomplete doesn't
// count.
pub spec fn counts(judged: Judged, cell: Cell, kind: Verdict) -> Bool {
  judged.verdicts.get(cell.frame) == kind and not judged.samples.is_left_out(cell, judged.frames)
}

spec fn cells_of(path: PathId, frames: Int) -> [Cell] {
  claim every cell in result { cell.path == path }
  claim every cell: Cell {
    result.count(each => each == cell) == Int(cell.path == path and 0 <= cell.frame < frames)
  }

  if frames <= 0 { return [] }
  cells_of(path, frames - 1)
    + if frames - 1 <= Int.max_value() { [Cell { frame: frames - 1, path }] } else { [] }
}

pub spec fn frame_count(judged: Judged, path: PathId, kind: Verdict) -> Int {
  cells_of(path, judged.verdicts.size).count(cell => counts(judged, cell, kind))
}

pub spec fn tick_count(judged: Judged, path: PathId, kind: Verdict) -> Int {
  cells_of(path, judged.verdicts.size)
    .sum(cell => if counts(judged, cell, kind) { judged.samples.ticks(cell) } else { 0 })
}

pub spec fn mean_of(judged: Judged, path: PathId, kind: Verdict) -> Int {
  nearest_tenth(tick_count(judged, path, kind), frame_count(judged, path, kind))
}

spec fn nearest_tenth(ticks: Int, frames: Int) -> Int {
  claim if frames > 0 and ticks >= 0 { -frames < 2 * (result * frames - ticks * 10) <= frames }
  claim if ticks == 0 { result == 0 }

  if frames > 0 { (ticks * 20 + frames) / (frames * 2) } else { 0 }
}

// A path that has no frames left has no mean.
pub fn means_by_path(judged: Judged, kind: Verdict) -> Map<PathId, Tenths> {
  claim every path: PathId {
    result.has(path) == (judged.samples.has_run(path) and frame_count(judged, path, kind) > 0)
  }

  claim every path, mean in result { mean == mean_of(judged, path, kind) }

  var means = Map<PathId, Tenths>()
  for path, total in totals_by_path(judged, kind) {
    if total.frames > 0 { means[path] = mean_in_tenths(total.ticks, total.frames) }
  }

  means
}

// Rounds a half up.
pub fn mean_in_tenths(ticks: i128, frames: Int) -> Tenths {
  require frames > 0
  claim result == nearest_tenth(ticks, frames)

  (ticks * 20 + frames) / (i128(frames) * 2)
}

// The slow frames, or the ordinary ones.
pub data FramesOfKind { size: Int, not_empty: Chosen }

pub fn FramesOfKind.new(judged: Judged, kind: Verdict) -> FramesOfKind {
  verdicts = judged.verdicts
  not_empty = List.filled_by(
    verdicts.size,
    frame => verdicts[frame] == kind and not judged.frames.is_empty(frame),
  )
  FramesOfKind { size: verdicts.count(verdict => verdict == kind), not_empty: Chosen(not_empty) }
}

// An empty frame is never left out.
pub fn FramesOfKind.count_without(self, left_out: FrameSet) -> Int {
  @size - left_out.count(@not_empty)
}

// A path's ticks in the frames of one kind that count for it, and the number of those frames.
pub data Total {
  ticks: i128 = 0,
  frames: Int,

  // Which frames don't count, among those in which the path ran complete. To stay small, it may
  // lack the others.
  left_out_where_run: FrameSet,
}

// The set is right about each frame in which the path ran complete.
pub spec fn answers_where_run(samples: Samples, left_out: FrameSet, path: PathId) -> Bool {
  every frame: Int {
    cell = Cell { frame, path }
    not samples.complete.has(cell)
      or left_out.holds(frame) == samples.incomplete.holds(cell.path, cell.frame)
  }
}

pub fn totals_by_path(judged: Judged, kind: Verdict) -> Map<PathId, Total> {
  claim every path: PathId { result.has(path) == judged.samples.has_run(path) }
  claim every path, total in result { total.ticks == tick_count(judged, path, kind) }
  claim every path, total in result { total.frames == frame_count(judged, path, kind) }
  claim every path, total in result {
    answers_where_run(judged.samples, total.left_out_where_run, path)
  }

  of_kind = FramesOfKind(judged, kind)
  frames_run = frames_run_by_path(judged.samples)
  var totals = Map<PathId, Total>()
  spec var added: [Cell] = []
  for cell, ticks in judged.samples.complete {
    invariant every each: Cell {
      added.has(each) == (judged.samples.complete.has(each) and not _rest.has(each))
    }

    invariant every path: PathId { totals.has(path) == added.any(each => each.path == path) }
    invariant every path, total in totals { total.frames == frame_count(judged, path, kind) }

    invariant every path, total in totals {
      answers_where_run(judged.samples, total.left_out_where_run, path)
    }

    invariant every path: PathId {
      (totals.get(path)?.ticks else 0) == ticks_among(judged, added, path, kind)
    }

    edit total = totals.get_or_insert_by(cell.path, () => {
      left_out = judged.samples.incomplete.of_path(cell.path)
      proof leaves_out_ranges(
        judged, cell.path, left_out, of_kind.not_empty.flags, judged.verdicts.size, kind,
      )
      Total {
        frames: of_kind.count_without(left_out),
        left_out_where_run: left_out.narrowed_to(
          FrameSet.of(frames_run.get(cell.path) else Ranges())
        ),
      }
    })

    is_left_out =
      total.left_out_where_run.has(cell.frame) and not judged.frames.is_empty(cell.frame)
    if judged.verdicts[cell.frame] == kind and not is_left_out { total.ticks += ticks }
    proof adds_ticks(judged, added, cell, kind)
    spec added += [cell]
  }

  proof has_all_ticks(judged, added, kind)
  totals
}

// For each path that has frames left out, those in which its complete sections have ticks.
fn frames_run_by_path(samples: Samples) -> Map<PathId, Ranges> {
  claim every cell, _ in samples.complete {
    if result.get(cell.path) is some(ranges) {
      ranges.holds(cell.frame)
    } else {
      not samples.incomplete.holds(cell.path, cell.frame)
    }
  }

  var found = Map.of(samples.incomplete.paths(), path => (path, Ranges()))
  for cell, _ in samples.complete {
    if edit found.get(cell.path) is some(ranges) {
      ranges.add(Range { first: cell.frame, end: cell.frame + 1 })
    }
  }

  found
}

pub spec fn has_means(judged: Judged, path: PathId) -> Bool {
  frame_count(judged, path, :slow) > 0 and frame_count(judged, path, :ordinary) > 0
}

// The paths that have no slow frame left, or no ordinary one, though there are frames of each kind.
pub fn without_means(judged: Judged) -> List<PathId> {
  claim every path: PathId {
    result.has(path)
      == (judged.verdicts.has(:slow)
        and judged.verdicts.has(:ordinary)
        and not has_means(judged, path))
  }

  slow = FramesOfKind(judged, :slow)
  ordinary = FramesOfKind(judged, :ordinary)
  if slow.size == 0 or ordinary.size == 0 { return [] }

  var found = List<PathId>()
  incomplete = judged.samples.incomplete.paths()
  for at, path in incomplete {
    invariant every done: PathId {
      found.has(done) == (incomplete[..at].has(done) and not has_means(judged, done))
    }

    left_out = judged.samples.incomplete.of_path(path)
    proof leaves_out_ranges(
      judged, path, left_out, slow.not_empty.flags, judged.verdicts.size, :slow,
    )
    proof leaves_out_ranges(
      judged, path, left_out, ordinary.not_empty.flags, judged.verdicts.size, :ordinary,
    )
    if slow.count_without(left_out) == 0 or ordinary.count_without(left_out) == 0 {
      found.push(path)
    }
  }

  prove every path: PathId { incomplete.has(path) or has_means(judged, path) } by {
    leaves_out_none(judged, path, judged.verdicts.size, :slow)
    leaves_out_none(judged, path, judged.verdicts.size, :ordinary)
  }

  found
}
