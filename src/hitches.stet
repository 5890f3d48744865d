// Measures each slow frame on its own against the ordinary means, and finds what caused it.
import ./call_paths { PathId }
import ./excerpts { Excerpt }
import ./frame_sets { FrameSet }
import ./frames { Frame, Frames }
import ./growths { Growth, Rank, Tenths }
import ./means {
  answers_where_run, counts, frame_count, mean_in_tenths, mean_of, no_mean_is_negative,
  totals_by_path,
}
import ./not_compared { not_compared_in }
import ./records { Number, Tick }
import ./samples { Cell, Samples }
import ./verdicts { Judged, Verdict, has_both_kinds }

// `index` is its place among the frames, and `number` is that of the line which starts it.
pub data SlowFrame { index: Int, number: Number, start: Tick, length: Int, overrun: Int }

pub data Cause { path: Text, frames: Int, overrun: Int, worst: SlowFrame }

pub data Limits { frames: Int, paths: Int }

pub data Hitch { frame: SlowFrame, grown: Excerpt<Growth>, not_compared: Excerpt<Text> }

pub data Explanation {
  causes: List<Cause> = [],
  without_cause: Int = 0,  // how many slow frames have no single cause
  longest: Excerpt<Hitch> = Excerpt {},
}

pub fn explain(judged: Judged, limits: Limits) -> Explanation {
  require judged.rules.deadline > 0

  // Whatever the limits, the counts add up to the number of slow frames.
  claim if judged.verdicts.has(:slow) and judged.verdicts.has(:ordinary) {
    result.causes.sum(cause => cause.frames) + result.without_cause
      == judged.verdicts.count(verdict => verdict == :slow)
  }

  // No path is blamed for a frame, or shown to have grown in it, unless it's compared there.
  claim every cause in result.causes {
    any path: PathId {
      cause.path == judged.paths.text(path) and is_cause(judged, path, cause.worst)
    }
  }

  claim every hitch in result.longest.shown {
    every growth in hitch.grown.shown {
      any path: PathId {
        growth.path == judged.paths.text(path)
          and is_growth_in_frame(judged, growth, Cell { frame: hitch.frame.index, path })
      }
    }
  }

  if not has_both_kinds(judged.verdicts) { return Explanation {} }

  baselines = baselines_by_path(judged)
  slow = slow_frames(judged.frames, judged.verdicts, judged.rules.deadline)
  (causes, without_cause) = count_causes(slow, largest_growths(judged, baselines))

  shown = slow.first_items(limits.frames)
  ran = paths_that_ran(judged.samples, shown)
  not_compared = not_compared_in(judged, shown.map(frame => frame.index), limits.paths)
  hitches = shown.map(frame => Hitch {
    frame,
    grown: grown_in(judged, frame.index, ran[frame.index], baselines, limits.paths),
    not_compared: not_compared[frame.index],
  })

  Explanation { causes, without_cause, longest: Excerpt { shown: hitches, total: slow.size } }
}

// The frame is slow and counts for the path, and so does an ordinary one.
spec fn is_compared(judged: Judged, cell: Cell) -> Bool {
  counts(judged, cell, :slow) and frame_count(judged, cell.path, :ordinary) > 0
}

// In tenths of a tick. It's 0 for a path that isn't compared in the frame, which has no growth.
spec fn growth_of(judged: Judged, cell: Cell) -> Int {
  if not is_compared(judged, cell) { return 0 }
  judged.samples.ticks(cell) * 10 - mean_of(judged, cell.path, :ordinary)
}

spec fn is_cause(judged: Judged, path: PathId, frame: SlowFrame) -> Bool {
  cell = Cell { frame: frame.index, path }
  growth = growth_of(judged, cell)
  is_compared(judged, cell) and growth >= frame.overrun * 5 and every other: PathId {
    growth_of(judged, Cell { frame: frame.index, path: other }) <= growth
  }
}

spec fn is_growth_in_frame(judged: Judged, growth: Growth, cell: Cell) -> Bool {
  is_compared(judged, cell)
    and growth.slow is :in_frame(ticks)
    and ticks == judged.samples.ticks(cell)
    and growth.ordinary == mean_of(judged, cell.path, :ordinary)
    and ticks * 10 > growth.ordinary
}

// Longest first. The sort is stable, so the earlier of two equal frames stays first.
fn slow_frames(frames: Frames, verdicts: [Verdict], deadline: Int) -> List<SlowFrame> {
  // Each slow frame is there once, and no other frame is.
  claim result.size == verdicts.count(verdict => verdict == :slow)
  claim every index: Int {
    result.count(frame => frame.index == index) == Int(verdicts.get(index) == :slow)
  }

  claim every frame in result { is_measured(frame, frames, deadline) }
  claim every i in 1..result.size { result[i - 1].length >= result[i].length }

  var slow = List<SlowFrame>()
  for index, verdict in verdicts {
    if verdict is not :slow { continue }
    Frame { number, start, .. } = frames.all[index]
    length = frames.all[index + 1].start - start
    slow.push(SlowFrame { index, number, start, length, overrun: length - deadline })
  }

  slow.sort_by(frame => -frame.length)
  slow
}

spec fn is_measured(frame: SlowFrame, frames: Frames, deadline: Int) -> Bool {
  0 <= frame.index < frames.all.size - 1
    and frame.number == frames.all[frame.index].number
    and frame.start == frames.all[frame.index].start
    and frame.start + frame.length == frames.all[frame.index + 1].start
    and frame.length == deadline + frame.overrun
}

// What a path's ticks in a slow frame are measured against. The set is as in a Total.
data Baseline { path: Text, mean: Tenths, left_out_where_run: FrameSet }

spec fn has_baselines(judged: Judged, baselines: Map<PathId, Baseline>) -> Bool {
  every path: PathId {
    baselines.has(path)
      == (judged.samples.has_run(path) and frame_count(judged, path, :ordinary) > 0)
  }
    and every path, baseline in baselines {
      baseline.mean == mean_of(judged, path, :ordinary)
        and answers_where_run(judged.samples, baseline.left_out_where_run, path)
    }
}

// A path that has no ordinary mean has no baseline.
fn baselines_by_path(judged: Judged) -> Map<PathId, Baseline> {
  claim has_baselines(judged, result)
  claim every path, baseline in result { baseline.path == judged.paths.text(path) }

  var baselines = Map<PathId, Baseline>()
  totals = totals_by_path(judged, :ordinary)
  for path, total in totals {
    invariant every done: PathId {
      baselines.has(done)
        == (totals.get(done) is some(was) and was.frames > 0 and not _rest.has(done))
    }

    invariant every done, baseline in baselines {
      baseline.mean == mean_of(judged, done, :ordinary)
        and answers_where_run(judged.samples, baseline.left_out_where_run, done)
    }

    if total.frames <= 0 { continue }
    mean = mean_in_tenths(total.ticks, total.frames)
    baselines[path] = Baseline {
      path: judged.paths.text(path),
      mean,
      left_out_where_run: total.left_out_where_run,
    }
  }

  baselines
}

// Returns none unless the frame is slow, and the path is compared in it and grew.
fn rank_in(
  cell: Cell,
  ticks: i128,
  verdicts: [Verdict],
  baselines: Map<PathId, Baseline>,
) -> Rank? {
  if verdicts[cell.frame] is not :slow { return none }
  baseline = try baselines.get(cell.path)
  amount = ticks * 10 - baseline.mean
  if amount <= 0 or baseline.left_out_where_run.has(cell.frame) { return none }
  Rank { amount, path: baseline.path }
}

proof fn growth_from_baseline(judged: Judged, cell: Cell, baselines: Map<PathId, Baseline>) {
  require has_baselines(judged, baselines) and judged.samples.complete.has(cell)
  require judged.verdicts.get(cell.frame) != :slow or not judged.frames.is_empty(cell.frame)
  claim growth_of(judged, cell)
    == if judged.verdicts.get(cell.frame) == :slow
        and baselines.get(cell.path) is some(baseline)
        and not baseline.left_out_where_run.holds(cell.frame) {
          judged.samples.ticks(cell) * 10 - baseline.mean
        } else {
          0
        }
}

// For each slow frame in which a compared path grew, the one that grew most.
fn largest_growths(judged: Judged, baselines: Map<PathId, Baseline>) -> Map<Int, Rank> {
  proved require has_baselines(judged, baselines)
  proved require every frame, verdict in judged.verdicts {
    verdict != :slow or not judged.frames.is_empty(frame)
  }

  claim every frame, best in result {
    best.amount > 0 and any path, baseline in baselines {
      best.path == baseline.path and best.amount == growth_of(judged, Cell { frame, path })
    }
  }

  claim every cell: Cell {
    growth_of(judged, cell) <= (result.get(cell.frame)?.amount else 0)
  }

  var largest = Map<Int, Rank>()
  for cell, ticks in judged.samples.complete {
    invariant every _, best in largest { best.amount > 0 }
    invariant every done, _ in judged.samples.complete {
      _rest.has(done) or growth_of(judged, done) <= (largest.get(done.frame)?.amount else 0)
    }

    proof growth_from_baseline(judged, cell, baselines)
    rank = rank_in(cell, ticks, judged.verdicts, baselines) else continue
    if largest.get(cell.frame) is some(best) and best.is_above(rank) { continue }
    largest[cell.frame] = rank
  }

  prove every cell: Cell {
    judged.samples.complete.has(cell) or growth_of(judged, cell) <= 0
  } by {
    no_mean_is_negative(judged, cell.path, :ordinary)
  }

  largest
}

// The path that grew most is the cause only if it grew by at least half of the overrun.
fn cause_of(frame: SlowFrame, largest: Map<Int, Rank>) -> Str? {
  growth = try largest.get(frame.index)
  if growth.amount * 2 >= i128(frame.overrun) * 10 { growth.path } else { none }
}

spec fn has_cause(frame: SlowFrame, largest: Map<Int, Rank>) -> Bool {
  largest.get(frame.index) is some(growth) and growth.amount >= frame.overrun * 5
}

spec fn is_caused_by(frame: SlowFrame, path: Str, largest: Map<Int, Rank>) -> Bool {
  has_cause(frame, largest) and largest.get(frame.index)?.path == path
}

// Returns the causes, and how many frames have none. The frames have to come longest first.
fn count_causes(slow: [SlowFrame], largest: Map<Int, Rank>) -> (List<Cause>, Int) {
  // Each frame is counted once, under its own cause or as having none.
  claim result.0.sum(cause => cause.frames) + result.1 == slow.size
  claim result.1 == slow.count(frame => not has_cause(frame, largest))
  claim every cause in result.0 {
    cause.frames == slow.count(frame => is_caused_by(frame, cause.path, largest))
      and cause.overrun == slow.sum(frame => if is_caused_by(frame, cause.path, largest) {
        frame.overrun
      } else {
        0
      })
      and slow.has(cause.worst)
      and is_caused_by(cause.worst, cause.path, largest)
  }

  var by_path = Map<Text, Cause>(), without_cause = 0
  for at, frame in slow {
    invariant by_path.values().sum(cause => cause.frames) + without_cause == at
    invariant every path, cause in by_path {
      cause.path == path and slow.has(cause.worst) and is_caused_by(cause.worst, path, largest)
    }

    invariant every path: Text {
      (by_path.get(path)?.frames else 0)
        == slow[..at].count(done => is_caused_by(done, path, largest))
    }

    invariant every path: Text {
      (by_path.get(path)?.overrun else 0)
        == slow[..at].sum(done => if is_caused_by(done, path, largest) { done.overrun } else { 0 })
    }

    if cause_of(frame, largest) is some(path) {
      edit cause =
        by_path.get_or_insert_by(path, () => Cause { path, frames: 0, overrun: 0, worst: frame })
      cause.frames += 1
      cause.overrun += frame.overrun
    } else {
      without_cause += 1
    }
  }

  causes = by_path.values().sorted_by(cause => (-cause.frames, -cause.overrun, cause.path[..]))
  (causes, without_cause)
}

// The paths whose complete sections have ticks in each of these frames, by the frame's index.
fn paths_that_ran(samples: Samples, shown: [SlowFrame]) -> Map<Int, List<PathId>> {
  var ran = Map.of(shown, frame => (frame.index, List<PathId>()))
  for cell, _ in samples.complete {
    if edit ran.get(cell.frame) is some(paths) { paths.push(cell.path) }
  }

  ran
}

fn grown_in(
  judged: Judged,
  frame: Int,
  ran: [PathId],
  baselines: Map<PathId, Baseline>,
  limit: Int,
) -> Excerpt<Growth> {
  claim every growth in result.shown {
    any path, baseline in baselines {
      growth.path == baseline.path
        and growth.slow is :in_frame(ticks)
        and ticks == judged.samples.ticks(Cell { frame, path })
        and growth.ordinary == baseline.mean
        and ticks * 10 > growth.ordinary
        and judged.verdicts.get(frame) == :slow
        and judged.samples.complete.has(Cell { frame, path })
        and not baseline.left_out_where_run.holds(frame)
    }
  }

  var grown = List<(Rank, PathId)>()
  for path in ran {
    invariant every (rank, done) in grown {
      cell = Cell { frame, path: done }
      baselines.get(done) is some(baseline)
        and rank.amount == judged.samples.ticks(cell) * 10 - baseline.mean
        and rank.amount > 0
        and judged.verdicts.get(frame) == :slow
        and judged.samples.complete.has(cell)
        and not baseline.left_out_where_run.holds(frame)
    }

    cell = Cell { frame, path }
    rank = rank_in(cell, judged.samples.complete[cell], judged.verdicts, baselines) else continue
    grown.push((rank, path))
  }

  grown.sort_with(((rank, _), (other, _)) => rank.is_above(other))
  shown = grown.first_items(limit).map(((_, path)) => {
    baseline = baselines[path]
    ticks = judged.samples.complete[Cell { frame, path }]
    Growth { path: baseline.path, slow: :in_frame(ticks), ordinary: baseline.mean }
  })

  Excerpt { shown, total: grown.size }
}
