// Measures each slow frame on its own against the ordinary means, and finds what caused it.
part of comparison

// `index` is its place among the frames, and `number` is that of the line which starts it.
pub data SlowFrame { index: Int, number: Number, start: Tick, length: Int, overrun: Int }

pub data Cause { path: Text, frames: Int, overrun: Int, worst: SlowFrame }

pub data Limits { frames: Int, paths: Int }

// The start of a list, and how long the whole of it is.
pub data Excerpt<T> { shown: List<T> = [], total: Int = 0 }

// In each row, the slow mean is that of this frame alone.
pub data Hitch { frame: SlowFrame, grown: Excerpt<Row>, not_compared: Excerpt<Text> }

pub data Hitches {
  verdicts: List<Verdict>,
  causes: List<Cause> = [],
  without_cause: Int = 0,  // how many slow frames have no single cause
  longest: Excerpt<Hitch> = Excerpt {},
}

pub fn Samples.explain(
  self,
  frames: Frames,
  paths: CallPaths,
  rules: Rules,
  limits: Limits,
) -> Hitches {
  require rules.deadline > 0
  claim result.verdicts.size == frames.all.size
  claim every frame, verdict in result.verdicts { @is_verdict(verdict, frames, frame, rules) }

  // Whatever the limits, the counts add up to the number of slow frames.
  claim if result.verdicts.has(:slow) and result.verdicts.has(:ordinary) {
    result.causes.sum(cause => cause.frames) + result.without_cause
      == result.verdicts.count(verdict => verdict == :slow)
  }

  // No path is blamed for a frame, or shown to have grown in it, unless it's compared there.
  claim every cause in result.causes {
    any path: PathId {
      cause.path == paths.text(path) and @is_cause(path, cause.worst, frames, result.verdicts)
    }
  }

  claim every hitch in result.longest.shown {
    every row in hitch.grown.shown {
      any path: PathId {
        row.path == paths.text(path)
          and @is_growth_row(row, Cell { frame: hitch.frame.index, path }, frames, result.verdicts)
      }
    }
  }

  verdicts = @verdicts(frames, rules)
  if not has_both_kinds(verdicts) { return Hitches { verdicts } }

  baselines = @baselines(frames, verdicts, paths)
  slow = slow_frames(frames, verdicts, rules.deadline)
  (causes, without_cause) = count_causes(slow, @largest_growths(frames, verdicts, baselines))

  shown = slow.first_items(limits.frames)
  ran = @paths_that_ran(shown)
  not_compared = @not_compared_in(shown, frames, verdicts, paths, limits.paths)
  hitches = shown.map(frame => Hitch {
    frame,
    grown: @grown_in(frame.index, ran[frame.index], verdicts, baselines, limits.paths),
    not_compared: not_compared[frame.index],
  })

  Hitches { verdicts, causes, without_cause, longest: Excerpt { shown: hitches, total: slow.size } }
}

// The frame is slow and counts for the path, and so does an ordinary one.
spec fn Samples.is_compared(self, cell: Cell, frames: Frames, verdicts: [Verdict]) -> Bool {
  @counts(cell, frames, verdicts, :slow)
    and @frame_count(cell.path, frames, verdicts, :ordinary) > 0
}

// In tenths of a tick. It's 0 for a path that isn't compared in the frame, which has no growth.
spec fn Samples.growth(self, cell: Cell, frames: Frames, verdicts: [Verdict]) -> Int {
  if not @is_compared(cell, frames, verdicts) { return 0 }
  @ticks(cell) * 10 - @mean(cell.path, frames, verdicts, :ordinary)
}

spec fn Samples.is_cause(
  self,
  path: PathId,
  frame: SlowFrame,
  frames: Frames,
  verdicts: [Verdict],
) -> Bool {
  cell = Cell { frame: frame.index, path }
  growth = @growth(cell, frames, verdicts)
  @is_compared(cell, frames, verdicts) and growth >= frame.overrun * 5 and every other: PathId {
    @growth(Cell { frame: frame.index, path: other }, frames, verdicts) <= growth
  }
}

spec fn Samples.is_growth_row(
  self,
  row: Row,
  cell: Cell,
  frames: Frames,
  verdicts: [Verdict],
) -> Bool {
  @is_compared(cell, frames, verdicts)
    and row.slow == @ticks(cell) * 10
    and row.ordinary == @mean(cell.path, frames, verdicts, :ordinary)
    and row.slow > row.ordinary
}

// Longest first. The sort is stable, so the earlier of two equal frames stays first.
fn slow_frames(frames: Frames, verdicts: [Verdict], deadline: Int) -> List<SlowFrame> {
  // Each slow frame is there once, and no other frame is.
  claim result.size == verdicts.count(verdict => verdict == :slow)
  claim every index: Int {
    result.count(frame => frame.index == index) == Int(verdicts.get(index) == :slow)
  }

  claim every frame in result { is_measured(frame, frames, deadline) }
  claim every i in 1..result.size { result[i - 1].length >= result[i].length }

  var slow = List<SlowFrame>()
  for index, verdict in verdicts {
    if verdict is not :slow { continue }
    Frame { number, start, .. } = frames.all[index]
    length = frames.all[index + 1].start - start
    slow.push(SlowFrame { index, number, start, length, overrun: length - deadline })
  }

  slow.sort_by(frame => -frame.length)
  slow
}

spec fn is_measured(frame: SlowFrame, frames: Frames, deadline: Int) -> Bool {
  0 <= frame.index < frames.all.size - 1
    and frame.number == frames.all[frame.index].number
    and frame.start == frames.all[frame.index].start
    and frame.start + frame.length == frames.all[frame.index + 1].start
    and frame.length == deadline + frame.overrun
}

// What a path's ticks in a slow frame are measured against. The set is as in a Total.
data Baseline { path: Text, mean: i128, left_out_where_run: FrameSet }

spec fn Samples.has_baselines(
  self,
  baselines: Map<PathId, Baseline>,
  frames: Frames,
  verdicts: [Verdict],
) -> Bool {
  every path: PathId {
    baselines.has(path) == (@has_run(path) and @frame_count(path, frames, verdicts, :ordinary) > 0)
  }
    and every path, baseline in baselines {
      baseline.mean == @mean(path, frames, verdicts, :ordinary)
        and @answers_where_run(baseline.left_out_where_run, path)
    }
}

// A path that has no ordinary mean has no baseline.
fn Samples.baselines(
  self,
  frames: Frames,
  verdicts: [Verdict],
  paths: CallPaths,
) -> Map<PathId, Baseline> {
  claim @has_baselines(result, frames, verdicts)
  claim every path, baseline in result { baseline.path == paths.text(path) }

  var baselines = Map<PathId, Baseline>()
  totals = @totals(frames, verdicts, :ordinary)
  for path, total in totals {
    invariant every done: PathId {
      baselines.has(done)
        == (totals.get(done) is some(was) and was.frames > 0 and not _rest.has(done))
    }

    invariant every done, baseline in baselines {
      baseline.mean == @mean(done, frames, verdicts, :ordinary)
        and @answers_where_run(baseline.left_out_where_run, done)
    }

    if total.frames <= 0 { continue }
    mean = mean_in_tenths(total.ticks, total.frames)
    baselines[path] = Baseline {
      path: paths.text(path),
      mean,
      left_out_where_run: total.left_out_where_run,
    }
  }

  baselines
}

// A path's growth in one frame, in tenths of a tick. It borrows the path's text, as there's one of
// these for each path in each slow frame.
data Growth { path: Str, amount: i128, ordinary: i128 }

// Returns none unless the frame is slow, and the path is compared in it and grew.
fn growth_in(
  cell: Cell,
  ticks: i128,
  verdicts: [Verdict],
  baselines: Map<PathId, Baseline>,
) -> Growth? {
  if verdicts[cell.frame] is not :slow { return none }
  baseline = try baselines.get(cell.path)
  amount = ticks * 10 - baseline.mean
  if amount <= 0 or baseline.left_out_where_run.has(cell.frame) { return none }
  Growth { path: baseline.path, amount, ordinary: baseline.mean }
}

fn Growth.outranks(self, other: Growth) -> Bool {
  @amount > other.amount or (@amount == other.amount and @path < other.path)
}

// For each slow frame in which a compared path grew, the one that grew most.
fn Samples.largest_growths(
  self,
  frames: Frames,
  verdicts: [Verdict],
  baselines: Map<PathId, Baseline>,
) -> Map<Int, Growth> {
  proved require @has_baselines(baselines, frames, verdicts)
  proved require every frame, verdict in verdicts { verdict != :slow or not frames.is_empty(frame) }
  claim every frame, best in result {
    best.amount > 0 and any path, baseline in baselines {
      best.path == baseline.path and best.amount == @growth(Cell { frame, path }, frames, verdicts)
    }
  }

  claim every cell: Cell {
    @growth(cell, frames, verdicts) <= (result.get(cell.frame)?.amount else 0)
  }

  var largest = Map<Int, Growth>()
  for cell, ticks in @complete {
    invariant every _, best in largest { best.amount > 0 }
    invariant every done, _ in @complete {
      _rest.has(done) or @growth(done, frames, verdicts) <= (largest.get(done.frame)?.amount else 0)
    }

    proof growth_from_baseline(self, cell, frames, verdicts, baselines)
    growth = growth_in(cell, ticks, verdicts, baselines) else continue
    if largest.get(cell.frame) is some(best) and best.outranks(growth) { continue }
    largest[cell.frame] = growth
  }

  prove every cell: Cell { @complete.has(cell) or @growth(cell, frames, verdicts) <= 0 } by {
    no_mean_is_negative(self, cell.path, frames, verdicts, :ordinary)
  }

  largest
}

// The path that grew most is the cause only if it grew by at least half of the overrun.
fn cause_of(frame: SlowFrame, largest: Map<Int, Growth>) -> Str? {
  growth = try largest.get(frame.index)
  if growth.amount * 2 >= i128(frame.overrun) * 10 { growth.path } else { none }
}

spec fn has_cause(frame: SlowFrame, largest: Map<Int, Growth>) -> Bool {
  largest.get(frame.index) is some(growth) and growth.amount >= frame.overrun * 5
}

spec fn is_caused_by(frame: SlowFrame, path: Str, largest: Map<Int, Growth>) -> Bool {
  has_cause(frame, largest) and largest.get(frame.index)?.path == path
}

// Returns the causes, and how many frames have none. The frames have to come longest first.
fn count_causes(slow: [SlowFrame], largest: Map<Int, Growth>) -> (List<Cause>, Int) {
  // Each frame is counted once, under its own cause or as having none.
  claim result.0.sum(cause => cause.frames) + result.1 == slow.size
  claim result.1 == slow.count(frame => not has_cause(frame, largest))
  claim every cause in result.0 {
    cause.frames == slow.count(frame => is_caused_by(frame, cause.path, largest))
      and cause.overrun == slow.sum(frame => if is_caused_by(frame, cause.path, largest) {
        frame.overrun
      } else {
        0
      })
      and slow.has(cause.worst)
      and is_caused_by(cause.worst, cause.path, largest)
  }

  var by_path = Map<Text, Cause>(), without_cause = 0
  for at, frame in slow {
    invariant by_path.values().sum(cause => cause.frames) + without_cause == at
    invariant every path, cause in by_path {
      cause.path == path and slow.has(cause.worst) and is_caused_by(cause.worst, path, largest)
    }

    invariant every path: Text {
      (by_path.get(path)?.frames else 0)
        == slow[..at].count(done => is_caused_by(done, path, largest))
    }

    invariant every path: Text {
      (by_path.get(path)?.overrun else 0)
        == slow[..at].sum(done => if is_caused_by(done, path, largest) { done.overrun } else { 0 })
    }

    if cause_of(frame, largest) is some(path) {
      edit cause =
        by_path.get_or_insert_by(path, () => Cause { path, frames: 0, overrun: 0, worst: frame })
      cause.frames += 1
      cause.overrun += frame.overrun
    } else {
      without_cause += 1
    }
  }

  causes = by_path.values().sorted_by(cause => (-cause.frames, -cause.overrun, cause.path[..]))
  (causes, without_cause)
}

// The paths whose complete sections have ticks in each of these frames, by the frame's index.
fn Samples.paths_that_ran(self, shown: [SlowFrame]) -> Map<Int, List<PathId>> {
  var ran = Map.of(shown, frame => (frame.index, List<PathId>()))
  for cell, _ in @complete {
    if edit ran.get(cell.frame) is some(paths) { paths.push(cell.path) }
  }

  ran
}

fn Samples.grown_in(
  self,
  frame: Int,
  ran: [PathId],
  verdicts: [Verdict],
  baselines: Map<PathId, Baseline>,
  limit: Int,
) -> Excerpt<Row> {
  claim every row in result.shown {
    any path, baseline in baselines {
      row.path == baseline.path
        and row.slow == @ticks(Cell { frame, path }) * 10
        and row.ordinary == baseline.mean
        and row.slow > row.ordinary
        and verdicts.get(frame) == :slow
        and @complete.has(Cell { frame, path })
        and not baseline.left_out_where_run.holds(frame)
    }
  }

  var growths = List<Growth>()
  for path in ran {
    invariant every growth in growths {
      growth.amount > 0 and verdicts.get(frame) == :slow and any done, baseline in baselines {
        growth.path == baseline.path
          and growth.ordinary == baseline.mean
          and growth.amount == @ticks(Cell { frame, path: done }) * 10 - baseline.mean
          and @complete.has(Cell { frame, path: done })
          and not baseline.left_out_where_run.holds(frame)
      }
    }

    cell = Cell { frame, path }
    growths.push(growth_in(cell, @complete[cell], verdicts, baselines) else continue)
  }

  growths.sort_with((growth, other) => growth.outranks(other))
  Excerpt { shown: growths.first_items(limit).map(growth => growth.row()), total: growths.size }
}

fn Growth.row(self) -> Row {
  Row { path: @path, slow: @ordinary + @amount, ordinary: @ordinary }
}

// A path that isn't compared in some slow frames, or in any if it has no ordinary mean.
data NotCompared { path: PathId, text: Text, has_mean: Bool }

// The paths that aren't compared in each of these frames, in order, by the frame's index.
fn Samples.not_compared_in(
  self,
  shown: [SlowFrame],
  frames: Frames,
  verdicts: [Verdict],
  paths: CallPaths,
  limit: Int,
) -> Map<Int, Excerpt<Text>> {
  var flags = List.filled(verdicts.size, false)
  for frame in shown { flags[frame.index] = true }
  chosen = Chosen(flags)
  ordinary = FramesOfKind(frames, verdicts, :ordinary)

  var found = List<NotCompared>()
  for path in @incomplete.paths() {
    left_out = @incomplete.of_path(path)
    has_mean = ordinary.count_without(left_out) > 0
    if not has_mean or left_out.count(chosen) > 0 {
      found.push(NotCompared { path, text: paths.text(path), has_mean })
    }
  }

  found.sort_by(each => each.text[..])
  holders = chosen.holders(found.size, limit, at => {
    if found[at].has_mean {
      @incomplete.of_path(found[at].path)
    } else {
      FrameSet.all(verdicts.size)
    }
  })

  var lists = Map<Int, Excerpt<Text>>()
  for at, index in shown.map(frame => frame.index).sorted() {
    lists[index] = Excerpt {
      shown: holders[at].first.map(set => found[set].text),
      total: holders[at].count,
    }
  }

  lists
}
