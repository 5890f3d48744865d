// Contrasts each path's own ticks in slow frames with its own ticks in ordinary ones.
import ./call_paths { CallPaths, PathId }
import ./frames { Frames }
import ./sections { Section, Span }

pub data Rules {
  deadline: Int,
  keep_unknown: Bool = false,  // compare the frames in which a section with an unknown path ran
}

// The mean of a path's own ticks in each kind of frame, in tenths of a tick.
pub data Row { path: Text, slow: i128, ordinary: i128 }

pub fn Row.growth(self) -> i128 { @slow - @ordinary }

pub type Verdict = slow | ordinary | has_loss | has_unknown | unfinished

pub data Comparison { verdicts: List<Verdict>, ranking: List<Row> }

data Cell { frame: Int, path: PathId }

// Which frames count isn't known until the trace ends, so this keeps a total for each.
pub type Samples {
  complete: Map<Cell, i128> = Map(),
  incomplete: Set<Cell> = Set(),
  frames_with_unknown: Set<Int> = Set(),
}

pub fn Samples.new() -> Samples { Samples {} }

pub fn Samples.add(edit self, section: Section, frames: Frames) {
  // An incomplete section adds to no total.
  claim if not section.is_complete { identical(@complete, old @complete) }

  // A complete one adds its own ticks to its path, each in its frame, and changes no other total.
  claim every cell: Cell {
    @ticks(cell) - (old self).ticks(cell)
      == if section.is_complete and cell.path == section.path {
        section.own.sum(span => frames.ticks_in(cell.frame, span))
      } else {
        0
      }
  }

  // A frame stops counting for a path just if an incomplete section with it may have run there.
  claim every cell: Cell {
    @incomplete.has(cell)
      == ((old @incomplete).has(cell)
        or (not section.is_complete
          and stands_for(section, cell.path)
          and may_have_run(section, cell.frame, frames)))
  }

  claim every frame: Int {
    @frames_with_unknown.has(frame)
      == ((old @frames_with_unknown).has(frame)
        or (stands_for_unknown(section) and may_have_run(section, frame, frames)))
  }

  if section.is_complete {
    for span in section.own { @count(section.path, span, frames) }
  }

  is_known =
    section.has_known_path and (section.hidden else []).all(hidden => hidden.has_known_path)
  if section.is_complete and is_known { return }
  touched = frames.touched_by(section.possible_spans())
  if not is_known { @frames_with_unknown.add_all(touched) }
  if not section.is_complete {
    for frame in touched {
      invariant every cell: Cell {
        @incomplete.has(cell)
          == ((old @incomplete).has(cell)
            or (stands_for(section, cell.path)
              and touched.has(cell.frame)
              and not _rest.has(cell.frame)))
      }

      @leave_out(section, frame)
    }
  }
}

spec fn Samples.ticks(self, cell: Cell) -> Int { @complete.get(cell) else 0 }

spec fn may_have_run(section: Section, frame: Int, frames: Frames) -> Bool {
  (section.unseen + section.own).any(span => frames.ticks_in(frame, span) > 0)
}

// A job is charged the ticks of whatever is hidden in it.
spec fn stands_for(section: Section, path: PathId) -> Bool {
  section.path == path or (section.hidden else []).any(hidden => hidden.path == path)
}

spec fn stands_for_unknown(section: Section) -> Bool {
  not section.has_known_path or (section.hidden else []).any(hidden => not hidden.has_known_path)
}

fn Samples.count(edit self, path: PathId, span: Span, frames: Frames) {
  claim every cell: Cell {
    @ticks(cell) - (old self).ticks(cell)
      == if cell.path == path { frames.ticks_in(cell.frame, span) } else { 0 }
  }

  shares = frames.split(span)
  for at, share in shares {
    invariant every cell: Cell {
      @ticks(cell) - (old self).ticks(cell)
        == if cell.path == path {
          shares[..at].count(done => done.frame == cell.frame) * frames.ticks_in(cell.frame, span)
        } else {
          0
        }
    }

    @complete.get_or_insert(Cell { frame: share.frame, path }, 0) += share.ticks
  }
}

fn Samples.leave_out(edit self, section: Section, frame: Int) {
  claim every cell: Cell {
    @incomplete.has(cell)
      == ((old @incomplete).has(cell) or (cell.frame == frame and stands_for(section, cell.path)))
  }

  @incomplete.add(Cell { frame, path: section.path })
  for hidden in section.hidden else [] { @incomplete.add(Cell { frame, path: hidden.path }) }
}

pub fn Samples.compare(self, frames: Frames, paths: CallPaths, rules: Rules) -> Comparison {
  verdicts = List.filled_by(frames.all.size, frame => @verdict(frames, frame, rules))
  ordinary_means = @means(verdicts, :ordinary)
  var rows = List<Row>()
  for path, slow in @means(verdicts, :slow) {
    ordinary = ordinary_means.get(path) else continue
    rows.push(Row { path: paths.text(path), slow, ordinary })
  }

  Comparison { verdicts, ranking: rank(rows) }
}

// Ticks under an unknown path are missing from their true one, which would then seem to have
// changed. So such a frame is left out, like one that lost lines.
fn Samples.verdict(self, frames: Frames, frame: Int, rules: Rules) -> Verdict {
  require 0 <= frame < frames.all.size
  claim if frames.all[frame].has_loss { result is not (:slow | :ordinary) }

  next = frames.all.get(frame + 1) else return :unfinished
  if frames.all[frame].has_loss { return :has_loss }
  if @frames_with_unknown.has(frame) and not rules.keep_unknown { return :has_unknown }
  if next.start - frames.all[frame].start > rules.deadline { :slow } else { :ordinary }
}

data Total { ticks: i128 = 0, frames: Int }

// A frame in which a path didn't run counts as 0. One in which it may have run incomplete doesn't
// count, and a path that has no frames left has no mean.
fn Samples.means(self, verdicts: [Verdict], kind: Verdict) -> Map<PathId, i128> {
  no_ticks = Total { frames: verdicts.count(verdict => verdict == kind) }
  var totals = Map<PathId, Total>()
  for cell, ticks in @complete {
    edit total = totals.get_or_insert(cell.path, no_ticks)
    if verdicts[cell.frame] == kind and not @incomplete.has(cell) { total.ticks += ticks }
  }

  for cell in @incomplete {
    if verdicts[cell.frame] == kind and edit totals.get(cell.path) is some(total) {
      total.frames -= 1
    }
  }

  var means = Map<PathId, i128>()
  for path, total in totals {
    if total.frames > 0 { means[path] = mean_in_tenths(total.ticks, total.frames) }
  }

  means
}

// Rounds a half up.
fn mean_in_tenths(ticks: i128, frames: Int) -> i128 {
  require frames > 0

  (ticks * 20 + frames) / (i128(frames) * 2)
}

fn rank(rows: [Row]) -> List<Row> {
  claim is_permutation(result, rows.filter(row => row.slow > row.ordinary))
  claim every row in result { row.slow > row.ordinary }
  claim every i in 1..result.size {
    result[i - 1].slow - result[i - 1].ordinary >= result[i].slow - result[i].ordinary
  }

  var ranking = rows.filter(row => row.slow > row.ordinary)
  ranking.sort_by(row => (-row.growth(), row.path[..]))
  ranking
}
