// Collects what each path did in each frame, as the trace is read.
import ./call_paths { PathId }
import ./frame_sets { Ranges }
import ./frames { Frames }
import ./path_frames { PathFrames }
import ./sections { Section, Span }

pub data Cell { frame: Int, path: PathId }

// Which frames count isn't known until the trace ends, so this keeps a total for each.
pub type Samples {
  pub readonly complete: Map<Cell, i128> = Map(),      // the own ticks of complete sections
  pub readonly incomplete: PathFrames = PathFrames(),  // where the others may have run
  pub readonly frames_with_unknown: Ranges = Ranges(),
}
  claim every _, ticks in @complete { ticks > 0 }

pub fn Samples.new() -> Samples { Samples {} }

// Call it as the section closes, since a later loss didn't cut it.
pub fn Samples.add(edit self, section: Section, frames: Frames) {
  // An incomplete section adds to no total.
  claim if not section.is_complete { identical(@complete, old @complete) }

  // A complete one adds its own ticks on a watched thread to its path, each in its frame, and
  // changes no other total.
  claim every cell: Cell {
    @ticks(cell) - (old self).ticks(cell)
      == if section.is_complete and cell.path == section.path {
        section.own.sum(span => if span.is_watched { frames.ticks_in(cell.frame, span) } else { 0 })
      } else {
        0
      }
  }

  // A frame stops counting for a path just if an incomplete section with it may have run there, on
  // a watched thread.
  claim every cell: Cell {
    @is_left_out(cell, frames)
      == ((old self).is_left_out(cell, frames)
        or (not section.is_complete
          and section.stands_for(cell.path)
          and may_have_run_watched(section, cell.frame, frames)))
  }

  claim every frame: Int {
    @has_unknown(frame, frames)
      == ((old self).has_unknown(frame, frames)
        or (stands_for_unknown(section) and frames.may_have_run(section, frame)))
  }

  if section.is_complete {
    for span in section.own {
      if span.is_watched { @count(section.path, span, frames) }
    }
  }

  is_known =
    section.has_known_path and (section.hidden else []).all(hidden => hidden.has_known_path)
  if not is_known {
    @frames_with_unknown.add_all(frames.touched_by(section.possible_spans()))
  }

  if section.is_complete { return }

  spans = if frames.has_cut(section.number) {
    section.possible_spans()
  } else {
    section.own.filter(span => span.is_watched)
  }

  paths = [section.path] + (section.hidden else []).map(hidden => hidden.path)
  @incomplete.add(paths, frames.touched_by(spans))
}

pub spec fn Samples.ticks(self, cell: Cell) -> Int { @complete.get(cell) else 0 }

pub spec fn Samples.has_run(self, path: PathId) -> Bool {
  any cell, _ in @complete { cell.path == path }
}

// Nothing runs in an empty frame, though a range may pass over it.
pub spec fn Samples.is_left_out(self, cell: Cell, frames: Frames) -> Bool {
  @incomplete.holds(cell.path, cell.frame) and not frames.is_empty(cell.frame)
}

pub spec fn Samples.has_unknown(self, frame: Int, frames: Frames) -> Bool {
  @frames_with_unknown.holds(frame) and not frames.is_empty(frame)
}

// A section that has had a line lost since it began may have run on any thread.
spec fn may_have_run_watched(section: Section, frame: Int, frames: Frames) -> Bool {
  if section.number <= frames.last_lost { return frames.may_have_run(section, frame) }
  section.own.any(span => span.is_watched and frames.ticks_in(frame, span) > 0)
}

spec fn stands_for_unknown(section: Section) -> Bool {
  not section.has_known_path or (section.hidden else []).any(hidden => not hidden.has_known_path)
}

fn Samples.count(edit self, path: PathId, span: Span, frames: Frames) {
  claim every cell: Cell {
    @ticks(cell) - (old self).ticks(cell)
      == if cell.path == path { frames.ticks_in(cell.frame, span) } else { 0 }
  }

  shares = frames.split(span)
  for at, share in shares {
    invariant every cell: Cell {
      @ticks(cell) - (old self).ticks(cell)
        == if cell.path == path {
          shares[..at].count(done => done.frame == cell.frame) * frames.ticks_in(cell.frame, span)
        } else {
          0
        }
    }

    @complete.get_or_insert(Cell { frame: share.frame, path }, 0) += share.ticks
  }
}
