// Collects what each path did in each frame, as the trace is read.
import ./call_paths { PathId }
import ./cuts
import ./frame_sets { Ranges }
import ./frames { Frames }
import ./path_frames { PathFrames }
import ./sections { Section, Span }

pub data Cell { frame: Int, path: PathId }

// Which frames count isn't known until the trace ends, so this keeps a total for each.
pub type Samples {
  pub readonly complete: Map<Cell, i128> = Map(),      // the own ticks of complete sections
  pub readonly incomplete: PathFrames = PathFrames(),  // where the others may have run
  pub readonly frames_with_unknown: Ranges = Ranges(),
}
  claim every _, ticks in @complete { ticks > 0 }

pub fn Samples.new() -> Samples { Samples {} }

// Call it as the section closes, since a later loss didn't cut it.
pub fn Samples.add(edit self, section: Section, frames: Frames) {
  // An incomplete section adds to no total.
  claim if not section.is_complete { identical(@complete, old @complete) }

  // A complete one adds its own ticks on a watched thread to its path, each in its frame, and
  // changes no other total.
  claim every cell: Cell {
    @ticks(cell) - (old self).ticks(cell)
      == if section.is_complete and cell.path == section.path {
        section.own.sum(span => if span.is_watched { frames.ticks_in(cell.frame, span) } else { 0 })
      } else {
        0
      }
  }

  // A frame stops counting for a path just if an incomplete section with it may have run there, on
  // a watched thread.
  claim every cell: Cell {
    @is_left_out(cell, frames)
      == ((old self).is_left_out(cell, frames)
        or (not section.is_complete
          and cuts.stands_for(section, cell.path)
          and cuts.may_have_run_watched(section, frames, cell.frame)))
  }

  claim every frame: Int {
    @has_unknown(frame, frames)
      == ((old self).has_unknown(frame, frames)
        or (cuts.stands_for_unknown(section) and cuts.may_have_run(section, frames, frame)))
  }

  if section.is_complete {
    for span in section.own {
      if span.is_watched { @count(section.path, span, frames) }
    }
  }

  if cuts.has_unknown_path(section) {
    @frames_with_unknown.add_all(cuts.possible_frames(section, frames))
  }

  if not section.is_complete {
    @incomplete.add(cuts.paths_of(section), cuts.possible_watched_frames(section, frames))
  }
}

pub spec fn Samples.ticks(self, cell: Cell) -> Int { @complete.get(cell) else 0 }

pub spec fn Samples.has_run(self, path: PathId) -> Bool {
  any cell, _ in @complete { cell.path == path }
}

// Nothing runs in an empty frame, though a range may pass over it.
pub spec fn Samples.is_left_out(self, cell: Cell, frames: Frames) -> Bool {
  @incomplete.holds(cell.path, cell.frame) and not frames.is_empty(cell.frame)
}

pub spec fn Samples.has_unknown(self, frame: Int, frames: Frames) -> Bool {
  @frames_with_unknown.holds(frame) and not frames.is_empty(frame)
}

fn Samples.count(edit self, path: PathId, span: Span, frames: Frames) {
  claim every cell: Cell {
    @ticks(cell) - (old self).ticks(cell)
      == if cell.path == path { frames.ticks_in(cell.frame, span) } else { 0 }
  }

  shares = frames.split(span)
  for at, share in shares {
    invariant every cell: Cell {
      @ticks(cell) - (old self).ticks(cell)
        == if cell.path == path {
          shares[..at].count(done => done.frame == cell.frame) * frames.ticks_in(cell.frame, span)
        } else {
          0
        }
    }

    @complete.get_or_insert(Cell { frame: share.frame, path }, 0) += share.ticks
  }
}
