// Adds up sections by call path, in the format that flame graph tools read.
import ./call_paths { CallPaths, PathId }
import ./cuts
import ./frames { Frames }
import ./records { incomplete_mark }
import ./sections { Section, length }

data Line { path: PathId, is_complete: Bool }

pub type Folded {
  ticks: Map<Line, i128> = Map(),
  added: ProofOnly<List<Section>> = proof_only([]),

  // By path, whether `--frame` has given it an incomplete line that needs no ticks. Each loss marks
  // all that a job hides again, and this is quicker to ask than `ticks`.
  is_marked: List<Bool> = [],
}
  // Just the sections and the marks have lines.
  claim every line: Line {
    @ticks.has(line)
      == (@added.any(section => line.holds(section))
        or (not line.is_complete and @is_marked.get(Int(line.path)) == true))
  }
  // A section's own ticks are counted on its line once, and nowhere else.
  claim every line: Line {
    (@ticks.get(line) else 0)
      == @added.sum(section => if line.holds(section) { length(section.own) } else { 0 })
  }

spec fn Line.holds(self, section: Section) -> Bool {
  section.path == @path and section.is_complete == @is_complete
}

pub fn Folded.new() -> Folded {
  claim result.added.is_empty() and result.is_marked.is_empty()

  Folded {}
}

pub fn Folded.add(edit self, section: Section) {
  claim @added == old @added + [section] and @is_marked == old @is_marked

  line = Line { path: section.path, is_complete: section.is_complete }
  @ticks.get_or_insert(line, 0) += section.own_ticks()
  @added = proof_only(@added + [section])
}

// Adds just the part of the section that falls in the frame with this number, if it has one. Call
// it as the section closes, since a later loss didn't cut it. A frame that hasn't started by then
// has none of its ticks.
pub fn Folded.add_in_frame(edit self, section: Section, frames: Frames, number: Int) {
  // The section's line gets its own ticks in that frame, by the same measure as in Samples.add. No
  // other total changes, and only a mark is started for no ticks.
  claim every at, frame in frames.all {
    frame.number != number or every line: Line {
      gain = if line.holds(section) {
        section.own.sum(span => frames.ticks_in(at, span))
      } else {
        0
      }

      (@ticks.get(line) else 0) == ((old @ticks).get(line) else 0) + gain
        and @ticks.has(line)
          == ((old @ticks).has(line) or gain > 0 or line.marks(section, frames, at))
    }
  }

  claim if frames.all.all(frame => frame.number != number) { identical(@ticks, old @ticks) }

  frame = frames.find(number) else return
  ticks = section.own.sum(span => if frames.clip(frame, span) is some(part) {
    i128(part.to - part.from)
  } else {
    0
  })

  if not section.is_complete { @mark_paths(section, frames, frame) }
  if ticks == 0 { return }

  @ticks.get_or_insert(Line { path: section.path, is_complete: section.is_complete }, 0) += ticks
  spec own = section.own.filter_map(span => frames.clip(frame, span))
  prove length(own) == ticks
  @added = proof_only(@added + [Section { ..section, own }])
}

// The section is incomplete, and it or one that's hidden in it has this line's path. It may have
// run in the frame, or a line was lost there since it began.
spec fn Line.marks(self, section: Section, frames: Frames, frame: Int) -> Bool {
  last_lost = frames.all.get(frame)?.last_lost_here else 0
  not @is_complete
    and not section.is_complete
    and ((cuts.stands_for(section, @path) and cuts.may_have_run(section, frames, frame))
      or cuts.had_begun(section, @path, last_lost))
}

// Starts the lines of an incomplete section, and of those that are hidden in it, if they were cut
// in the frame or may have run there.
fn Folded.mark_paths(edit self, section: Section, frames: Frames, at: Int) {
  require not section.is_complete and 0 <= at < frames.all.size
  claim every line: Line {
    (@ticks.get(line) else 0) == ((old @ticks).get(line) else 0)
      and @ticks.has(line) == ((old @ticks).has(line) or line.marks(section, frames, at))
  }

  cuts.for_each_path_in(section, frames, at, path => @mark(path))
}

// Starts the path's incomplete line, with no ticks, unless it has one.
fn Folded.mark(edit self, path: PathId) {
  claim every line: Line {
    (@ticks.get(line) else 0) == ((old @ticks).get(line) else 0)
      and @ticks.has(line)
        == ((old @ticks).has(line) or (line.path == path and not line.is_complete))
  }

  if @is_marked.get(Int(path)) == true { return }

  _ = @ticks.get_or_insert(Line { path, is_complete: false }, 0)
  @is_marked.grow_to(Int(path) + 1, false)
  @is_marked[Int(path)] = true
}

pub fn Folded.text(self, paths: CallPaths) -> Text {
  var text = ""
  for (label, ticks) in @labeled(paths) { text.add("{label} {ticks}\n") }
  text
}

fn Folded.labeled(self, paths: CallPaths) -> List<(Text, i128)> {
  // Each total is listed once.
  claim is_permutation(
    result,
    @ticks.entry_list().map(entry => (entry.key.label(paths), entry.value)),
  )

  var lines = @ticks.map((line, ticks) => (line.label(paths), ticks))
  lines.sort()
  lines
}

// The mark is written as a child of its section, so that the lines under a path still add up to
// all the time that was seen in it.
fn Line.label(self, paths: CallPaths) -> Text {
  claim result == paths.text(@path) + if @is_complete { "" } else { ";[incomplete]" }

  path = paths.text(@path)
  if @is_complete { path } else { "{path};{incomplete_mark}" }
}
