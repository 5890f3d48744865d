// Adds up sections by call path, in the format that flame graph tools read.
import ./call_paths { CallPaths, PathId }
import ./records { incomplete_mark }
import ./sections { Section }

data Line { path: PathId, is_complete: Bool }

pub type Folded { ticks: Map<Line, i128> = Map() }

pub fn Folded.new() -> Folded { Folded {} }

pub fn Folded.add(edit self, section: Section) {
  line = Line { path: section.path, is_complete: section.is_complete }
  @ticks.get_or_insert(line, 0) += section.own_ticks()
}

// The mark is written as a child of its section, so that the lines under a path still add up to
// all the time that was seen in it.
pub fn Folded.text(self, paths: CallPaths) -> Text {
  var lines = @ticks.map((line, ticks) => {
    path = paths.text(line.path)
    (if line.is_complete { path } else { "{path};{incomplete_mark}" }, ticks)
  })

  lines.sort()
  var text = ""
  for (path, ticks) in lines { text.add("{path} {ticks}\n") }
  text
}
