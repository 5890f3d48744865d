// Reads a trace a line at a time, so that it never has to be held in memory.
import ./frames { Frames }
import ./records
import ./replay { Replay }
import ./sections { Section }

pub data BadLine { line_number: Int, problem: Text }
pub data MissingThread { name: Text }

pub type Reader {
  replay: Replay,
  has_seen_watched: Bool = false,
  line_number: Int = 0,
  closed: List<Section> = [],  // empty between calls, and kept to save an allocation for each line
}

pub fn Reader.new(take watched: Text? = none) -> Reader { Reader { replay: Replay(watched) } }

// Passes each section that the line closes to `on_section`, with the frames so far.
pub fn Reader.add_line(edit self, line: [u8], on_section: fn(Section, Frames)) {
  @line_number += 1
  {
    if records.parse(line) is some(record) {
      @replay.apply(record, edit @closed)
      if @replay.watched == record.thread { @has_seen_watched = true }
    }
  } catch e {
    problem = match e {
      records.Malformed(malformed) => malformed.message
      replay.Contradiction(contradiction) => contradiction.message
    }

    fail BadLine { line_number: @line_number, problem }
  }

  for section in @closed { on_section(section, @replay.frames) }
  @closed.clear()
}

// Passes on the sections that never ended. Fails if no line had the watched thread.
pub fn Reader.finish(take self, on_section: fn(Section, Frames)) -> Replay {
  if @replay.watched is some(name) and not @has_seen_watched { fail MissingThread { name } }
  for section in @replay.cut_open_sections() { on_section(section, @replay.frames) }
  @replay
}
