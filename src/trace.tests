// Reads a whole trace as the commands do, for the tests of other modules.
pub fn read_all(trace: [u8], thread: Text? = none, on_section: fn(Section, Frames)) -> Replay {
  var reader = Reader(thread)
  for line in trace.split('\n') { reader.add_line(line, on_section) }
  reader.finish(on_section)
}
