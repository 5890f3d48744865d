import ./trace { read_all }

// Reads a whole trace and judges its frames, as `compare` and `hitches` do.
pub fn judge_trace(lines: Str, rules: Rules = Rules { deadline: 10 }) -> Judged {
  var samples = Samples()
  replay = read_all(lines, (section, frames) => samples.add(section, frames))
  Judged(samples, replay, rules)
}

test "a frame is slow only if it's longer than the deadline" {
  expect judge_trace("1 0 t frame\n2 10 t frame\n3 21 t frame").verdicts
    == [:ordinary, :slow, :unfinished]
}
