import ./trace { read_all }

// Reads a whole trace and judges its frames, as `compare` and `hitches` do.
pub fn judge_trace(lines: Str, rules: Rules = Rules { deadline: 10 }) -> Judged {
  var samples = Samples()
  replay = read_all(lines, (section, frames) => samples.add(section, frames))
  Judged(samples, replay, rules)
}
