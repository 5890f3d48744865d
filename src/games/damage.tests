// Traces that no game would write have to be refused, or read without harm.
import random
import ../comparison { compare }
import ../hitches { explain }
import ../records
import ../samples { Samples }
import ../sections { Section }
import ../trace { BadLine, Reader, read_all }
import ../verdicts { Judged, Rules }
import ./game
import ./harm
import ./outcome { usual_limits }

fn expect_harmless(lines: [[u8]]) {
  var closed = List<Section>(), samples = Samples()
  replay = read_all(lines.join("\n"), (section, frames) => {
    closed.push(section)
    samples.add(section, frames)
  })

  judged = Judged(samples, replay, Rules { deadline: 10 })
  _ = compare(judged, 20)
  _ = explain(judged, usual_limits)
  harm.expect_no_harm(lines.filter_map(line => records.parse(line)), closed)
}

test "a damaged trace is refused, or read without harm" (seed: u32, changes: List<(u16, u8)>) {
  var bytes = game.play(seed, 60, 10).trace().into_bytes()
  for (position, digit) in changes {
    // Changing a digit keeps a line well formed, so the damage reaches the replay.
    at = Int(position) % bytes.size
    bytes[at] = if bytes[at].is_digit() { '0' + digit % 10 } else { digit }
  }

  // The lines before a bad one are a trace too.
  lines = bytes.split('\n').list()
  expect_harmless(lines) catch BadLine(bad) { expect_harmless(lines[..bad.line_number - 1]) }
}

// Tries lines at random, with no game behind them, and keeps each that the program accepts.
fn accepted_lines(seed: Int) -> List<Text> {
  var rng = random.new(seed), reader = Reader(), lines = List<Text>(), last_number = 0
  for tick in 0..200 {
    number = last_number + if rng.below(8) == 0 { 2 } else { 1 }
    named = max(number - 1 - rng.below(10), 1)
    event = match rng.below(20) {
      0 => "frame"
      1 => "begin - a"
      2..=8 => "begin {named} b"
      9..=12 => "end {named}"
      13..=16 => "pause {named}"
      else => "resume {named}"
    }

    line = "{number} {tick} thread-{rng.below(2)} {event}"
    var attempt = copy reader
    attempt.add_line(line, (_, _) => {}) catch BadLine(_) { continue }
    reader = attempt
    last_number = number
    lines.push(line)
  }

  lines
}

test "no run of lines that's accepted does harm" (seed: u32) {
  lines = accepted_lines(seed)
  expect_harmless(lines.map(line => line.bytes))
}
