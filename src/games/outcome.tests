// Runs the program on a generated game. The other tests in this folder compare the outcome with the
// truth about the game.
import ../comparison { Comparison, compare }
import ../folded { Folded }
import ../hitches { Explanation, Limits, explain }
import ../samples { Samples }
import ../sections { Section, Span }
import ../trace { read_all }
import ../verdicts { Judged, Rules, Verdict }
import ./game { Game }

// A section as the program reported it, with its own ticks listed one by one.
pub data Seen {
  number: Int,
  path: Text,
  is_complete: Bool,
  own: List<Int>,
  possible_paths: List<Text>,  // its own, and those that are hidden in it
  possible_spans: List<Span>,
}

pub data Outcome {
  seen: List<Seen>,
  folded: Text,
  verdicts: List<Verdict>,
  comparison: Comparison,  // with its whole lists
  hitches: Explanation,
}

pub const usual_limits = Limits { frames: 5, paths: 3 }

pub fn read_game(
  played: Game,
  rules: Rules = Rules { deadline: 10 },
  limits: Limits = usual_limits,
  thread: Text? = none,
) -> Outcome {
  var closed = List<Section>(), folded = Folded(), samples = Samples()
  replay = read_all(played.trace(), thread, (section, frames) => {
    closed.push(section)
    samples.add(section, frames)
  })

  for section in closed { folded.add(section) }
  seen = closed.map(section => Seen {
    number: section.number,
    path: replay.paths.text(section.path),
    is_complete: section.is_complete,
    own: section.own.flat_map(span => List.filled_by(span.to - span.from, i => span.from + i)),
    possible_paths: [replay.paths.text(section.path)]
      + (section.hidden else []).map(hidden => replay.paths.text(hidden.path)),
    possible_spans: section.own + section.unseen,
  })

  judged = Judged(samples, replay, rules)
  Outcome {
    seen,
    folded: folded.text(judged.paths),
    verdicts: judged.verdicts,
    comparison: compare(judged, Int.max_value()),
    hitches: explain(judged, limits),
  }
}

test "whatever is lost, a section is either exact or marked" (seed: u32) {
  played = game.play(seed, 150, each(1, 5, 20))
  seen = read_game(played).seen
  for section in seen {
    running = played.sections[section.number].running
    expect section.path == played.path(section.number)
    expect section.is_complete == played.is_complete(section.number)
    expect section.own.all(tick => running.has(tick))
    if section.is_complete {
      expect (section.own + played.children_ticks(section.number)).sorted() == running
    }
  }

  for number, _ in played.sections {
    parts = seen.filter(section => section.number == number)
    ticks = parts.flat_map(part => part.own)
    expect Set.of(ticks).size == ticks.size
    if played.is_complete(number) { expect parts.size == 1 }
    if not played.has_lost_any(number, number) { expect parts.size >= 1 }
  }
}
