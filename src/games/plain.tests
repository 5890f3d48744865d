// A game's frames and paths, worked out a tick at a time, for the plain versions of the commands.
import ../growths { Growth }
import ../verdicts { Rules, Verdict }
import ./game { Game }
import ./outcome { Seen }

pub data PlainFrame { number: Int, from: Int, to: Int, verdict: Verdict }

fn may_have_run(frame: PlainFrame, section: Seen) -> Bool {
  section.possible_spans.any(span => max(span.from, frame.from) < min(span.to, frame.to))
}

pub fn plain_frames(played: Game, seen: [Seen], rules: Rules) -> List<PlainFrame> {
  starts = played.frame_starts()
  List.filled_by(starts.size - 1, i => {
    var frame = PlainFrame {
      number: starts[i].number,
      from: starts[i].tick,
      to: starts[i + 1].tick,
      verdict: :ordinary,
    }

    has_unknown = seen.any(
      section => may_have_run(frame, section)
        and section.possible_paths.any(path => path.starts_with("["))
    )
    if frame.to - frame.from > rules.deadline { frame.verdict = :slow }
    if has_unknown and not rules.keep_unknown { frame.verdict = :has_unknown }
    if played.has_lost_any(starts[i].number, starts[i + 1].number) { frame.verdict = :has_loss }
    frame
  })
}

// The ticks are the game's. Which cut sections may have run is the program's word, and
// comparison.tests checks that against the game.
pub data PlainPath {
  text: Text,
  own_ticks: List<Int>,
  open_ticks: List<Int>,  // of the sections that never ended, and had no line lost since they began
  cut: List<Seen>,
}

pub fn plain_paths(played: Game, seen: [Seen], thread: Text?) -> List<PlainPath> {
  cut = seen.filter(section => not section.is_complete and not played.is_left_open(section.number))
  var by_path = Map<Text, PlainPath>()
  for number, _ in played.sections {
    text = played.path(number)
    edit path = by_path.get_or_insert_by(text, () => PlainPath {
      text,
      own_ticks: [],
      open_ticks: [],
      cut: cut.filter(section => section.possible_paths.has(text)),
    })

    if played.is_complete(number) { path.own_ticks.append(played.own_ticks_on(number, thread)) }
    if played.is_left_open(number) { path.open_ticks.append(played.own_ticks_on(number, thread)) }
  }

  by_path.values().sorted_by(path => path.text[..])
}

pub fn PlainPath.counts(self, frame: PlainFrame) -> Bool {
  not @cut.any(section => may_have_run(frame, section))
    and not @open_ticks.any(tick => frame.from <= tick < frame.to)
}

pub fn PlainPath.ticks_in(self, frame: PlainFrame) -> Int {
  @own_ticks.count(tick => frame.from <= tick < frame.to)
}

pub fn PlainPath.mean(self, frames: [PlainFrame], kind: Verdict) -> Int? {
  counted = frames.filter(frame => frame.verdict == kind and @counts(frame))
  ticks = counted.sum(frame => @ticks_in(frame))
  (F64(ticks * 10) / F64(counted.size)).round().to_int()
}

// Each growth comes with its amount, as the plain version worked it out. Equal ones keep their
// order.
pub fn largest_first(grown: [(Int, Growth)]) -> List<(Int, Growth)> {
  grown.sorted_by(((amount, _)) => -amount)
}
