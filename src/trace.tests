// Compares the program with the truth about generated games.
import ./comparison { Cause, Excerpt, Hitch, Limits, Row, Rules, SlowFrame, Verdict }
import ./folded { Folded }
import ./games/game { Game }
import ./games/outcome { Seen, read_game }

// Reads a whole trace as the commands do.
pub fn read_all(trace: [u8], thread: Text? = none, on_section: fn(Section, Frames)) -> Replay {
  var reader = Reader(thread)
  for line in trace.split('\n') { reader.add_line(line, on_section) }
  reader.finish(on_section)
}

type Steps = Int where 0 <= it <= 150

test "with no loss, each folded line has its running time less its children's" (
  seed: u32,
  steps: Steps,
) {
  played = game.play(seed, steps, 0)
  var totals = Map<Text, Int>()
  for number, section in played.sections {
    mark = if section.end_line is none { ";[incomplete]" } else { "" }
    totals.get_or_insert(played.path(number) + mark, 0) += section.running.size
      - played.children_ticks(number).size
  }

  expect read_game(played).folded
    == totals.keys().sorted().map(path => "{path} {totals[path]}\n").join("")
}

data PlainFrame { number: Int, from: Int, to: Int, verdict: Verdict }

fn may_have_run(frame: PlainFrame, section: Seen) -> Bool {
  section.possible_spans.any(span => max(span.from, frame.from) < min(span.to, frame.to))
}

fn plain_frames(played: Game, seen: [Seen], rules: Rules) -> List<PlainFrame> {
  starts = played.frame_starts()
  List.filled_by(starts.size - 1, i => {
    var frame = PlainFrame {
      number: starts[i].number,
      from: starts[i].tick,
      to: starts[i + 1].tick,
      verdict: :ordinary,
    }

    has_unknown = seen.any(
      section => may_have_run(frame, section)
        and section.possible_paths.any(path => path.starts_with("["))
    )
    if frame.to - frame.from > rules.deadline { frame.verdict = :slow }
    if has_unknown and not rules.keep_unknown { frame.verdict = :has_unknown }
    if played.has_lost_any(starts[i].number, starts[i + 1].number) { frame.verdict = :has_loss }
    frame
  })
}

// The ticks are the game's. Which cut sections may have run is the program's word, and
// comparison.tests checks that against the game.
data PlainPath {
  text: Text,
  own_ticks: List<Int>,
  open_ticks: List<Int>,  // of the sections that never ended, and had no line lost since they began
  cut: List<Seen>,
}

fn plain_paths(played: Game, seen: [Seen], thread: Text?) -> List<PlainPath> {
  cut = seen.filter(section => not section.is_complete and not played.is_left_open(section.number))
  var by_path = Map<Text, PlainPath>()
  for number, _ in played.sections {
    text = played.path(number)
    edit path = by_path.get_or_insert_by(text, () => PlainPath {
      text,
      own_ticks: [],
      open_ticks: [],
      cut: cut.filter(section => section.possible_paths.has(text)),
    })

    if played.is_complete(number) { path.own_ticks.append(played.own_ticks_on(number, thread)) }
    if played.is_left_open(number) { path.open_ticks.append(played.own_ticks_on(number, thread)) }
  }

  by_path.values().sorted_by(path => path.text[..])
}

fn PlainPath.counts(self, frame: PlainFrame) -> Bool {
  not @cut.any(section => may_have_run(frame, section))
    and not @open_ticks.any(tick => frame.from <= tick < frame.to)
}

fn PlainPath.ticks_in(self, frame: PlainFrame) -> Int {
  @own_ticks.count(tick => frame.from <= tick < frame.to)
}

fn PlainPath.mean(self, frames: [PlainFrame], kind: Verdict) -> Int? {
  counted = frames.filter(frame => frame.verdict == kind and @counts(frame))
  ticks = counted.sum(frame => @ticks_in(frame))
  (F64(ticks * 10) / F64(counted.size)).round().to_int()
}

test "the comparison matches a plain one" (seed: u32, keep_unknown: Bool) {
  played = game.play(seed, 150, each(0, 2))
  rules = Rules { deadline: 10, keep_unknown }
  thread: Text? = each(none, "thread-0")
  outcome = read_game(played, rules, thread: thread)
  frames = plain_frames(played, outcome.seen, rules)
  var rows = List<Row>(), not_compared = List<Text>()
  verdicts = frames.map(frame => frame.verdict)
  for path in plain_paths(played, outcome.seen, thread) {
    if path.mean(frames, :slow) is some(slow) and path.mean(frames, :ordinary) is some(ordinary) {
      if slow > ordinary { rows.push(Row { path: path.text, slow, ordinary }) }
    } else if verdicts.has(:slow) and verdicts.has(:ordinary) {
      not_compared.push(path.text)
    }
  }

  expect outcome.comparison.verdicts == verdicts + [Verdict.unfinished]
  expect outcome.comparison.ranking == rows.sorted_by(row => row.ordinary - row.slow)
  expect outcome.comparison.not_compared == not_compared
}

// A slow frame, with all the paths that grew in it and all that weren't compared.
data PlainHitch { frame: SlowFrame, grown: List<Row>, not_compared: List<Text> }

// Longest first, and then earliest.
fn plain_hitches(frames: [PlainFrame], paths: [PlainPath], deadline: Int) -> List<PlainHitch> {
  if not frames.any(frame => frame.verdict == :ordinary) { return [] }

  var hitches = List<PlainHitch>()
  for index, frame in frames {
    if frame.verdict != :slow { continue }
    var grown = List<Row>(), not_compared = List<Text>()
    for path in paths {
      if path.counts(frame) and path.mean(frames, :ordinary) is some(ordinary) {
        slow = path.ticks_in(frame) * 10
        if slow > ordinary { grown.push(Row { path: path.text, slow, ordinary }) }
      } else {
        not_compared.push(path.text)
      }
    }

    length = frame.to - frame.from
    overrun = length - deadline
    hitches.push(PlainHitch {
      frame: SlowFrame { index, number: frame.number, start: frame.from, length, overrun },
      grown: grown.sorted_by(row => row.ordinary - row.slow),
      not_compared,
    })
  }

  hitches.sorted_by(hitch => (-hitch.frame.length, hitch.frame.number))
}

fn PlainHitch.cause(self) -> Text? {
  row = try @grown.first()
  if row.slow - row.ordinary >= @frame.overrun * 5 { row.path } else { none }
}

fn plain_causes(hitches: [PlainHitch], paths: [PlainPath]) -> List<Cause> {
  var causes = List<Cause>()
  for path in paths {
    caused = hitches.filter(hitch => hitch.cause() == path.text).map(hitch => hitch.frame)
    worst = caused.min_by(frame => (-frame.length, frame.number)) else continue
    overrun = caused.sum(frame => frame.overrun)
    causes.push(Cause { path: path.text, frames: caused.size, overrun, worst })
  }

  causes.sorted_by(cause => (-cause.frames, -cause.overrun))
}

fn excerpt<T: Copy>(items: [T], limit: Int) -> Excerpt<T> {
  Excerpt { shown: copy items.first_items(limit), total: items.size }
}

test "the slow frames are explained as a plain version explains them" (
  seed: u32,
  keep_unknown: Bool,
) {
  played = game.play(seed, 150, each(0, 2))
  rules = Rules { deadline: each(4, 10), keep_unknown }
  limits = each(Limits { frames: 2, paths: 1 }, Limits { frames: 150, paths: 4 })
  thread: Text? = each(none, "thread-0")
  outcome = read_game(played, rules, limits, thread)
  paths = plain_paths(played, outcome.seen, thread)
  hitches = plain_hitches(plain_frames(played, outcome.seen, rules), paths, rules.deadline)
  expect outcome.hitches.verdicts == outcome.comparison.verdicts
  expect outcome.hitches.causes == plain_causes(hitches, paths)
  expect outcome.hitches.without_cause == hitches.count(hitch => hitch.cause() is none)

  cut = hitches.map(hitch => Hitch {
    frame: hitch.frame,
    grown: excerpt(hitch.grown, limits.paths),
    not_compared: excerpt(hitch.not_compared, limits.paths),
  })

  expect outcome.hitches.longest == excerpt(cut, limits.frames)
}

test "--thread compares the same frames, and no fewer paths" (seed: u32) {
  played = game.play(seed, 150, each(0, 2, 5))
  whole = read_game(played)
  part = read_game(played, thread: "thread-0")
  expect part.comparison.verdicts == whole.comparison.verdicts
  expect part.comparison.not_compared.all(path => whole.comparison.not_compared.has(path))
  expect part.hitches.longest.shown.map(hitch => hitch.frame)
    == whole.hitches.longest.shown.map(hitch => hitch.frame)
}

test "a path isn't compared in a frame where it ran incomplete on the thread" (seed: u32) {
  played = game.play(seed, 150, each(0, 2, 5))
  rules = Rules { deadline: 4, keep_unknown: true }
  hitches = read_game(played, rules, Limits { frames: 150, paths: 150 }, "thread-0").hitches
  for number, _ in played.sections {
    if played.is_complete(number) { continue }
    for tick in played.own_ticks_on(number, "thread-0") {
      hitch = hitches.longest.shown.first_where(
        shown => shown.frame.start <= tick < shown.frame.start + shown.frame.length
      ) else continue
      if played.has_sign_of(number, tick) {
        expect hitch.not_compared.shown.has(played.path(number))
      }
    }
  }
}

// Folds the frame as the command does, with just the frames that have started as each section
// closes.
fn fold_frame(played: Game, number: Int) -> Text {
  var folded = Folded()
  replay =
    read_all(played.trace(), (section, frames) => folded.add_in_frame(section, frames, number))
  folded.text(replay.paths)
}

// Each tick that's charged, with the label of its folded line. After a loss, which ticks were seen
// in a cut section is the program's word.
fn plain_charges(played: Game) -> List<(Text, Int)> {
  seen = read_game(played).seen
  has_loss = played.has_lost_any(1, played.lines.size)
  played.sections.keys().flat_map(number => {
    is_complete = played.is_complete(number)
    label = played.path(number) + if is_complete { "" } else { ";[incomplete]" }
    ticks = if is_complete or not has_loss {
      played.own_ticks(number)
    } else {
      seen.filter(part => part.number == number).flat_map(part => part.own)
    }

    ticks.map(tick => (label, tick))
  })
}

// Which marks have a line with 0 is left to the next test.
test "a frame is folded as a plain version folds it" (seed: u32, steps: Steps) {
  played = game.play(seed, steps, each(0, 2, 10))
  charges = plain_charges(played)
  starts = played.frame_starts()
  for at, start in starts {
    end = starts.get(at + 1)?.tick else Int.max_value()
    var totals = Map<Text, Int>()
    for (label, tick) in charges {
      if start.tick <= tick < end { totals.increment(label) }
    }

    folded = fold_frame(played, start.number)
    for path in marked_paths(folded) { _ = totals.get_or_insert("{path};[incomplete]", 0) }
    expect folded == totals.keys().sorted().map(label => "{label} {totals[label]}\n").join("")
  }
}

test "a frame marks the paths that were cut in it or may have run incomplete, and no others" (
  seed: u32,
) {
  played = game.play(seed, 100, each(0, 2, 10), stops_anywhere: true)
  paths = plain_paths(played, read_game(played).seen, none)
  cut = played.sections.keys().filter(number => not played.is_complete(number))
  cutting_lines = Map.of(cut, number => (number, played.lines_that_cut(number)))
  shown_ticks = Map.of(cut, number => {
    (number, played.own_ticks(number).filter(tick => played.has_sign_of(number, tick)))
  })

  starts = played.frame_starts()
  for at, start in starts {
    end = starts.get(at + 1) else played.lines[played.lines.size - 1]
    lost = played.lines[start.number..end.number].filter(line => line.is_lost)
    marked = marked_paths(fold_frame(played, start.number))

    // What the game knows to have been cut in the frame, or to have run in it.
    for number in cut {
      if cutting_lines[number].any(line => start.number < line < end.number)
          or shown_ticks[number].any(tick => start.tick <= tick < end.tick) {
        expect marked.has(played.path(number))
      }
    }

    // A path that hitches wouldn't compare is marked. Any other mark needs a loss in the frame,
    // and a section that had begun by then and hadn't been seen to end.
    frame = PlainFrame { number: start.number, from: start.tick, to: end.tick, verdict: :slow }
    for path in paths {
      if not path.counts(frame) {
        expect marked.has(path.text)
      } else if marked.has(path.text) {
        expect cut.any(
          number => played.path(number) == path.text
            and lost.any(
              line => number <= line.number
                and not played.lines[..line.number].any(
                  earlier => not earlier.is_lost and earlier.text.ends_with(" end {number}")
                )
            )
        )
      }
    }
  }
}

fn marked_paths(folded: Str) -> List<Text> {
  ticks_by_label(folded).keys().filter_map(label => Text(try label.strip_suffix(";[incomplete]")))
}

fn ticks_by_label(folded: Str) -> Map<Text, Int> {
  var ticks = Map<Text, Int>()
  for line in folded.lines() {
    (label, some(count)) = line.cut_last(' ') else panic("a folded line ends with its ticks")
    ticks[label] = count.to_int() else panic("a folded line ends with its ticks")
  }

  ticks
}

test "the frames add up to the whole fold, less what came before the first" (seed: u32) {
  played = game.play(seed, 150, each(0, 2, 10))
  starts = played.frame_starts()
  var left = ticks_by_label(read_game(played).folded)
  for start in starts {
    for label, ticks in ticks_by_label(fold_frame(played, start.number)) { left[label] -= ticks }
  }

  for (label, tick) in plain_charges(played) {
    if tick < starts[0].tick { left[label] -= 1 }
  }

  expect left.all((_, ticks) => ticks == 0)
}

test "a path has the ticks in a folded frame that hitches shows" (seed: u32, keep_unknown: Bool) {
  played = game.play(seed, 150, each(0, 2))
  rules = Rules { deadline: each(4, 10), keep_unknown }
  for hitch in read_game(played, rules, Limits { frames: 150, paths: 150 }).hitches.longest.shown {
    folded = ticks_by_label(fold_frame(played, hitch.frame.number))
    for row in hitch.grown.shown {
      expect folded[row.path] * 10 == row.slow and not folded.has("{row.path};[incomplete]")
    }
  }
}
