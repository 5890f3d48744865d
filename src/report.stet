// Writes a comparison, or an explanation of the slow frames, for a person to read.
import unicode
import ./comparison { Comparison, Row }
import ./excerpts { Excerpt }
import ./hitches { Cause, Explanation, Hitch }
import ./verdicts { Overdue, Verdict, has_both_kinds }

pub fn comparison_text(comparison: Comparison, verdicts: [Verdict], overdue: Overdue?) -> Text {
  text = summary(verdicts, overdue) + "\n"
  if not has_both_kinds(verdicts) { return text + why_no_contrast(verdicts) }

  text + findings(comparison) + not_compared_list(comparison.not_compared)
}

pub fn hitches_text(explanation: Explanation, verdicts: [Verdict], overdue: Overdue?) -> Text {
  Explanation { causes, without_cause, longest } = explanation
  var text = summary(verdicts, overdue) + "\n"
  if not has_both_kinds(verdicts) { return text + why_no_contrast(verdicts) }

  text.add(causes_table(causes) + without_cause_line(without_cause))
  for hitch in longest.shown { text.add("\n" + hitch_text(hitch)) }

  more = more_line(longest, "--top")
  if more.is_empty() { text } else { text + "\n" + more }
}

fn why_no_contrast(verdicts: [Verdict]) -> Text {
  if verdicts.has(:slow) {
    "All of the compared frames missed the deadline, so there's nothing to contrast them with.\n"
  } else if verdicts.has(:ordinary) {
    "None of the compared frames missed the deadline.\n"
  } else {
    "There are no whole frames to compare.\n"
  }
}

fn findings(comparison: Comparison) -> Text {
  if not comparison.ranking.is_empty() {
    ranking_table(comparison.ranking)
  } else if comparison.not_compared.is_empty() {
    "No path grew in the slow frames.\n"
  } else {
    "No compared path grew in the slow frames.\n"
  }
}

fn summary(verdicts: [Verdict], overdue: Overdue?) -> Text {
  var text = "Compared {count_frames(verdicts, :slow, "slow frame")}"
    + " with {count_frames(verdicts, :ordinary, "ordinary frame")}.\n"
  if verdicts.has(:has_loss) {
    text.add("Left out {count_frames(verdicts, :has_loss, "frame")} with lost lines.\n")
  }

  if verdicts.has(:has_unknown) {
    frames = count_frames(verdicts, :has_unknown, "frame")
    text.add("Left out {frames} with unknown callers (see --keep-unknown).\n")
  }

  if overdue is some(frame) {
    text.add("Left out frame {frame.number}, which was already {frame.overrun} over")
    text.add(" when the trace ended.\n")
  }

  text
}

fn count_frames(verdicts: [Verdict], kind: Verdict, noun: Str) -> Text {
  verdicts.count(verdict => verdict == kind).with_noun(noun, "{noun}s")
}

fn ranking_table(ranking: Excerpt<Row>) -> Text {
  var cells: List<List<Text>> = [["growth", "slow", "ordinary", "path (mean own ticks per frame)"]]
  for row in ranking.shown {
    cells.push(["+{tenths(row.growth())}", tenths(row.slow), tenths(row.ordinary), row.path])
  }

  unicode.format_table(cells, [:right, :right, :right]) + more_line(ranking, "--top")
}

fn not_compared_list(paths: Excerpt<Text>) -> Text {
  if paths.is_empty() { return "" }

  "\nNot compared (incomplete in every slow frame, or in every ordinary one):\n"
    + indented(paths.shown)
    + more_line(paths, "--top")
}

// A table replaces what isn't safe to print, so this spells a path just as the ranking does.
// Its empty first column makes the indent.
fn indented(paths: [Text]) -> Text {
  cells: List<List<Text>> = paths.map(path => ["", path])
  unicode.format_table(cells, [])
}

fn causes_table(causes: [Cause]) -> Text {
  if causes.is_empty() { return "" }

  var cells: List<List<Text>> = [["frames", "over", "worst", "cause"]]
  for cause in causes {
    cells.push(["{cause.frames}", "{cause.overrun}", "{cause.worst.number}", cause.path])
  }

  unicode.format_table(cells, [:right, :right, :right])
}

fn without_cause_line(frames: Int) -> Text {
  if frames > 0 { "No single cause in {frames.with_noun("slow frame")}.\n" } else { "" }
}

fn hitch_text(hitch: Hitch) -> Text {
  frame = hitch.frame
  "Frame {frame.number} at tick {frame.start} took {frame.length} ticks, {frame.overrun} over.\n"
    + growth_table(hitch.grown)
    + frame_not_compared_list(hitch.not_compared)
}

fn growth_table(grown: Excerpt<Row>) -> Text {
  if grown.is_empty() { return "No compared path grew.\n" }

  var cells: List<List<Text>> = [["growth", "ticks", "ordinary", "path"]]
  for row in grown.shown {
    cells.push(["+{tenths(row.growth())}", "{row.slow / 10}", tenths(row.ordinary), row.path])
  }

  unicode.format_table(cells, [:right, :right, :right]) + more_line(grown, "--paths")
}

fn frame_not_compared_list(paths: Excerpt<Text>) -> Text {
  if paths.is_empty() { return "" }

  "Not compared:\n" + indented(paths.shown) + more_line(paths, "--paths")
}

fn more_line<T>(list: Excerpt<T>, option: Str) -> Text {
  more = list.count_not_shown()
  if more > 0 { "and {more} more (see {option})\n" } else { "" }
}

fn tenths(amount: i128) -> Text {
  require amount >= 0

  "{amount / 10}.{amount % 10}"
}
