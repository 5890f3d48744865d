// Writes a comparison, or an explanation of the slow frames, for a person to read.
import unicode
import ./comparison { Comparison }
import ./excerpts { Excerpt }
import ./growths { Growth, Tenths }
import ./hitches { Cause, Explanation, Hitch }
import ./verdicts { Overdue, Verdict, has_both_kinds }

pub fn comparison_text(comparison: Comparison, verdicts: [Verdict], overdue: Overdue?) -> Text {
  text = summary(verdicts, overdue) + "\n"
  if not has_both_kinds(verdicts) { return text + why_no_contrast(verdicts) }

  text + findings(comparison) + not_compared_list(comparison.not_compared)
}

pub fn hitches_text(explanation: Explanation, verdicts: [Verdict], overdue: Overdue?) -> Text {
  Explanation { causes, without_cause, longest } = explanation
  var text = summary(verdicts, overdue) + "\n"
  if not has_both_kinds(verdicts) { return text + why_no_contrast(verdicts) }

  text.add(causes_table(causes) + without_cause_line(without_cause))
  for hitch in longest.shown { text.add("\n" + hitch_text(hitch)) }

  more = more_line(longest, "--top")
  if more.is_empty() { text } else { text + "\n" + more }
}

fn why_no_contrast(verdicts: [Verdict]) -> Text {
  if verdicts.has(:slow) {
    "All of the compared frames missed the deadline, so there's nothing to contrast them with.\n"
  } else if verdicts.has(:ordinary) {
    "None of the compared frames missed the deadline.\n"
  } else {
    "There are no whole frames to compare.\n"
  }
}

fn findings(comparison: Comparison) -> Text {
  if not comparison.ranking.is_empty() {
    growth_table(comparison.ranking, "slow", "path (mean own ticks per frame)", "--top")
  } else if comparison.not_compared.is_empty() {
    "No path grew in the slow frames.\n"
  } else {
    "No compared path grew in the slow frames.\n"
  }
}

fn summary(verdicts: [Verdict], overdue: Overdue?) -> Text {
  var text = "Compared {count_frames(verdicts, :slow, "slow frame")}"
    + " with {count_frames(verdicts, :ordinary, "ordinary frame")}.\n"
  if verdicts.has(:has_loss) {
    text.add("Left out {count_frames(verdicts, :has_loss, "frame")} with lost lines.\n")
  }

  if verdicts.has(:has_unknown) {
    frames = count_frames(verdicts, :has_unknown, "frame")
    text.add("Left out {frames} with unknown callers (see --keep-unknown).\n")
  }

  if overdue is some(frame) {
    text.add("Left out frame {frame.number}, which was already {frame.overrun} over")
    text.add(" when the trace ended.\n")
  }

  text
}

fn count_frames(verdicts: [Verdict], kind: Verdict, noun: Str) -> Text {
  verdicts.count(verdict => verdict == kind).with_noun(noun, "{noun}s")
}

fn growth_table(growths: Excerpt<Growth>, slow_title: Str, path_title: Str, option: Str) -> Text {
  var cells: List<List<Text>> = [["growth", slow_title, "ordinary", path_title]]
  for growth in growths.shown {
    slow = match growth.slow {
      :mean(mean) => tenths(mean)
      :in_frame(ticks) => "{ticks}"
    }

    cells.push(["+{tenths(growth.amount())}", slow, tenths(growth.ordinary), growth.path])
  }

  unicode.format_table(cells, [:right, :right, :right]) + more_line(growths, option)
}

fn not_compared_list(paths: Excerpt<Text>) -> Text {
  if paths.is_empty() { return "" }

  "\nNot compared (incomplete in every slow frame, or in every ordinary one):\n"
    + indented(paths.shown)
    + more_line(paths, "--top")
}

// A table replaces what isn't safe to print, so this spells a path just as the ranking does.
// Its empty first column makes the indent.
fn indented(paths: [Text]) -> Text {
  cells: List<List<Text>> = paths.map(path => ["", path])
  unicode.format_table(cells, [])
}

fn causes_table(causes: [Cause]) -> Text {
  if causes.is_empty() { return "" }

  var cells: List<List<Text>> = [["frames", "over", "worst", "cause"]]
  for cause in causes {
    cells.push(["{cause.frames}", "{cause.overrun}", "{cause.worst.number}", cause.path])
  }

  unicode.format_table(cells, [:right, :right, :right])
}

fn without_cause_line(frames: Int) -> Text {
  if frames > 0 { "No single cause in {frames.with_noun("slow frame")}.\n" } else { "" }
}

fn hitch_text(hitch: Hitch) -> Text {
  frame = hitch.frame
  "Frame {frame.number} at tick {frame.start} took {frame.length} ticks, {frame.overrun} over.\n"
    + frame_growths(hitch.grown)
    + frame_not_compared_list(hitch.not_compared)
}

fn frame_growths(grown: Excerpt<Growth>) -> Text {
  if grown.is_empty() { return "No compared path grew.\n" }

  growth_table(grown, "ticks", "path", "--paths")
}

fn frame_not_compared_list(paths: Excerpt<Text>) -> Text {
  if paths.is_empty() { return "" }

  "Not compared:\n" + indented(paths.shown) + more_line(paths, "--paths")
}

fn more_line<T>(list: Excerpt<T>, option: Str) -> Text {
  more = list.count_not_shown()
  if more > 0 { "and {more} more (see {option})\n" } else { "" }
}

fn tenths(amount: Tenths) -> Text {
  require amount >= 0

  "{amount / 10}.{amount % 10}"
}
