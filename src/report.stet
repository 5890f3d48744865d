// Writes a comparison for a person to read.
import unicode
import ./comparison { Comparison, Row, Verdict }

pub fn text(comparison: Comparison, top: Int) -> Text {
  verdicts = comparison.verdicts
  summary(verdicts)
    + "\n"
    + if not verdicts.has(:slow) and not verdicts.has(:ordinary) {
      "There are no whole frames to compare.\n"
    } else if not verdicts.has(:slow) {
      "None of the compared frames missed the deadline.\n"
    } else if not verdicts.has(:ordinary) {
      "All of the compared frames missed the deadline, so there's nothing to contrast them with.\n"
    } else if comparison.ranking.is_empty() {
      "No path grew in the slow frames.\n"
    } else {
      ranking_table(comparison.ranking, top)
    }
}

fn summary(verdicts: [Verdict]) -> Text {
  var text = "Compared {count_frames(verdicts, :slow, "slow frame")}"
    + " with {count_frames(verdicts, :ordinary, "ordinary frame")}.\n"
  if verdicts.has(:has_loss) {
    text.add("Left out {count_frames(verdicts, :has_loss, "frame")} with lost lines.\n")
  }

  if verdicts.has(:has_unknown) {
    frames = count_frames(verdicts, :has_unknown, "frame")
    text.add("Left out {frames} with unknown callers (see --keep-unknown).\n")
  }

  text
}

fn count_frames(verdicts: [Verdict], kind: Verdict, noun: Str) -> Text {
  verdicts.count(verdict => verdict == kind).with_noun(noun, "{noun}s")
}

fn ranking_table(ranking: [Row], top: Int) -> Text {
  var cells: List<List<Text>> = [["growth", "slow", "ordinary", "path (mean own ticks per frame)"]]
  for row in ranking[..min(top, ranking.size)] {
    cells.push(["+{tenths(row.growth())}", tenths(row.slow), tenths(row.ordinary), row.path])
  }

  var text = unicode.format_table(cells, [:right, :right, :right])
  if ranking.size > top { text.add("and {ranking.size - top} more (see --top)\n") }
  text
}

fn tenths(amount: i128) -> Text {
  require amount >= 0

  "{amount / 10}.{amount % 10}"
}
