// Ranks the paths whose mean is larger in the slow frames than in the ordinary ones.
import ./call_paths { PathId }
import ./excerpts { Excerpt }
import ./means { has_means, mean_of, means_by_path, no_ticks_without_a_run, without_means }
import ./verdicts { Judged }

// The mean of a path's own ticks in each kind of frame, in tenths of a tick.
pub data Row { path: Text, slow: i128, ordinary: i128 }

pub fn Row.growth(self) -> i128 { @slow - @ordinary }

pub data Comparison {
  ranking: Excerpt<Row> = Excerpt {},
  not_compared: Excerpt<Text> = Excerpt {},  // the paths that have no slow mean, or no ordinary one
}

pub fn compare(judged: Judged, top: Int) -> Comparison {
  claim result.ranking.is_start_of(whole_ranking(judged), top)
  claim result.not_compared.is_start_of(all_not_compared(judged), top)

  Comparison {
    ranking: Excerpt.of(whole_ranking(judged), top),
    not_compared: Excerpt.of(all_not_compared(judged), top),
  }
}

fn whole_ranking(judged: Judged) -> List<Row> {
  // The ranking has just the paths whose mean grew, with the largest growth first.
  claim every row in result {
    row.slow > row.ordinary and any path: PathId {
      is_row(judged, row, path) and row.path == judged.paths.text(path)
    }
  }

  claim every path: PathId {
    if has_grown(judged, path) {
      any row in result {
        is_row(judged, row, path) and row.path == judged.paths.text(path)
      }
    }
  }

  claim is_ranked(result)

  ordinary_means = means_by_path(judged, :ordinary)
  slow_means = means_by_path(judged, :slow)
  var rows = List<Row>()
  for path, slow in slow_means {
    invariant every done, mean in slow_means {
      if not _rest.has(done) and ordinary_means.get(done) is some(ordinary) {
        any row in rows {
          row.slow == mean and row.ordinary == ordinary and row.path == judged.paths.text(done)
        }
      }
    }

    invariant every row in rows {
      any done: PathId {
        is_row(judged, row, done) and row.path == judged.paths.text(done)
      }
    }

    ordinary = ordinary_means.get(path) else continue
    rows.push(Row { path: judged.paths.text(path), slow, ordinary })
  }

  prove every path: PathId {
    if has_grown(judged, path) { slow_means.has(path) and ordinary_means.has(path) }
  } by {
    no_ticks_without_a_run(judged, path, :slow)
  }

  rank(rows)
}

fn all_not_compared(judged: Judged) -> List<Text> {
  // No path is dropped without a word, and none that could be ranked is listed instead.
  claim if judged.verdicts.has(:slow) and judged.verdicts.has(:ordinary) {
    every path: PathId {
      has_means(judged, path) or result.has(judged.paths.text(path))
    }
  } else {
    result.is_empty()
  }

  claim every text in result {
    any path: PathId {
      not has_means(judged, path) and text == judged.paths.text(path)
    }
  }

  without_means(judged).map(path => judged.paths.text(path)).sorted()
}

spec fn is_row(judged: Judged, row: Row, path: PathId) -> Bool {
  has_means(judged, path)
    and row.slow == mean_of(judged, path, :slow)
    and row.ordinary == mean_of(judged, path, :ordinary)
}

spec fn has_grown(judged: Judged, path: PathId) -> Bool {
  has_means(judged, path) and mean_of(judged, path, :slow) > mean_of(judged, path, :ordinary)
}

spec fn is_ranked(rows: [Row]) -> Bool {
  every i in 1..rows.size {
    rows[i - 1].slow - rows[i - 1].ordinary >= rows[i].slow - rows[i].ordinary
  }
}

fn rank(rows: [Row]) -> List<Row> {
  claim is_permutation(result, rows.filter(row => row.slow > row.ordinary))
  claim every row in result { row.slow > row.ordinary }
  claim every row in rows { row.slow <= row.ordinary or result.has(row) }
  claim is_ranked(result)

  var ranking = rows.filter(row => row.slow > row.ordinary)
  ranking.sort_by(row => (-row.growth(), row.path[..]))
  ranking
}
