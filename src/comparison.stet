// Ranks the paths whose mean is larger in the slow frames than in the ordinary ones.
import ./call_paths { PathId }
import ./excerpts { Excerpt }
import ./growths { Growth }
import ./means { has_means, mean_of, means_by_path, no_ticks_without_a_run, without_means }
import ./verdicts { Judged }

pub data Comparison {
  ranking: Excerpt<Growth> = Excerpt {},
  not_compared: Excerpt<Text> = Excerpt {},  // the paths that have no slow mean, or no ordinary one
}

pub fn compare(judged: Judged, top: Int) -> Comparison {
  claim result.ranking.is_start_of(whole_ranking(judged), top)
  claim result.not_compared.is_start_of(all_not_compared(judged), top)

  Comparison {
    ranking: Excerpt.of(whole_ranking(judged), top),
    not_compared: Excerpt.of(all_not_compared(judged), top),
  }
}

fn whole_ranking(judged: Judged) -> List<Growth> {
  // The ranking has just the paths whose mean grew, with the largest growth first.
  claim every growth in result {
    growth.exact_amount() > 0 and any path: PathId {
      is_growth_in_mean(judged, growth, path) and growth.path == judged.paths.text(path)
    }
  }

  claim every path: PathId {
    if has_grown(judged, path) {
      any growth in result {
        is_growth_in_mean(judged, growth, path) and growth.path == judged.paths.text(path)
      }
    }
  }

  claim is_ranked(result)

  ordinary_means = means_by_path(judged, :ordinary)
  slow_means = means_by_path(judged, :slow)
  var growths = List<Growth>()
  for path, slow in slow_means {
    invariant every done, mean in slow_means {
      if not _rest.has(done) and ordinary_means.get(done) is some(ordinary) {
        any growth in growths {
          growth.slow == :mean(mean)
            and growth.ordinary == ordinary
            and growth.path == judged.paths.text(done)
        }
      }
    }

    invariant every growth in growths {
      any done: PathId {
        is_growth_in_mean(judged, growth, done) and growth.path == judged.paths.text(done)
      }
    }

    ordinary = ordinary_means.get(path) else continue
    growths.push(Growth { path: judged.paths.text(path), slow: :mean(slow), ordinary })
  }

  prove every path: PathId {
    if has_grown(judged, path) { slow_means.has(path) and ordinary_means.has(path) }
  } by {
    no_ticks_without_a_run(judged, path, :slow)
  }

  ranked(growths)
}

fn all_not_compared(judged: Judged) -> List<Text> {
  // No path is dropped without a word, and none that could be ranked is listed instead.
  claim if judged.verdicts.has(:slow) and judged.verdicts.has(:ordinary) {
    every path: PathId {
      has_means(judged, path) or result.has(judged.paths.text(path))
    }
  } else {
    result.is_empty()
  }

  claim every text in result {
    any path: PathId {
      not has_means(judged, path) and text == judged.paths.text(path)
    }
  }

  without_means(judged).map(path => judged.paths.text(path)).sorted()
}

spec fn is_growth_in_mean(judged: Judged, growth: Growth, path: PathId) -> Bool {
  has_means(judged, path)
    and growth.slow is :mean(slow)
    and slow == mean_of(judged, path, :slow)
    and growth.ordinary == mean_of(judged, path, :ordinary)
}

spec fn has_grown(judged: Judged, path: PathId) -> Bool {
  has_means(judged, path) and mean_of(judged, path, :slow) > mean_of(judged, path, :ordinary)
}

spec fn is_ranked(growths: [Growth]) -> Bool {
  every i in 1..growths.size { growths[i - 1].exact_amount() >= growths[i].exact_amount() }
}

fn ranked(growths: [Growth]) -> List<Growth> {
  claim is_permutation(result, growths.filter(growth => growth.exact_amount() > 0))
  claim every growth in result { growth.exact_amount() > 0 }
  claim every growth in growths { growth.exact_amount() <= 0 or result.has(growth) }
  claim is_ranked(result)

  var ranking = growths.filter(growth => growth.amount() > 0)
  ranking.sort_with((growth, other) => growth.rank().is_above(other.rank()))
  ranking
}
