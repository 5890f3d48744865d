// The start of a list, and how long the whole of it is. --top and --paths cut lists to these.
pub data Excerpt<T> { shown: List<T> = [], total: Int = 0 }

pub fn Excerpt.of<T>(take items: List<T>, limit: Int) -> Excerpt<T> {
  total = items.size
  items.truncate(limit)
  Excerpt { shown: items, total }
}

pub fn Excerpt.is_empty(self) -> Bool { @total == 0 }

pub fn Excerpt.count_not_shown(self) -> Int { @total - @shown.size }

pub spec fn Excerpt.is_start_of(self, items: [T], limit: Int) -> Bool {
  @total == items.size and @shown.size == min(limit, items.size) and @shown.is_prefix_of(items)
}

test "an excerpt has the first items, and counts the others" {
  items: List<Int> = [7, 8, 9]
  expect Excerpt.of(items, 2) == Excerpt { shown: [7, 8], total: 3 }
  expect Excerpt.of(items, 2).count_not_shown() == 1
  expect Excerpt.of(items, each(3, 4)) == Excerpt { shown: items, total: 3 }
}
