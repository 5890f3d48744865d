// Sets of frames. They're kept as ranges, so that a long wait costs no more than a short one.
//
// - A Range is one run of frames, by their places in the trace.
// - Collect frames in a Ranges. It's quick to add to, but can't be asked what it holds.
// - Turn that into a FrameSet to ask about it. That's in order, and can't be added to.
// - Use a Chosen to count how many frames of one kind, such as the slow ones, each of many sets
//   holds. It takes room for every frame, and then a count takes just a step for each range.

// The frames from `first` up to, but not including, `end`.
pub data Range { first: Int, end: Int } where 0 <= first <= end

pub spec fn Range.holds(self, frame: Int) -> Bool { @first <= frame < @end }

spec fn any_holds(ranges: [Range], frame: Int) -> Bool { ranges.any(range => range.holds(frame)) }

// Ranges as they were found, which may overlap and be in any order. They're merged from time to
// time, so adding the same frames again and again takes no more room.
pub type Ranges { all: List<Range> = [], merged_size: Size = 0 }

pub spec fn Ranges.holds(self, frame: Int) -> Bool { any_holds(@all, frame) }

pub fn Ranges.new() -> Ranges { Ranges {} }

pub fn Ranges.is_empty(self) -> Bool { @all.is_empty() }

pub fn Ranges.add(edit self, range: Range) {
  claim every frame: Int {
    @holds(frame) == ((old self).holds(frame) or range.holds(frame))
  }

  // Many spans in a row fall in the same frame, or in the next.
  if edit @all.last() is some(last) and last.first <= range.first <= last.end {
    last.end = max(last.end, range.end)
  } else {
    @all.push(range)
  }
}

pub fn Ranges.add_all(edit self, other: Ranges) {
  claim every frame: Int {
    @holds(frame) == ((old self).holds(frame) or other.holds(frame))
  }

  for range in other.all { @add(range) }

  // Waiting until they've doubled keeps the time for merging in proportion.
  if @all.size > 2 * max(@merged_size, other.all.size) {
    @all = FrameSet.of(self).ranges
    @merged_size = @all.size
  }
}

pub type FrameSet { pub readonly ranges: List<Range> }
  claim are_apart(@ranges)

spec fn are_apart(ranges: [Range]) -> Bool {
  every j in 0..ranges.size {
    every i in 0..j { ranges[i].end <= ranges[j].first }
  }
}

pub spec fn FrameSet.holds(self, frame: Int) -> Bool { any_holds(@ranges, frame) }

pub fn FrameSet.of(found: Ranges) -> FrameSet {
  claim every frame: Int { result.holds(frame) == found.holds(frame) }

  by_first = found.all.sorted_by(range => range.first)
  var ranges = List<Range>(), end = 0
  for at, range in by_first {
    invariant end >= 0 and are_apart(ranges) and every kept in ranges { kept.end <= end }
    invariant end == 0 or any done in by_first[..at] { done.end == end }
    invariant every frame: Int { any_holds(ranges, frame) == any_holds(by_first[..at], frame) }

    if range.end > end {
      ranges.push(Range { first: max(range.first, end), end: range.end })
      end = range.end
    }
  }

  FrameSet { ranges }
}

pub fn FrameSet.has(self, frame: Int) -> Bool {
  claim result == @holds(frame)

  range = @ranges.get(@ranges.partition_point(each => each.end <= frame)) else return false
  range.first <= frame
}

// Keeps only the ranges that are needed to answer for the wanted frames.
pub fn FrameSet.narrowed_to(self, wanted: FrameSet) -> FrameSet {
  claim every frame: Int {
    not wanted.holds(frame) or result.holds(frame) == @holds(frame)
  }

  FrameSet { ranges: @ranges.filter(range => wanted.meets(range)) }
}

fn FrameSet.meets(self, range: Range) -> Bool {
  claim every frame: Int { result or not (@holds(frame) and range.holds(frame)) }

  next = @ranges.get(@ranges.partition_point(each => each.end <= range.first)) else return false
  next.first < range.end
}

// A choice of frames, with how many were chosen before each.
pub type Chosen { pub readonly flags: List<Bool>, before: List<Int> }
  claim @before.size == @flags.size + 1
  claim every frame in 0..@flags.size { @before[frame + 1] == @before[frame] + Int(@flags[frame]) }

pub fn Chosen.new(take flags: List<Bool>) -> Chosen {
  claim result.flags == old flags

  var before: List<Int> = [0]
  for frame, is_chosen in flags { before.push(before[frame] + Int(is_chosen)) }

  Chosen { flags, before }
}

pub fn Chosen.size(self) -> Int { @before[@flags.size] }

// Where the chosen frames of this range come among all the chosen ones.
pub fn Chosen.places_in(self, range: Range) -> Range {
  Range { first: @before[range.first], end: @before[range.end] }
}

// How many of the flagged frames before `end` are in the set.
pub spec fn FrameSet.count_before(self, flags: [Bool], end: Int) -> Int {
  if end <= 0 { return 0 }
  @count_before(flags, end - 1) + Int(flags.get(end - 1) == true and @holds(end - 1))
}

pub fn FrameSet.count(self, chosen: Chosen) -> Int {
  claim result == @count_before(chosen.flags, chosen.flags.size)

  var count = 0
  spec var end = 0
  for at, range in @ranges {
    invariant end == if at == 0 { 0 } else { @ranges[at - 1].end }
    invariant 0 <= end <= chosen.flags.size and count == @count_before(chosen.flags, end)

    count += chosen.before[range.end] - chosen.before[range.first]
    proof counts_none(self, chosen, end, range.first)
    proof counts_all(self, chosen, range.first, range.end)
    spec end = range.end
  }

  // The frames after the last range add nothing.
  proof counts_none(self, chosen, end, chosen.flags.size)
  count
}

proof fn counts_none(set: FrameSet, chosen: Chosen, first: Int, end: Int) {
  require 0 <= first <= end
  require every frame in first..end { not set.holds(frame) }
  claim set.count_before(chosen.flags, end) == set.count_before(chosen.flags, first)

  if first < end { counts_none(set, chosen, first, end - 1) }
}

proof fn counts_all(set: FrameSet, chosen: Chosen, first: Int, end: Int) {
  require 0 <= first <= end <= chosen.flags.size
  require every frame in first..end { set.holds(frame) }
  claim set.count_before(chosen.flags, end) - set.count_before(chosen.flags, first)
    == chosen.before[end] - chosen.before[first]

  if first < end { counts_all(set, chosen, first, end - 1) }
}

test "ranges may overlap, nest, be empty and come in any order" {
  var found = Ranges()
  for (first, end) in [(7, 9), (1, 4), (2, 3), (6, 6), (3, 5), (3, 5)] {
    found.add(Range { first, end })
  }

  set = FrameSet.of(found)
  expect List.filled_by(10, i => i).filter(frame => set.has(frame)) == [1, 2, 3, 4, 7, 8]
  expect set.count(Chosen(List.filled_by(9, frame => frame % 2 == 0))) == 3
}

test "frames that are added again take no more room, and neighbors share a range" {
  var apart = Ranges(), neighbors = Ranges(), found = Ranges()
  for frame in 0..10 {
    apart.add(Range { first: 2 * frame, end: 2 * frame + 1 })
    neighbors.add(Range { first: frame, end: frame + 1 })
  }

  for _ in 0..100 { found.add_all(apart) }
  expect found.all.size <= 20 and neighbors.all == [Range { first: 0, end: 10 }]
}
