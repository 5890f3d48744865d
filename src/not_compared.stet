// The "Not compared" list of each frame that `hitches` shows.
import sorted { SortedSet }
import ./call_paths { PathId }
import ./excerpts { Excerpt }
import ./frame_sets { Chosen, FrameSet, Range }
import ./means { FramesOfKind }
import ./verdicts { Judged }

// A path that's in at least one list. With no ordinary mean, it's in all of them.
data Listed { path: PathId, text: Text, has_mean: Bool }

// The paths that aren't compared in each of these frames, in order, by the frame's index.
pub fn not_compared_in(judged: Judged, frames: [Int], limit: Int) -> Map<Int, Excerpt<Text>> {
  var flags = List.filled(judged.verdicts.size, false)
  for frame in frames { flags[frame] = true }
  shown = Chosen(flags)

  // Each path's frames are worked out again here, since keeping them all could take gigabytes.
  var lists = FrameLists(shown, limit)
  for listed in listed_paths(judged, shown) {
    if listed.has_mean {
      lists.add(listed.text, judged.samples.incomplete.of_path(listed.path))
    } else {
      lists.add_to_all(listed.text)
    }
  }

  lists.by_frame()
}

// They come in order of their text.
fn listed_paths(judged: Judged, shown: Chosen) -> List<Listed> {
  ordinary = FramesOfKind(judged, :ordinary)
  var found = List<Listed>()
  for path in judged.samples.incomplete.paths() {
    left_out = judged.samples.incomplete.of_path(path)
    has_mean = ordinary.count_without(left_out) > 0
    if not has_mean or left_out.count(shown) > 0 {
      found.push(Listed { path, text: judged.paths.text(path), has_mean })
    }
  }

  found.sort_by(listed => listed.text[..])
  found
}

// A list of paths for each shown frame, which is known by its place among those frames. Many paths
// may be in many lists, so visiting every list for every path could take minutes. Instead a path
// takes one step for each of its ranges, and one for each list that has room to show it.
type FrameLists {
  frames: read Chosen,
  limit: Int,
  lists: List<List<Text>>,  // the first paths of each

  // The places of the lists that haven't yet turned a path away. The others are skipped.
  unfilled: SortedSet<Int>,

  // How much larger each list's total is than that of the list before it. A path that's in a run of
  // lists adds 1 where the run starts, and takes it back just after its end.
  total_steps: List<Int>,
}

fn FrameLists.new(frames: Chosen, limit: Int) -> FrameLists {
  FrameLists {
    frames,
    limit,
    lists: List.filled(frames.size(), List<Text>()),
    unfilled: SortedSet.of(List.filled_by(frames.size(), place => place)),
    total_steps: List.filled(frames.size() + 1, 0),
  }
}

// Adds the path to the list of each shown frame that the set holds.
fn FrameLists.add(edit self, path: Str, set: FrameSet) {
  for range in set.ranges { @add_to(@frames.places_in(range), path) }
}

fn FrameLists.add_to_all(edit self, path: Str) {
  @add_to(Range { first: 0, end: @lists.size }, path)
}

fn FrameLists.add_to(edit self, places: Range, path: Str) {
  if places.first == places.end { return }

  @total_steps[places.first] += 1
  @total_steps[places.end] -= 1

  // The places are copied out, since the loop removes some.
  for place in @unfilled.iter().at_least(places.first).less_than(places.end).map(place => place) {
    edit shown = @lists[place]
    if shown.size < @limit { shown.push(path) } else { _ = @unfilled.remove(place) }
  }
}

fn FrameLists.by_frame(take self) -> Map<Int, Excerpt<Text>> {
  var by_frame = Map<Int, Excerpt<Text>>(), total = 0
  for frame, is_shown in @frames.flags {
    if not is_shown { continue }
    place = by_frame.size
    total += @total_steps[place]
    by_frame[frame] = Excerpt { shown: replace(edit @lists[place], []), total }
  }

  by_frame
}
