// A set of frames for each path. A cut job may have run any of the paths that are hidden in it, and
// a copy of its frames for each could take gigabytes. So paths that are added together share them.
import ./call_paths { PathId }
import ./frame_sets { FrameSet, Ranges }

pub type PathFrames {
  groups: List<Ranges> = [],
  group_of: Map<List<PathId>, Int> = Map(),  // by the paths that share it
  groups_with: Map<PathId, List<Int>> = Map(),
}
  claim every _, groups in @groups_with {
    every group in groups { 0 <= group < @groups.size }
  }
  claim every paths, group in @group_of {
    0 <= group < @groups.size and every path: PathId { paths.has(path) == @is_in(path, group) }
  }

spec fn PathFrames.is_in(self, path: PathId, group: Int) -> Bool {
  @groups_with.get(path) is some(groups) and groups.has(group)
}

pub spec fn PathFrames.holds(self, path: PathId, frame: Int) -> Bool {
  @groups_with.get(path) is some(groups) and groups.any(group => @group_holds(group, frame))
}

spec fn PathFrames.group_holds(self, group: Int, frame: Int) -> Bool {
  @groups.get(group) is some(ranges) and ranges.holds(frame)
}

pub fn PathFrames.new() -> PathFrames { PathFrames {} }

// Adds the frames to the set of each of the paths.
pub fn PathFrames.add(edit self, paths: [PathId], frames: Ranges) {
  claim every path: PathId {
    every frame: Int {
      @holds(path, frame)
        == ((old self).holds(path, frame) or (paths.has(path) and frames.holds(frame)))
    }
  }

  if frames.is_empty() { return }

  group = @group(Set.of(paths).keys())
  @groups[group].add_all(frames)
}

// Finds the group that just these paths share, or starts one with no frames.
fn PathFrames.group(edit self, paths: List<PathId>) -> Int {
  claim 0 <= result < @groups.size
  claim every path: PathId { paths.has(path) == @is_in(path, result) }
  claim every path: PathId {
    every frame: Int { @holds(path, frame) == (old self).holds(path, frame) }
  }

  if @group_of.get(paths) is some(known) { return known }

  group = @groups.size
  @groups.push(Ranges())
  @group_of[paths] = group
  for at, path in paths {
    invariant every each: PathId {
      every other: Int {
        @is_in(each, other)
          == ((old self).is_in(each, other) or (other == group and paths[..at].has(each)))
      }
    }

    @groups_with.get_or_insert(path, []).push(group)
  }

  group
}

// No other path has any frames.
pub fn PathFrames.paths(self) -> List<PathId> {
  claim every path: PathId {
    every frame: Int { result.has(path) or not @holds(path, frame) }
  }

  @groups_with.keys()
}

// The result shares nothing, so don't keep it whole for many paths at once.
pub fn PathFrames.of_path(self, path: PathId) -> FrameSet {
  claim every frame: Int { result.holds(frame) == @holds(path, frame) }

  var found = Ranges()
  groups = @groups_with.get(path) else return FrameSet.of(found)
  for at, group in groups {
    invariant every frame: Int {
      found.holds(frame) == groups[..at].any(done => @group_holds(done, frame))
    }

    found.add_all(@groups[group])
  }

  FrameSet.of(found)
}
