// Which paths an incomplete section stands for, and in which frames they may have run.
// `fold --frame` and the comparison both go by this. Ask as the section closes, since a later loss
// didn't cut it.
import ./call_paths { PathId }
import ./frame_sets { Ranges }
import ./frames { Frames }
import ./sections { Section }

// A job is charged the ticks of whatever is hidden in it.
pub spec fn stands_for(section: Section, path: PathId) -> Bool {
  section.path == path or (section.hidden else []).any(hidden => hidden.path == path)
}

pub spec fn stands_for_unknown(section: Section) -> Bool {
  not section.has_known_path or (section.hidden else []).any(hidden => not hidden.has_known_path)
}

// The section has this path and had begun by this line, or one that's hidden in it does and had.
pub spec fn had_begun(section: Section, path: PathId, line: Int) -> Bool {
  (section.path == path and section.number <= line)
    or (section.hidden else []).any(hidden => hidden.path == path and hidden.number <= line)
}

pub spec fn may_have_run(section: Section, frames: Frames, frame: Int) -> Bool {
  (section.unseen + section.own).any(span => frames.ticks_in(frame, span) > 0)
}

// A section that has had a line lost since it began may have run on any thread.
pub spec fn may_have_run_watched(section: Section, frames: Frames, frame: Int) -> Bool {
  if section.number <= frames.last_lost_anywhere { return may_have_run(section, frames, frame) }
  section.own.any(span => span.is_watched and frames.ticks_in(frame, span) > 0)
}

pub fn paths_of(section: Section) -> List<PathId> {
  claim every path: PathId { result.has(path) == stands_for(section, path) }

  [section.path] + (section.hidden else []).map(hidden => hidden.path)
}

pub fn has_unknown_path(section: Section) -> Bool {
  claim result == stands_for_unknown(section)

  not (section.has_known_path and (section.hidden else []).all(hidden => hidden.has_known_path))
}

// Where it may have run on any thread, along with any empty frames in between.
pub fn possible_frames(section: Section, frames: Frames) -> Ranges {
  claim every frame: Int {
    (result.holds(frame) and not frames.is_empty(frame)) == may_have_run(section, frames, frame)
  }

  frames.touched_by(section.possible_spans())
}

// Where it may have run on a watched thread. A section that's merely open at the trace's end ran
// just where it was seen.
pub fn possible_watched_frames(section: Section, frames: Frames) -> Ranges {
  claim every frame: Int {
    (result.holds(frame) and not frames.is_empty(frame))
      == may_have_run_watched(section, frames, frame)
  }

  if section.number <= frames.last_lost_anywhere { return possible_frames(section, frames) }
  frames.touched_by(section.own.filter(span => span.is_watched))
}

// Answers as `possible_frames` does for one frame, without the time and memory of listing them all.
fn is_possible_frame(section: Section, frames: Frames, frame: Int) -> Bool {
  require 0 <= frame < frames.all.size
  claim result == may_have_run(section, frames, frame)

  section.own.any(span => frames.clip(frame, span) is not none)
    or section.unseen.any(span => frames.clip(frame, span) is not none)
}

// Passes on each of the section's paths if it may have run in the frame, and otherwise just those
// that a loss there cut.
pub fn for_each_path_in(section: Section, frames: Frames, frame: Int, visit: fn(PathId)) {
  require 0 <= frame < frames.all.size

  // One bound for both cases keeps the loop quick, and it runs for every loss in a deep job.
  begun_by = if is_possible_frame(section, frames, frame) {
    Int.max_value()
  } else {
    frames.all[frame].last_lost_here
  }

  if section.number <= begun_by { visit(section.path) }
  for hidden in section.hidden else [] {
    if hidden.number <= begun_by { visit(hidden.path) }
  }
}
