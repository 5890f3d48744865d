// Checks each path's samples in each frame against the truth about a game.
import ../frame_sets { FrameSet }
import ../frames { Frames }
import ../verdicts { judge_trace }
import ./game

fn frames_in(set: FrameSet, frames: Frames) -> List<Int> {
  List
    .filled_by(frames.all.size, frame => frame)
    .filter(frame => set.has(frame) and not frames.is_empty(frame))
}

// A path's own ticks in a frame, as the game knows them.
data TrueCell { complete: Int = 0, has_cut_ticks: Bool = false }

test "a frame counts for a path only with the game's true ticks" (seed: u32) {
  played = game.play(seed, 150, each(2, 6))
  starts = played.frame_starts()
  var truth = Map<(Int, Text), TrueCell>()
  for number, _ in played.sections {
    for tick in played.own_ticks(number) {
      frame = starts.find_last_where(start => start.tick <= tick) else continue
      if played.has_lost_any(starts[frame].number, starts[frame + 1].number) { continue }
      edit cell = truth.get_or_insert((frame, played.path(number)), TrueCell {})
      if played.is_complete(number) {
        cell.complete += 1
      } else if played.has_sign_of(number, tick) {
        cell.has_cut_ticks = true
      }
    }
  }

  judged = judge_trace(played.trace())
  samples = judged.samples
  left_out = samples.incomplete.paths().flat_map(
    path => frames_in(samples.incomplete.of_path(path), judged.frames)
      .map(frame => (frame, judged.paths.text(path)))
  )
  with_unknown = frames_in(FrameSet.of(samples.frames_with_unknown), judged.frames)
  counted = Map.of_pairs(
    samples.complete.map((cell, ticks) => ((cell.frame, judged.paths.text(cell.path)), ticks))
  )
  for (frame, path), cell in truth {
    expect (counted.get((frame, path)) else 0) == cell.complete
    if cell.has_cut_ticks {
      expect left_out.has((frame, path))
      if path.starts_with("[unknown]") { expect with_unknown.has(frame) }
    }
  }

  // A frame is left out only for the path of a cut section that had begun by its end.
  for (frame, path) in left_out {
    expect played.sections.any(
      (number, _) => number < starts[frame + 1].number
        and played.path(number) == path
        and not played.is_complete(number)
    )
  }
}
