// Judges each frame of a trace as slow or ordinary, or leaves it out of the comparison.
import ./call_paths { CallPaths }
import ./frame_sets { FrameSet }
import ./frames { Frames }
import ./records { Number, Tick }
import ./replay { Replay }
import ./samples { Samples }

pub data Rules {
  deadline: Int,
  keep_unknown: Bool = false,  // compare the frames in which a section with an unknown path ran
}

pub type Verdict = slow | ordinary | has_loss | has_unknown | unfinished

pub fn has_both_kinds(verdicts: [Verdict]) -> Bool {
  verdicts.has(:slow) and verdicts.has(:ordinary)
}

// A whole trace, with a verdict on each frame. Both `compare` and `hitches` start from this.
pub type Judged {
  pub readonly samples: Samples,
  pub readonly frames: Frames,
  pub readonly paths: CallPaths,
  pub readonly rules: Rules,
  pub readonly verdicts: List<Verdict>,
  pub readonly overdue: Overdue?,
}
  claim @verdicts.size == @frames.all.size
  claim every frame, verdict in @verdicts { is_verdict(verdict, @samples, @frames, frame, @rules) }

pub fn Judged.new(take samples: Samples, take replay: Replay, rules: Rules) -> Judged {
  claim identical(result.samples, old samples) and result.rules == rules
  claim identical(result.frames, (old replay).frames)
    and identical(result.paths, (old replay).paths)

  verdicts = judge_all(samples, replay.frames, rules)
  overdue = overdue_frame(replay.frames, replay.now, rules.deadline)
  Judged { samples, frames: replay.frames, paths: replay.paths, rules, verdicts, overdue }
}

spec fn is_verdict(
  verdict: Verdict,
  samples: Samples,
  frames: Frames,
  frame: Int,
  rules: Rules,
) -> Bool {
  if not 0 <= frame < frames.all.size - 1 { return verdict == :unfinished }
  has_loss = frames.all[frame].last_lost_here > 0
  is_compared = not has_loss and (rules.keep_unknown or not samples.has_unknown(frame, frames))
  length = frames.all[frame + 1].start - frames.all[frame].start
  match verdict {
    :slow => is_compared and length > rules.deadline
    :ordinary => is_compared and length <= rules.deadline
    :has_loss => has_loss
    :has_unknown => not has_loss and not is_compared
    :unfinished => false
  }
}

fn judge_all(samples: Samples, frames: Frames, rules: Rules) -> List<Verdict> {
  claim result.size == frames.all.size
  claim every frame, verdict in result { is_verdict(verdict, samples, frames, frame, rules) }

  unknown = FrameSet.of(samples.frames_with_unknown)
  List.filled_by(frames.all.size, frame => judge(samples, frames, frame, unknown, rules))
}

// Ticks under an unknown path are missing from their true one, which would then seem to have
// changed. So such a frame is left out, like one that lost lines.
fn judge(samples: Samples, frames: Frames, frame: Int, unknown: FrameSet, rules: Rules) -> Verdict {
  require 0 <= frame < frames.all.size
  proved require unknown.holds(frame) == samples.frames_with_unknown.holds(frame)
  claim is_verdict(result, samples, frames, frame, rules)

  next = frames.all.get(frame + 1) else return :unfinished
  if frames.all[frame].has_loss() { return :has_loss }
  has_unknown = unknown.has(frame) and not frames.is_empty(frame)
  if has_unknown and not rules.keep_unknown { return :has_unknown }
  if next.start - frames.all[frame].start > rules.deadline { :slow } else { :ordinary }
}

// The last frame has no end, so it's never compared. But it may be known to be slow already.
pub data Overdue { number: Number, overrun: Int }

// `end` is the tick of the trace's last line. A frame that lost lines may really be several.
fn overdue_frame(frames: Frames, end: Tick, deadline: Int) -> Overdue? {
  claim (result is not none)
    == (frames.all.last() is some(last)
      and last.last_lost_here <= 0
      and end > last.start + deadline)
  claim if result is some(overdue) and frames.all.last() is some(last) {
    overdue.number == last.number and last.start + deadline + overdue.overrun == end
  }

  frame = try frames.all.last()
  length = end - frame.start
  if frame.has_loss() or length <= deadline { return none }
  Overdue { number: frame.number, overrun: length - deadline }
}
