// Where each frame starts, and where lines were lost. A frame lasts until the next one starts, so
// the last has no length.
import ./frame_sets { Range, Ranges }
import ./records { Number, Tick }
import ./sections { Span }

// A frame is known by the number of the line that starts it.
pub data Frame {
  number: Number,
  start: Tick,
  last_lost_here: Int = 0,  // the number of the last line that was lost in it, or 0 if none was
}

pub fn Frame.has_loss(self) -> Bool { @last_lost_here > 0 }

// The part of a span that falls in one frame.
pub data Share { frame: Int, ticks: Int }

pub type Frames {
  pub readonly all: List<Frame> = [],

  // The number of the last line that the trace has lost so far, even before the first frame, or 0.
  pub readonly last_lost_anywhere: Int = 0,
}
  claim every i in 0..@all.size {
    every j in i..@all.size { @all[i].start <= @all[j].start }
  }
  claim every i in 0..@all.size {
    every j in i + 1..@all.size { @all[i].number < @all[j].number }
  }

pub fn Frames.new() -> Frames { Frames {} }

pub fn Frames.start(edit self, number: Number, now: Tick) {
  require if @all.last() is some(latest) { latest.start <= now and latest.number < number }
  claim @all == old @all + [Frame { number, start: now, last_lost_here: 0 }]

  // So a section can be split as soon as it closes, without waiting for the later frames.
  claim every span: Span {
    every frame: Int {
      span.to > now or @ticks_in(frame, span) == (old self).ticks_in(frame, span)
    }
  }

  @all.push(Frame { number, start: now })
}

pub fn Frames.mark_loss(edit self, last_lost: Number) {
  claim @is_after_loss(old self, last_lost)

  @last_lost_anywhere = last_lost
  if not @all.is_empty() { @all[@all.size - 1].last_lost_here = last_lost }
}

// The loss is noted, the latest frame is marked, and nothing else has changed.
pub spec fn Frames.is_after_loss(self, earlier: Frames, last_lost: Int) -> Bool {
  @last_lost_anywhere == last_lost
    and @all.size == earlier.all.size
    and every i, frame in earlier.all {
      @all[i].number == frame.number
        and @all[i].start == frame.start
        and @all[i].last_lost_here
          == if i == @all.size - 1 { last_lost } else { frame.last_lost_here }
    }
}

// The place among the frames of the one that's started by the line with this number.
pub fn Frames.find(self, number: Int) -> Int? {
  claim if result is some(frame) { @all.get(frame)?.number == number }
  claim every at, frame in @all { frame.number != number or result == at }

  frame = @all.partition_point(each => each.number < number)
  if @all.get(frame)?.number == number { frame } else { none }
}

// The part of the span that falls in the frame. The latest frame gets all the ticks from its start.
pub fn Frames.clip(self, frame: Int, span: Span) -> Span? {
  require 0 <= frame < @all.size
  claim if result is some(part) {
    span.from <= part.from and part.to <= span.to and part.to - part.from == @ticks_in(frame, span)
  } else {
    @ticks_in(frame, span) == 0
  }

  from = max(span.from, @all[frame].start)
  to = if @all.get(frame + 1) is some(next) { min(span.to, next.start) } else { span.to }
  if from < to { Span { ..span, from, to } } else { none }
}

// Whatever ran, the ticks that are counted under two frames' numbers never overlap.
pub proof fn no_tick_is_in_two_frames(frames: Frames, numbers: (Int, Int), spans: (Span, Span)) {
  require numbers.0 < numbers.1
  claim if frames.find(numbers.0) is some(earlier) and frames.find(numbers.1) is some(later) {
    if frames.clip(earlier, spans.0) is some(first)
        and frames.clip(later, spans.1) is some(second) {
      first.to <= second.from
    }
  }
}

// Ticks before the first frame belong to none.
pub fn Frames.split(self, span: Span) -> List<Share> {
  // A frame gets just the ticks that fall in it, and no tick is dropped or counted twice.
  claim every share in result {
    0 <= share.frame < @all.size and share.ticks > 0 and share.ticks == @ticks_in(share.frame, span)
  }

  claim every frame: Int {
    result.count(share => share.frame == frame) == Int(@ticks_in(frame, span) > 0)
  }

  claim if @all.first() is some(first) {
    result.sum(share => share.ticks) == max(span.to - max(span.from, first.start), 0)
  }

  var shares = List<Share>(), end = span.to
  var frame = @all.partition_point(each => each.start < span.to)
  while frame > 0 and end > span.from {
    invariant every other: Int {
      shares.count(share => share.frame == other)
        == Int(other >= frame and @ticks_in(other, span) > 0)
    }

    frame -= 1
    start = max(@all[frame].start, span.from)
    if start < end { shares.push(Share { frame, ticks: end - start }) }
    end = start
  }

  shares
}

// The frames in which any of these ticks fall, along with any empty frames in between.
pub fn Frames.touched_by(self, spans: [Span]) -> Ranges {
  claim every frame: Int {
    (result.holds(frame) and not @is_empty(frame)) == spans.any(span => @ticks_in(frame, span) > 0)
  }

  var touched = Ranges()
  for span in spans { touched.add(@range_of(span)) }

  touched
}

fn Frames.range_of(self, span: Span) -> Range {
  claim every frame: Int {
    (result.holds(frame) and not @is_empty(frame)) == (@ticks_in(frame, span) > 0)
  }

  Range {
    first: max(@all.partition_point(frame => frame.start <= span.from) - 1, 0),
    end: @all.partition_point(frame => frame.start < span.to),
  }
}

// A frame is empty if the next one starts at the same tick.
pub fn Frames.is_empty(self, frame: Int) -> Bool {
  claim every span: Span { not result or @ticks_in(frame, span) == 0 }

  0 <= frame < @all.size - 1 and @all[frame].start == @all[frame + 1].start
}

// How many of the span's ticks fall in the frame.
pub spec fn Frames.ticks_in(self, frame: Int, span: Span) -> Int {
  if not 0 <= frame < @all.size { return 0 }
  end = if frame + 1 < @all.size { min(@all[frame + 1].start, span.to) } else { span.to }
  max(end - max(@all[frame].start, span.from), 0)
}
