// Where each frame starts. A frame lasts until the next one starts, so the last has no length.
import ./records { Tick }
import ./sections { Span }

pub data Frame { start: Tick, has_loss: Bool = false }

// The part of a span that falls in one frame.
pub data Share { frame: Int, ticks: Int }

pub type Frames { pub readonly all: List<Frame> = [] }
  claim every i in 0..@all.size {
    every j in i..@all.size { @all[i].start <= @all[j].start }
  }

pub fn Frames.new() -> Frames { Frames {} }

pub fn Frames.start(edit self, now: Tick) {
  require if @all.last() is some(latest) { latest.start <= now }

  @all.push(Frame { start: now })
}

pub fn Frames.mark_loss(edit self) {
  if not @all.is_empty() { @all[@all.size - 1].has_loss = true }
}

// Ticks before the first frame belong to none.
pub fn Frames.split(self, span: Span) -> List<Share> {
  // A frame gets just the ticks that fall in it, and no tick is dropped or counted twice.
  claim every share in result {
    0 <= share.frame < @all.size and share.ticks == @overlap(share.frame, span)
  }

  claim if @all.first() is some(first) {
    result.sum(share => share.ticks) == max(span.to - max(span.from, first.start), 0)
  }

  var shares = List<Share>(), end = span.to
  var frame = @all.partition_point(each => each.start < span.to)
  while frame > 0 and end > span.from {
    frame -= 1
    start = max(@all[frame].start, span.from)
    if start < end { shares.push(Share { frame, ticks: end - start }) }
    end = start
  }

  shares
}

spec fn Frames.overlap(self, frame: Int, span: Span) -> Int {
  require 0 <= frame < @all.size

  end = if frame + 1 < @all.size { min(@all[frame + 1].start, span.to) } else { span.to }
  end - max(@all[frame].start, span.from)
}
