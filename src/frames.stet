// Where each frame starts. A frame lasts until the next one starts, so the last has no length.
import ./records { Tick }
import ./sections { Span }

pub data Frame { start: Tick, has_loss: Bool = false }

// The part of a span that falls in one frame.
pub data Share { frame: Int, ticks: Int }

pub type Frames { pub readonly all: List<Frame> = [] }

pub fn Frames.new() -> Frames { Frames {} }

pub fn Frames.start(edit self, now: Tick) {
  require every frame in @all.last_items(1) { frame.start <= now }

  @all.push(Frame { start: now })
}

pub fn Frames.mark_loss(edit self) {
  if not @all.is_empty() { @all[@all.size - 1].has_loss = true }
}

// Ticks before the first frame belong to none.
pub fn Frames.split(self, span: Span) -> List<Share> {
  var shares = List<Share>(), end = span.to
  var frame = @all.partition_point(each => each.start < span.to)
  while frame > 0 and end > span.from {
    frame -= 1
    start = max(@all[frame].start, span.from)
    if start < end { shares.push(Share { frame, ticks: end - start }) }
    end = start
  }

  shares
}
