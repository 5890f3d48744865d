import ./call_paths { PathId }
import ./records { Number, Tick }

// The ticks from `from` up to, but not including, `to`.
pub data Span { from: Tick, to: Tick } where from < to

// One run of a timed section.
pub data Section {
  number: Number,
  job: Number,  // the outermost known section on its call path, which may be itself
  path: PathId,
  own: List<Span> = [],  // when it was running and none of its children were
  is_complete: Bool = true,
  has_known_path: Bool = true,  // false if its begin line was lost, or a caller's was
}

// Totals are i128s because those of several threads can add up to more than an Int holds.
pub fn Section.own_ticks(self) -> i128 { @own.sum(span => i128(span.to - span.from)) }
