import ./call_paths { PathId }
import ./records { Number, Tick }

// The ticks from `from` up to, but not including, `to`.
pub data Span {
  from: Tick,
  to: Tick,
  is_watched: Bool = true,  // false if they were spent on a thread other than the one asked about
} where from < to

pub spec fn length(spans: [Span]) -> Int { spans.sum(span => span.to - span.from) }

pub fn spans_between(from: Tick, to: Tick) -> List<Span> {
  if from < to { [Span { from, to }] } else { [] }
}

// A section that a loss cut, and that may still be open.
pub data Hidden {
  number: Number,
  path: PathId,
  has_known_path: Bool,
  has_known_caller: Bool,  // its caller is the section before it
}

// One run of a timed section.
pub data Section {
  number: Number,
  job: Number,  // the outermost section that it's known to be in, which may be itself
  path: PathId,
  own: List<Span> = [],  // when it was running and none of its children were
  is_complete: Bool = true,
  has_known_path: Bool = true,    // false if its begin line was lost, or a caller's was
  has_known_caller: Bool = true,  // false if its own begin line was lost

  // What may be open inside it after a loss, outermost first, besides sections whose begin lines
  // were lost. It's none once a line has shown what's open inside it.
  hidden: List<Hidden>? = none,

  // When it may have been running after a loss, though no line showed it. These aren't charged.
  unseen: List<Span> = [],

  // How many of its own spans unknown sections inside it have got. Only `give_spans_to` uses this.
  spans_given: Size = 0,
}

// Totals are i128s because those of several threads can add up to more than an Int holds.
pub fn Section.own_ticks(self) -> i128 {
  claim result == length(@own)

  @own.sum(span => i128(span.to - span.from))
}

// When it, or a section that's hidden in it, may have been the innermost. For an unknown section,
// this lacks the spans that an earlier one in its job has already reported under their shared path.
pub fn Section.possible_spans(self) -> List<Span> { @unseen + @own }

// `inner` has turned up inside this section after a loss, so it may have run whenever this did.
pub fn Section.give_spans_to(edit self, edit inner: Section) {
  claim self == Section { ..old self, spans_given: @spans_given }
  claim inner == Section { ..old inner, unseen: inner.unseen }

  if inner.has_known_caller or not (inner.hidden else []).is_empty() {
    inner.unseen = @possible_spans()
    return
  }

  // Its only path is [unknown]. Many such sections may turn up in a row, and each would repeat all
  // of a long wait if it got the spans that an earlier one did.
  inner.unseen = if @spans_given > 0 { copy @own[@spans_given..] } else { @possible_spans() }
  @spans_given = @own.size
}

// What's remembered of a section that a loss has cut.
pub fn Section.as_hidden(self) -> Hidden {
  Hidden {
    number: @number,
    path: @path,
    has_known_path: @has_known_path,
    has_known_caller: @has_known_caller,
  }
}

// It comes back incomplete, with nothing of its time before the loss.
pub fn Hidden.reopened_in(self, job: Number) -> Section {
  Hidden { number, path, has_known_path, has_known_caller } = self
  Section { number, job, path, is_complete: false, has_known_path, has_known_caller }
}

// At most one section was added, and it only says when a cut job may have run.
pub spec fn has_only_added_unseen(closed: [Section], earlier: [Section]) -> Bool {
  earlier.is_prefix_of(closed)
    and closed.size <= earlier.size + 1
    and every i in earlier.size..closed.size { closed[i].is_only_unseen() }
}

pub spec fn Section.is_only_unseen(self) -> Bool {
  not @is_complete and @own.is_empty() and not @unseen.is_empty()
}

// All that a cut leaves unchanged in a section. `rest` is without its ticks and its mark.
pub spec data Contents { own: [Span], rest: Section }

pub spec fn Section.contents(self) -> Contents {
  Contents { own: @own, rest: Section { ..self, own: [], is_complete: false } }
}

pub spec fn contents_of(sections: [Section]) -> [Contents] {
  sections.map(section => section.contents())
}
