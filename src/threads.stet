// What one thread has open. This is the only place where a section is charged, so a job that has
// been taken off its thread can't be. A job that begins or resumes goes on top of what was open,
// which then waits for it to pause or end.
import ./records { Number, Tick }
import ./sections { Contents, Section, Span, contents_of, spans_between }

pub type Thread {
  pub readonly open: List<Section> = [],  // outermost first
  pub readonly charged_until: Tick,
  pub readonly is_watched: Bool,
}
  // A job's sections are together, and start with the job itself.
  claim every i, section in @open {
    (i > 0 and section.job == @open[i - 1].job)
      or (section.job == section.number and every k in 0..i { @open[k].job != section.job })
  }

pub fn Thread.new(now: Tick, is_watched: Bool) -> Thread {
  claim result.open.is_empty() and result.charged_until == now and result.is_watched == is_watched

  Thread { charged_until: now, is_watched }
}

pub spec fn Thread.holds(self, job: Int) -> Bool {
  any section in @open { section.job == job }
}

// What was open keeps its ticks and its mark, and what's new is marked and has no ticks yet.
pub spec fn Thread.has_only_added_marked(self, earlier: Thread) -> Bool {
  @charged_until == earlier.charged_until
    and earlier.open.all(section => @has_same(section))
    and @open.all(
      section => earlier.has_same(section) or (not section.is_complete and section.own.is_empty())
    )
}

spec fn Thread.has_same(self, other: Section) -> Bool {
  any section in @open {
    section.number == other.number
      and section.own == other.own
      and section.is_complete == other.is_complete
  }
}

pub spec fn is_whole_job(sections: [Section], job: Int) -> Bool {
  sections.size > 0
    and sections[0].number == job
    and every section in sections { section.job == job }
}

// Charges the ticks since the last call to the innermost section, if there is one.
pub fn Thread.run_until(edit self, now: Tick) {
  require now >= @charged_until
  claim @charged_until == now and @open.size == old @open.size

  // Every tick goes to the innermost section, once, and its callers get none.
  claim if @open.last() is some(after) and (old @open).last() is some(before) {
    after.own_ticks() == before.own_ticks() + (now - old @charged_until)
      and after == Section { ..before, own: after.own }
  }

  claim every i in 0..@open.size - 1 { @open[i] == (old @open)[i] }
  claim (old self).is_charged_as(@open, now)

  if now > @charged_until and not @open.is_empty() {
    @open[@open.size - 1].own.push(Span { from: @charged_until, to: now, is_watched: @is_watched })
  }

  @charged_until = now
}

// Whether `sections` are the open ones, once the innermost has got the ticks up to `now`.
pub spec fn Thread.is_charged_as(self, sections: [Section], now: Tick) -> Bool {
  sections.size == @open.size and every i, section in sections {
    section == Section { ..@open[i], own: section.own } and section.own == @own_at(i, now)
  }
}

pub spec fn Thread.contents_at(self, now: Tick) -> [Contents] {
  innermost = @open.last() else return []
  contents_of(@open[..@open.size - 1])
    + [Contents { ..innermost.contents(), own: @own_at(@open.size - 1, now) }]
}

// The own ticks of the section at this depth, with those that it hasn't been charged yet.
pub spec fn Thread.own_at(self, depth: Int, now: Tick) -> [Span] {
  section = @open.get(depth) else return []
  if depth == @open.size - 1 and @charged_until < now {
    section.own + [Span { from: @charged_until, to: now, is_watched: @is_watched }]
  } else {
    section.own
  }
}

// Returns the innermost section if it has this number.
pub fn Thread.innermost_if(self, number: Number) -> read Section? {
  innermost = try @open.last()
  if innermost.number == number { innermost } else { none }
}

// After a loss, a thread may be running what no line has shown yet.
pub fn Thread.may_hide_sections(self) -> Bool {
  innermost = @open.last() else return true
  innermost.hidden is not none
}

pub spec fn Thread.hides(self, number: Number) -> Bool {
  @open.last() is some(job)
    and job.hidden is some(hidden)
    and (job.number == number or hidden.any(section => section.number == number))
}

// Makes a section the innermost, if it's the running job or is hidden in it. Its callers are open
// too, and the sections that were inside it have ended.
pub fn Thread.uncover(edit self, number: Number) -> Bool {
  claim result == (old self).hides(number)
  claim if result { @open.last()?.number == number }
  claim every section in @open { (old self).holds(section.job) }
  claim @has_only_added_marked(old self)

  if @open.is_empty() { return false }
  edit job = @open[@open.size - 1]
  hidden = job.hidden else return false
  if job.number == number {
    job.hidden = none
    return true
  }

  last = hidden.find_where(section => section.number == number) else return false

  // The callers of an unknown section could be any of those before it, so they stay hidden.
  unknown = hidden[..last + 1].find_last_where(section => not section.has_known_caller)
  first = unknown else 0
  var found = hidden[first..last + 1].map(section => section.reopened_in(job.job))
  job.give_spans_to(edit found[last - first])
  job.hidden = if unknown is none { none } else { copy hidden[..first] }
  @open.append(found)
  true
}

// Adds what turns out to have been running since the thread's last line. If a job was running,
// it's a part of that job whose caller was lost.
pub fn Thread.put_on_top(edit self, take section: Section) {
  proved require section.job == section.number and not @holds(section.job)

  if edit @open.last() is some(running) {
    section.job = running.job
    running.give_spans_to(edit section)
  }

  @open.push(section)
}

// Adds a job that turns out to hold all that's open.
pub fn Thread.put_beneath(edit self, take job: Section) {
  proved require job.job == job.number

  for edit section in @open { section.job = job.job }
  @open.insert(0, job)
}

pub fn Thread.begin(edit self, take section: Section) {
  proved require @open.last()?.job == section.job
    or (section.job == section.number and not @holds(section.job))

  @open.push(section)
}

pub fn Thread.end(edit self) -> Section {
  @open.pop() else panic("the caller has checked which section is innermost")
}

// Removes and returns the sections of the job that's running, or returns none if it's another job.
pub fn Thread.pause(edit self, job: Number) -> List<Section>? {
  // The job leaves the thread whole, and unchanged.
  claim if result is some(paused) {
    @open + paused == old @open and paused.first()?.number == job
  } else {
    @open == old @open
  }

  claim (result is not none) == (old self).is_running(job)
  claim if result is some(paused) { is_whole_job(paused, job) and not @holds(job) }

  if not @is_running(job) { return none }
  @open.split_off(@start_of(job))
}

pub fn Thread.is_running(self, job: Number) -> Bool {
  claim result == (@open.last()?.job == job)

  @open.get(@start_of(job))?.number == job
}

// Where the job's sections start, if they're the innermost ones.
fn Thread.start_of(self, job: Number) -> Int {
  (@open.find_last_where(section => section.job != job) else -1) + 1
}

pub fn Thread.resume(edit self, take sections: List<Section>) {
  proved require sections.first() is some(job)
    and is_whole_job(sections, job.number)
    and not @holds(job.number)

  @open.append(sections)
}

pub fn Thread.end_all(edit self, now: Tick) -> List<Section> {
  claim contents_of(result) == (old self).contents_at(now)

  @run_until(now)
  @open.split_off(0)
}
