// Remembers which lines were lost and which sections that cut, so that later lines can name them.
import ./call_paths { CallPaths }
import ./records { Number, Tick, unknown_name }
import ./sections { Section, has_only_added_unseen, spans_between }

data Gap { first: Number, last: Number, end_tick: Tick } where first <= last

data CutJob { job: Section, unseen_since: Tick }

pub type Losses {
  gaps: List<Gap> = [],               // in rising order
  cut: Map<Number, CutJob> = Map(),   // may have ended in a gap, and haven't been named since
  jobs: Map<Number, Number> = Map(),  // the job that each section was in when it was last cut
  found_in_gaps: Set<Number> = Set(),
  unknown_jobs: Set<Number> = Set(),  // those of them that have paused or resumed

  // For each cut job, the first line that has been lost since all that's open in it was known.
  hides_from: Map<Number, Number> = Map(),
}
  claim every _, cut in @cut { not cut.job.is_complete and cut.job.own.is_empty() }
  claim every job, cut in @cut {
    cut.job.number == job and cut.job.job == job and not @is_unclaimed(job)
  }

// Whether the line was lost, and no later one has named it as a begin line.
pub spec fn Losses.is_unclaimed(self, number: Number) -> Bool {
  not @found_in_gaps.has(number) and any gap in @gaps { gap.first <= number <= gap.last }
}

// Whether a later line could bring this job back.
pub spec fn Losses.holds(self, job: Number) -> Bool { @cut.has(job) or @is_unclaimed(job) }

pub spec fn Losses.last_lost(self) -> Int { @gaps.last()?.last else 0 }

pub fn Losses.new() -> Losses { Losses {} }

pub fn Losses.add_gap(edit self, first: Number, last: Number, end_tick: Tick) {
  proved require every job: Number { job < first or not @holds(job) }
  claim every job: Number {
    not @holds(job) or (old self).holds(job) or first <= job <= last
  }

  claim @last_lost() == last

  @gaps.push(Gap { first, last, end_tick })
}

pub fn Losses.line_count(self) -> Int { @gaps.sum(gap => gap.last - gap.first + 1) }

// A job is kept in one piece, so that its sections can't turn up in different places. Its
// sections have to come outermost first.
pub fn Losses.add_cut(edit self, section: Section, first_lost: Number, unseen_since: Tick) {
  proved require not @is_unclaimed(section.job)
  claim every job: Number { @holds(job) == ((old self).holds(job) or job == section.job) }

  Section { number, job, .. } = section
  if number == job {
    emptied = Section { ..section.as_hidden().reopened_in(job), hidden: [] }
    @cut[job] = CutJob { job: emptied, unseen_since }
    if section.hidden is none { @hides_from[job] = first_lost }
  }

  edit inside = @cut[job].job.hidden else panic("a cut job hides what it had open")
  if number != job { inside.push(section.as_hidden()) }
  inside.extend(section.hidden else [])
  @jobs[number] = job
}

// Reopens the job of a section that a line names though it isn't open. Returns none if no loss
// explains that. It may have run unseen at any time from the latest loss to `until`.
pub fn Losses.recover(
  edit self,
  number: Number,
  until: Tick,
  edit paths: CallPaths,
  edit closed: List<Section>,
) -> Section? {
  // It stays marked, and the ticks from before the loss aren't counted again.
  claim if result is some(section) { not section.is_complete and section.own.is_empty() }
  claim has_only_added_unseen(closed, old closed)

  // No job comes back twice.
  claim if result is some(section) {
    section.job == section.number and (old self).holds(section.job)
  }

  claim every job: Number {
    @holds(job) == ((old self).holds(job) and result?.job != job)
  }

  cut = try @take_job_of(number, edit paths)
  latest = @gaps.last() else panic("only a loss cuts a job")

  // If it was open before the latest loss, that cut it again. This part is closed with all that it
  // hides, since what a later line shows to have ended could have run until then.
  unseen = spans_between(cut.unseen_since, latest.end_tick)
  if not unseen.is_empty() { closed.push(Section { ..cut.job, unseen }) }
  Section { ..cut.job, unseen: spans_between(latest.end_tick, until) }
}

fn Losses.take_job_of(edit self, number: Number, edit paths: CallPaths) -> CutJob? {
  if @jobs.get(number) is some(job) { return @cut.swap_remove(job) }

  gap = try @gap_with(number)
  if @found_in_gaps.has(number) { return none }
  @found_in_gaps.add(number)

  // Its name and its caller were on the line that was lost.
  job = Section {
    number,
    job: number,
    path: paths.extend(none, unknown_name),
    is_complete: false,
    has_known_path: false,
    has_known_caller: false,
    hidden: [],
  }

  CutJob { job, unseen_since: gap.end_tick }
}

// Only a job can pause or resume, so such a line settles what a lost begin line left open.
pub fn Losses.note_job(edit self, job: Number) {
  if @gap_with(job) is not none { @unknown_jobs.add(job) }
}

// Whether a section that came back with no caller could really be a part of this job.
pub fn Losses.may_be_inside(self, number: Number, job: Number) -> Bool {
  @found_in_gaps.has(number)
    and not @unknown_jobs.has(number)
    and number >= (@hides_from.get(job) else job)
}

fn Losses.gap_with(self, number: Number) -> Gap? {
  gap = try @gaps.get(@gaps.partition_point(each => each.last < number))
  if gap.first <= number { gap } else { none }
}
