// Remembers which lines were lost and which sections that cut, so that later lines can name them.
import ./call_paths { CallPaths }
import ./records { Number, unknown_name }
import ./sections { Hidden, Section }

data Gap { first: Number, last: Number } where first <= last

pub type Losses {
  gaps: List<Gap> = [],  // in rising order
  // jobs that no line has named since, hiding what they had open
  cut: Map<Number, Section> = Map(),
  jobs: Map<Number, Number> = Map(),  // the job that each section was in when it was last cut
  found_in_gaps: Set<Number> = Set(),
}
  claim every _, section in @cut { not section.is_complete and section.own.is_empty() }

pub fn Losses.new() -> Losses { Losses {} }

pub fn Losses.add_gap(edit self, first: Number, last: Number) { @gaps.push(Gap { first, last }) }

pub fn Losses.line_count(self) -> Int { @gaps.sum(gap => gap.last - gap.first + 1) }

// A job is kept in one piece, so that its sections can't turn up in different places. Its
// sections have to come outermost first.
pub fn Losses.add_cut(edit self, section: Section) {
  Section { number, job, path, has_known_path, .. } = section
  if number == job {
    @cut[job] = Section { ..section, own: [], is_complete: false, hidden: [] }
  }

  edit inside = @cut[job].hidden else panic("a cut job hides what it had open")
  if number != job {
    has_known_caller = not @found_in_gaps.has(number)
    inside.push(Hidden { number, path, has_known_path, has_known_caller })
  }

  @jobs[number] = job
  for hidden in section.hidden else [] {
    inside.push(hidden)
    @jobs[hidden.number] = job
  }
}

// Reopens the job of a section that a line names though it isn't open. Returns none if no loss
// explains that.
pub fn Losses.recover(edit self, number: Number, edit paths: CallPaths) -> Section? {
  // It stays marked, and the ticks from before the loss aren't counted again.
  claim if result is some(section) { not section.is_complete and section.own.is_empty() }

  if @jobs.get(number) is some(job) { return @cut.swap_remove(job) }
  if not @is_in_gap(number) or @found_in_gaps.has(number) { return none }
  @found_in_gaps.add(number)

  // Its name and its caller were on the line that was lost.
  path = paths.extend(none, unknown_name)
  Section { number, job: number, path, is_complete: false, has_known_path: false, hidden: [] }
}

fn Losses.is_in_gap(self, number: Number) -> Bool {
  @gaps.get(@gaps.partition_point(gap => gap.last < number)) is some(gap) and gap.first <= number
}
