// What one thread has open. This is the only place where a section is charged, so a job that has
// been taken off its thread can't be. A job that begins or resumes goes on top of what was open,
// which then waits for it to pause or end.
import ./records { Number, Tick }
import ./sections { Section, Span }

pub type Thread {
  pub readonly open: List<Section> = [],  // outermost first
  pub readonly charged_until: Tick,
}

pub fn Thread.new(now: Tick) -> Thread { Thread { charged_until: now } }

// Charges the ticks since the last call to the innermost section, if there is one.
pub fn Thread.run_until(edit self, now: Tick) {
  require now >= @charged_until
  claim @charged_until == now and @open.size == old @open.size

  // Every tick goes to the innermost section, once, and its callers get none.
  claim if @open.last() is some(after) and (old @open).last() is some(before) {
    after.own_ticks() == before.own_ticks() + (now - old @charged_until)
      and after == Section { ..before, own: after.own }
  }

  claim every i in 0..@open.size - 1 { @open[i] == (old @open)[i] }

  if now > @charged_until and not @open.is_empty() {
    @open[@open.size - 1].own.push(Span { from: @charged_until, to: now })
  }

  @charged_until = now
}

// Returns the innermost section if it has this number.
pub fn Thread.innermost_if(self, number: Number) -> read Section? {
  innermost = try @open.last()
  if innermost.number == number { innermost } else { none }
}

// A complete section has lost no lines, so there can't be an unseen one inside it.
pub fn Thread.may_hide_sections(self) -> Bool { @open.last()?.is_complete != true }

// Adds a job that turns out to have been running since before all that's open.
pub fn Thread.put_beneath(edit self, take job: Section) { @open.insert(0, job) }

pub fn Thread.begin(edit self, take section: Section) { @open.push(section) }

pub fn Thread.end(edit self) -> Section {
  @open.pop() else panic("the caller has checked which section is innermost")
}

// Removes and returns the sections of the job that's running, or returns none if it's another job.
pub fn Thread.pause(edit self, job: Number) -> List<Section>? {
  // The job leaves the thread whole, and unchanged.
  claim if result is some(paused) {
    @open + paused == old @open and paused.first()?.number == job
  } else {
    @open == old @open
  }

  start = try @open.find_last_where(section => section.number == job)

  // A section whose path isn't known can only be this job's, or the job couldn't be pausing.
  is_running = @open[start].job == job
    and @open[start..].all(section => section.job == job or not section.has_known_path)
  if is_running { @open.split_off(start) } else { none }
}

pub fn Thread.resume(edit self, take sections: List<Section>) { @open.append(sections) }

pub fn Thread.end_all(edit self) -> List<Section> { @open.split_off(0) }
