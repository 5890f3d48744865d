// Rebuilds the nesting of sections from a trace's records.
import ./call_paths { CallPaths }
import ./records { Number, Record, Tick }
import ./sections { Section }
import ./threads { Thread }

// The ways in which a record can contradict the ones before it.
pub table Contradiction | message: Str {
  number_not_rising     | "the line's number isn't above the last one"
  tick_went_back        | "the tick is earlier than the last one"
  lost_lines            | "lines are missing before this one"
  wrong_caller          | "the caller isn't the innermost section on this thread"
  wrong_end             | "the section that ends isn't the innermost one on this thread"
  not_running           | "the job that pauses isn't the one that this thread is running"
  not_paused            | "the job that resumes isn't paused"
}

pub type Replay {
  pub readonly paths: CallPaths = CallPaths(),
  threads: Map<Text, Thread> = Map(),
  paused: Map<Number, List<Section>> = Map(),  // each job's open sections, outermost first
  last_number: Int = 0,
  now: Tick = 0,
}

pub fn Replay.new() -> Replay { Replay {} }

// Takes the next record, and adds the sections that it closes to `closed`.
pub fn Replay.apply(edit self, record: Record, edit closed: List<Section>) {
  if record.number <= @last_number { fail Contradiction.number_not_rising }
  if record.tick < @now { fail Contradiction.tick_went_back }
  if record.number - 1 > @last_number { fail Contradiction.lost_lines }
  @last_number = record.number
  @now = record.tick

  edit thread = @threads.get_or_insert(record.thread, Thread(@now))
  thread.run_until(@now)
  match record.event {
    :begin(none, name) => {
      path = @paths.extend(none, name)
      thread.begin(Section { number: record.number, job: record.number, path })
    }
    :begin(some(number), name) => {
      caller = thread.innermost_if(number) else fail Contradiction.wrong_caller
      path = @paths.extend(caller.path, name)
      thread.begin(Section { number: record.number, job: caller.job, path })
    }
    :end(number) => {
      if thread.innermost_if(number) is none { fail Contradiction.wrong_end }
      closed.push(thread.end())
    }
    :pause(job) => @paused[job] = thread.pause(job) else fail Contradiction.not_running
    :resume(job) => thread.resume(@paused.swap_remove(job) else fail Contradiction.not_paused)
    :frame => {}
  }
}

// Closes all that's still open as incomplete. Call it at the end of the trace.
pub fn Replay.cut_open_sections(edit self, edit closed: List<Section>) {
  var open = List<Section>()
  for _, edit thread in @threads {
    thread.run_until(@now)
    open.append(thread.end_all())
  }

  for _, sections in take replace(edit @paused, Map()) { open.append(sections) }
  for section in take open { closed.push(Section { ..section, is_complete: false }) }
}
