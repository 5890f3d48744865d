// Rebuilds the nesting of sections from a trace's records.
import ./call_paths { CallPaths }
import ./frames { Frames }
import ./losses { Losses }
import ./records { Event, Number, Record, Tick }
import ./sections { Contents, Section, contents_of, has_only_added_unseen }
import ./threads { Thread, is_whole_job }

// The ways in which a record can contradict the ones before it.
pub table Contradiction | message: Str {
  number_not_rising     | "the line's number isn't above the last one"
  tick_went_back        | "the tick is earlier than the last one"
  wrong_caller          | "the caller isn't the innermost section on this thread"
  wrong_end             | "the section that ends isn't the innermost one on this thread"
  not_running           | "the job that pauses isn't the one that this thread is running"
  not_paused            | "the job that resumes isn't paused"
}

pub type Replay {
  pub readonly paths: CallPaths = CallPaths(),
  pub readonly frames: Frames = Frames(),
  pub readonly losses: Losses = Losses(),
  pub readonly watched: Text?,  // the thread that was asked about, or none for all of them
  threads: Map<Text, Thread> = Map(),
  paused: Map<Number, List<Section>> = Map(),  // each job's open sections, outermost first
  last_number: Int = 0,
  pub readonly now: Tick = 0,  // the tick of the latest line
  unbroken_since: Tick = 0,    // no line has been lost since this tick
}
  // Only a thread charges a section, and no section of a paused job is on a thread.
  claim every _, thread in @threads {
    every section in thread.open { not @paused.has(section.job) }
  }
  claim every job, sections in @paused { is_whole_job(sections, job) }
  // No job is on two threads.
  claim every name, thread in @threads {
    every other_name, other in @threads {
      name == other_name or every section in thread.open { not other.holds(section.job) }
    }
  }
  claim every _, thread in @threads {
    every section in thread.open { may_be_open(section, @losses, @last_number) }
  }
  claim every _, sections in @paused {
    every section in sections { may_be_open(section, @losses, @last_number) }
  }
  claim every job: Number { job <= @last_number or not @losses.holds(job) }
  claim @losses.last_lost() <= @last_number and @frames.last_lost_anywhere == @losses.last_lost()
  // So a tick is marked as watched just if it was spent on the thread that was asked about.
  claim every name, thread in @threads {
    thread.is_watched == (@watched is none or @watched == name)
  }

// An open section is marked if a line has been lost since it began, and its job can't be recovered
// a second time.
spec fn may_be_open(section: Section, losses: Losses, last_number: Int) -> Bool {
  (not section.is_complete or section.number > losses.last_lost())
    and section.job <= last_number
    and not losses.holds(section.job)
}

pub fn Replay.new(take watched: Text?) -> Replay { Replay { watched } }

fn is_watched(thread: Str, watched: Text?) -> Bool { watched is none or watched == thread }

// Takes the next record, and adds the sections that it closes to `closed`.
pub fn Replay.apply(edit self, record: Record, edit closed: List<Section>) {
  // Unless lines were lost, a paused job is untouched until it resumes.
  claim if record.number == old @last_number + 1 {
    every job, sections in old @paused {
      record.event == :resume(job) or @paused.get(job) == sections
    }
  }

  // A line that fits what's open is accepted. It charges its thread, and only then changes it.
  claim if (old self).fits(record) {
    succeeds
      and (old closed).is_prefix_of(closed)
      and @is_after(record, old self, closed[old closed.size..])
  }

  // The thread's next charge starts from this line, and other threads are left alone.
  claim if succeeds and record.event is not :frame {
    @thread(record.thread).charged_until == record.tick
  }

  claim if record.number == old @last_number + 1 {
    every name: Text {
      name == record.thread or @thread(name) == (old self).thread(name)
    }
  }

  claim if succeeds { @last_number == record.number and @now == record.tick }

  // Even after a loss, a job that resumes gets none of the ticks before its resume.
  claim if succeeds and record.event is :resume(job) {
    (record.number == old @last_number + 1 and (old @paused).has(job))
      or (@thread(record.thread).open.last() is some(found)
        and found.number == job
        and found.own.is_empty())
  }

  // A jump in the numbers cuts all that was open, and charges it only up to the line before.
  // Anything else that the line closes has no ticks.
  claim if succeeds and record.number > old @last_number + 1 {
    cut_end = old closed.size + (old self).open_contents().size
    (old closed).is_prefix_of(closed)
      and 0 <= closed.size - cut_end - Int(record.event is :end(_)) <= 1
      and contents_of(closed[old closed.size..cut_end]) == (old self).open_contents()
      and every i in old closed.size..closed.size {
        not closed[i].is_complete and (i < cut_end or closed[i].own.is_empty())
      }
  }

  // Every thread then starts afresh, without the ticks that were jumped over.
  claim if succeeds and record.number > old @last_number + 1 {
    every name: Text {
      @thread(name).charged_until == record.tick
        and every section in @thread(name).open { section.own.is_empty() }
    }
  }

  // No line was lost between the begin and the end of a section that isn't marked.
  claim if succeeds {
    @losses.last_lost()
      == if record.number > old @last_number + 1 {
        record.number - 1
      } else {
        (old @losses).last_lost()
      }
  }

  claim every i in old closed.size..closed.size {
    not closed[i].is_complete or closed[i].number > @losses.last_lost()
  }

  // Just a frame line starts a frame, and just a jump marks one: the frame that it falls in.
  claim if succeeds {
    @frames.all.size == old @frames.all.size + Int(record.event is :frame)
      and every i, frame in @frames.all {
        if (old @frames).all.get(i) is some(was) {
          frame.number == was.number
            and frame.start == was.start
            and frame.last_lost_here
              == if i == old @frames.all.size - 1 and record.number > old @last_number + 1 {
                record.number - 1
              } else {
                was.last_lost_here
              }
        } else {
          frame.number == record.number and frame.start == record.tick and frame.last_lost_here == 0
        }
      }
  }

  if record.number <= @last_number { fail Contradiction.number_not_rising }
  if record.tick < @now { fail Contradiction.tick_went_back }
  if record.number - 1 > @last_number { @cross_gap(record, edit closed) }
  @follow(record, edit closed)
}

// Takes a record that comes straight after the last one, or after a gap that has been crossed.
fn Replay.follow(edit self, record: Record, edit closed: List<Section>) {
  require record.number - 1 == @last_number
  claim if (old self).fits(record) {
    succeeds
      and (old closed).is_prefix_of(closed)
      and @is_after(record, old self, closed[old closed.size..])
  }

  @last_number = record.number
  @now = record.tick

  edit thread = @threads.get_or_insert(
    record.thread,
    Thread(@unbroken_since, is_watched(record.thread, @watched)),
  )
  recover_named(record.event, edit thread, edit @losses, edit @paths, edit closed)

  // A frame line doesn't show what its thread was running, which may be unknown after a gap.
  if record.event is not :frame { thread.run_until(@now) }
  prove every section in thread.open { may_be_open(section, @losses, record.number - 1) }
  prove every section in thread.open { not @paused.has(section.job) }

  // Without this step, showing that no job is on two threads needs a long search.
  prove every name, other in (old self).threads {
    name == record.thread or every section in thread.open { not other.holds(section.job) }
  }

  match record.event {
    :begin(none, name) => {
      path = @paths.extend(none, name)
      thread.begin(Section { number: record.number, job: record.number, path })
    }
    :begin(some(number), name) => {
      caller = thread.innermost_if(number) else fail Contradiction.wrong_caller
      path = @paths.extend(caller.path, name)
      thread.begin(Section {
        number: record.number,
        job: caller.job,
        path,
        has_known_path: caller.has_known_path,
      })
    }
    :end(number) => {
      if thread.innermost_if(number) is none { fail Contradiction.wrong_end }
      closed.push(thread.end())
    }
    :pause(job) => @paused[job] = thread.pause(job) else fail Contradiction.not_running
    :resume(job) => if @paused.swap_remove(job) is some(sections) {
      thread.resume(sections)
    } else {
      section = @losses.recover(job, @unbroken_since, edit @paths, edit closed)
        else fail Contradiction.not_paused
      if section.number != job { fail Contradiction.not_paused }
      thread.begin(section)
    }
    :frame => @frames.start(record.number, @now)
  }
}

spec fn Replay.thread(self, name: Str) -> Thread {
  @threads.get(name) else Thread(@unbroken_since, @watched is none or @watched == name)
}

// Whether the record comes next, and names nothing that has to be recovered from a loss.
spec fn Replay.fits(self, record: Record) -> Bool {
  record.number == @last_number + 1
    and record.tick >= @now
    and fits_thread(record.event, @thread(record.thread))
    and if record.event is :resume(job) { @paused.has(job) } else { true }
}

spec fn fits_thread(event: Event, thread: Thread) -> Bool {
  match event {
    :begin(some(number), _) | :end(number) => thread.open.last() is some(innermost)
      and innermost.number == number
      and innermost.hidden is none
    :pause(job) => thread.is_running(job)
    :begin(none, _) | :resume(_) | :frame => true
  }
}

// What such a record does to its thread. Whatever was open there has been charged up to the
// record's tick, and what the record puts there has not.
spec fn Replay.is_after(self, record: Record, earlier: Replay, closed: [Section]) -> Bool {
  was = earlier.thread(record.thread)
  open = @thread(record.thread).open
  depth = was.open.size
  closed.size == Int(record.event is :end(_)) and match record.event {
    :begin(caller, name) => open.size == depth + 1
      and was.is_charged_as(open[..depth], record.tick)
      and open[depth].number == record.number
      and open[depth].own.is_empty()
      and open[depth].is_complete
      and open[depth].hidden is none
      and open[depth].unseen.is_empty()
      and open[depth].has_known_path == (caller is none or was.open.last()?.has_known_path == true)
      and @paths.is_step(
        open[depth].path,
        if caller is none { none } else { was.open.last()?.path },
        name,
      )
      and open[depth].job == if caller is none { record.number } else { was.open.last()?.job }
    :end(_) => was.is_charged_as(open + closed, record.tick)
    :pause(job) =>
      @paused.get(job) is some(sections) and was.is_charged_as(open + sections, record.tick)
    :resume(job) => open.size >= depth
      and was.is_charged_as(open[..depth], record.tick)
      and earlier.paused.get(job) is some(sections)
      and open[depth..] == sections
      and not @paused.has(job)
    :frame => @thread(record.thread) == was
  }
}

// After a gap, nothing is known to be open until a line names it. It has then been running since
// the thread's last line or the gap, so it has to be put back before those ticks are charged.
// If it can't be put back, the caller finds that the line doesn't fit the thread.
fn recover_named(
  event: Event,
  edit thread: Thread,
  edit losses: Losses,
  edit paths: CallPaths,
  edit closed: List<Section>,
) {
  proved require every section in thread.open { not losses.holds(section.job) }

  // A job that goes onto the thread leaves the losses.
  claim every job: Number { not losses.holds(job) or (old losses).holds(job) }
  claim every section in thread.open {
    ((old thread).holds(section.job) or (old losses).holds(section.job))
      and not losses.holds(section.job)
  }

  claim thread.has_only_added_marked(old thread)
  claim losses.last_lost() == (old losses).last_lost()
  claim has_only_added_unseen(closed, old closed)
  claim if fits_thread(event, old thread) { thread == old thread and closed == old closed }
  claim if event is :begin(some(number), _) | :end(number) {
    not (old thread).hides(number) or thread.open.last()?.number == number
  }

  if event is :pause(job) | :resume(job) { losses.note_job(job) }
  match event {
    :begin(some(number), _) | :end(number) => {
      if not thread.may_hide_sections() or thread.uncover(number) { return }
      job = losses.recover(number, thread.charged_until, edit paths, edit closed) else return
      if thread.open.last() is some(running) and not losses.may_be_inside(job.number, running.job) {
        return
      }

      thread.put_on_top(job)
      _ = thread.uncover(number)
    }
    :pause(job) => if not thread.is_running(job) {
      section = losses.recover(job, thread.charged_until, edit paths, edit closed) else return
      if thread.open.all(open => losses.may_be_inside(open.job, job)) {
        thread.put_beneath(section)
      }
    }
    :begin(none, _) | :resume(_) | :frame => {}
  }
}

// The lines before `next` were lost. They could have come from any thread and run any paused job,
// so they cut every open section, and the ticks that they cover are charged to none.
fn Replay.cross_gap(edit self, next: Record, edit closed: List<Section>) {
  require next.number - 1 > @last_number
  claim @threads.is_empty() and @paused.is_empty() and @unbroken_since == next.tick
  claim @frames.is_after_loss(old @frames, next.number - 1)
  claim @last_number == next.number - 1 and @losses.last_lost() == @last_number
  claim (old closed).is_prefix_of(closed)
    and contents_of(closed[old closed.size..]) == (old self).open_contents()
  claim every i in old closed.size..closed.size { not closed[i].is_complete }

  cut = @cut_open_sections()
  first_lost = @last_number + 1
  @losses.add_gap(first_lost, next.number - 1, next.tick)
  @frames.mark_loss(next.number - 1)
  @unbroken_since = next.tick
  @last_number = next.number - 1
  for section in cut { @losses.add_cut(section, first_lost, next.tick) }
  closed.append(cut)
}

// Closes all that's open, as incomplete. Call it at the end of the trace too.
pub fn Replay.cut_open_sections(edit self) -> List<Section> {
  claim @threads.is_empty() and @paused.is_empty()
  claim every section in result { not section.is_complete }
  claim every section in result { may_be_open(section, @losses, @last_number) }

  // Each open section is returned once, with its ticks up to the latest line.
  claim contents_of(result) == (old self).open_contents()

  var open = List<Section>()
  for _, edit thread in @threads { open.append(thread.end_all(@now)) }

  // Without this step, the proof below needs a long search.
  prove contents_of(open)
    == (old @threads).entry_list().flat_map(entry => entry.value.contents_at(@now))
  for _, sections in @paused { open.extend(sections) }
  @threads = Map()
  @paused = Map()
  prove contents_of(open) == (old self).open_contents()
  for edit section in open { section.is_complete = false }
  open
}

spec fn Replay.open_contents(self) -> [Contents] {
  @threads.entry_list().flat_map(entry => entry.value.contents_at(@now))
    + @paused.entry_list().flat_map(entry => contents_of(entry.value))
}
