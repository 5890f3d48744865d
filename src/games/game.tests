// A made-up game that writes a trace, and knows the truth about it. It works a tick at a time from
// the spec's words, and uses none of the program's code.
import random

pub data TrueSection {
  caller: Int?,
  name: Text,
  end_line: Int? = none,
  running: List<Int> = [],  // each tick at which it was open in the job that a thread was running
  threads: Map<Int, Int> = Map(),  // which thread that was, by tick
}

pub data TrueLine {
  number: Int,
  tick: Int,
  text: Text,
  named: Int?,  // the caller, or the section that ends, pauses or resumes
  is_frame: Bool,
  is_lost: Bool,
}

data Job { open: List<Int> }

pub type Game {
  pub readonly lines: List<TrueLine> = [],
  pub readonly sections: Map<Int, TrueSection> = Map(),  // by the number of the begin line
  threads: List<List<Job>> = [[], [], []],
  paused: List<Job> = [],
  now: Int = 0,
}

// Before each line, a run of lost lines starts with a chance of `loss_percent`. The last line is
// always kept, and starts a frame unless the game `stops_anywhere`.
pub fn play(seed: Int, steps: Int, loss_percent: Int, stops_anywhere: Bool = false) -> Game {
  var game = Game {}, rng = random.new(seed), lines_to_lose = 0
  for _ in 0..steps {
    for _ in 0..rng.below(3) { game.pass_tick() }
    thread = rng.below(3)
    event = game.act(thread, edit rng)
    if rng.below(100) < loss_percent { lines_to_lose = 1 + rng.below(6) }
    game.write(thread, event, lines_to_lose > 0)
    if lines_to_lose > 0 { lines_to_lose -= 1 }
  }

  last_event: Text = if stops_anywhere { game.act(0, edit rng) } else { "frame" }
  game.write(0, last_event, false)
  game
}

fn Game.write(edit self, thread: Int, event: Str, is_lost: Bool) {
  number = @lines.size + 1
  text = "{number} {@now} thread-{thread} {event}"
  named = event.words().get(1)?.to_int()
  @lines.push(TrueLine { number, tick: @now, text, named, is_frame: event == "frame", is_lost })
}

fn Game.pass_tick(edit self) {
  for thread, jobs in @threads {
    job = jobs.last() else continue
    for number in job.open {
      @sections[number].running.push(@now)
      @sections[number].threads[@now] = thread
    }
  }

  @now += 1
}

// Does something that the thread could do, and returns the event for its line.
fn Game.act(edit self, thread: Int, edit rng: random.Rng) -> Text {
  number = @lines.size + 1
  name = ["a", "b"][rng.below(2)]
  choice = rng.below(12)
  edit jobs = @threads[thread]
  if choice == 0 { return "frame" }
  if choice <= 2 and not @paused.is_empty() {
    job = @paused.remove(rng.below(@paused.size))
    jobs.push(job)
    return "resume {job.open[0]}"
  }

  if choice == 3 or jobs.is_empty() {
    jobs.push(Job { open: [number] })
    @sections[number] = TrueSection { caller: none, name }
    return "begin - {name}"
  }

  var job = jobs.remove(jobs.size - 1)
  innermost = job.open[job.open.size - 1]
  if choice == 4 {
    @paused.push(job)
    return "pause {job.open[0]}"
  }

  if choice <= 7 {
    job.open.push(number)
    jobs.push(job)
    @sections[number] = TrueSection { caller: innermost, name }
    return "begin {innermost} {name}"
  }

  job.open.truncate(job.open.size - 1)
  if not job.open.is_empty() { jobs.push(job) }
  @sections[innermost].end_line = number
  "end {innermost}"
}

pub fn Game.trace(self) -> Text {
  @lines.filter(line => not line.is_lost).map(line => line.text).join("\n")
}

// The frame lines that were kept. One that was lost starts no frame.
pub fn Game.frame_starts(self) -> List<TrueLine> {
  @lines.filter(line => line.is_frame and not line.is_lost)
}

pub fn Game.has_lost_any(self, first: Int, last: Int) -> Bool {
  @lines[first - 1..last].any(line => line.is_lost)
}

pub fn Game.is_complete(self, number: Int) -> Bool {
  @sections[number].end_line is some(end) and not @has_lost_any(number, end)
}

// It never ended, and no line was lost since it began.
pub fn Game.is_left_open(self, number: Int) -> Bool {
  @sections[number].end_line is none and not @has_lost_any(number, @lines.size)
}

// The call path, as far as the lines that were kept can show it.
pub fn Game.path(self, number: Int) -> Text {
  if @has_lost_any(number, number) { return "[unknown]" }
  section = @sections[number]
  if section.caller is some(caller) { "{@path(caller)};{section.name}" } else { section.name }
}

// Each tick at which one of the section's children was running.
pub fn Game.children_ticks(self, number: Int) -> List<Int> {
  @sections.values().filter(child => child.caller == number).flat_map(child => child.running)
}

pub fn Game.own_ticks(self, number: Int) -> List<Int> {
  children = @children_ticks(number)
  @sections[number].running.filter(tick => not children.has(tick))
}

// None stands for all threads.
pub fn Game.own_ticks_on(self, number: Int, thread: Text?) -> List<Int> {
  threads = @sections[number].threads
  @own_ticks(number).filter(tick => thread is none or thread == "thread-{threads[tick]}")
}

// Whether the lines that were kept show that the section's job was open at this tick: a later one
// shows the job, or an earlier one does with no loss in between. If not, the trace could just as
// well have lost the job's end line.
pub fn Game.has_sign_of(self, number: Int, tick: Int) -> Bool {
  next = @lines.count(line => line.tick <= tick) + 1
  job = @outermost_known(number)
  @lines.any(
    line => not line.is_lost
      and not line.is_frame
      and @outermost_known(line.named else line.number) == job
      and (line.number >= next or not @has_lost_any(line.number, next))
  )
}

fn Game.outermost_known(self, number: Int) -> Int {
  caller = @sections[number].caller else return number
  if @has_lost_any(number, number) { number } else { @outermost_known(caller) }
}

// The lost lines that the section was open across, as far as the kept ones show. That's up to the
// first loss after the last line that shows it.
pub fn Game.lines_that_cut(self, number: Int) -> List<Int> {
  last_sign = @lines.last_where(line => not line.is_lost and @shows(line, number)) else return []
  next_loss = @lines[last_sign.number..].first_where(line => line.is_lost)?.number else @lines.size
  end = min(next_loss, @sections[number].end_line else @lines.size)
  @lines[number - 1..end].filter(line => line.is_lost).map(line => line.number)
}

// Whether the line is about the section, or one that's known to be inside it.
fn Game.shows(self, line: TrueLine, number: Int) -> Bool {
  var shown: Int? = if @sections.has(line.number) { line.number } else { line.named }
  while shown is some(inner) and inner != number {
    shown = if @has_lost_any(inner, inner) { none } else { @sections[inner].caller }
  }

  shown is not none
}
