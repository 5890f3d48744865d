// What must never happen in a trace that's accepted, even one that no game could have written.
// It goes by the trace's lines alone, and not by what the replay believed about jobs and callers.
import ../records { Record }
import ../sections { Section, Span }

// A stretch of ticks that was charged, with the section and its callers, outermost first.
data Charge { stack: List<Int>, span: Span }

pub fn expect_no_harm(lines: [Record], closed: [Section]) {
  charges = closed.flat_map(section => {
    stack = stack_of(section.number, lines)
    section.own.map(span => Charge { stack, span })
  })

  // No job is charged twice for one tick.
  for at, charge in charges {
    expect not is_charged(charges[..at], charge.stack[0], charge.span.from, charge.span.to)
  }

  for section in closed {
    if section.job != section.number { expect_may_be_inside(section.number, section.job, lines) }
  }

  for at, line in lines {
    match line.event {
      :begin(_, _) => {
        expect not is_charged(charges, line.number, 0, line.tick)
        has_ended = unbroken_from(at, lines).any(later => later.event == :end(line.number))
        marks =
          closed.filter(section => section.number == line.number).map(part => part.is_complete)
        expect if has_ended { marks == [true] } else { marks.has(false) and not marks.has(true) }
      }
      :end(number) => expect not is_charged(charges, number, line.tick, Int.max_value())
      :pause(job) => expect not is_charged(charges, job, line.tick, end_of_pause(job, at, lines))
      :resume(_) | :frame => {}
    }
  }
}

// A section that was put inside a job began after it, and isn't a job itself. While it's open, no
// line shows the job's whole stack without it.
fn expect_may_be_inside(number: Int, job: Int, lines: [Record]) {
  expect job < number
  var was_missing = false
  for line in lines {
    match line.event {
      :pause(named) | :resume(named) => expect named != number
      :begin(some(innermost), _) | :end(innermost) => if line.number > number {
        stack = stack_of(innermost, lines)
        if stack.has(number) {
          expect not was_missing
        } else if stack[0] == job {
          was_missing = true
        }
      }
      :begin(none, _) => expect line.number != number
      :frame => {}
    }
  }
}

fn stack_of(number: Int, lines: [Record]) -> List<Int> {
  if lines.first_where(line => line.number == number)?.event is some(:begin(some(caller), _)) {
    stack_of(caller, lines) + [number]
  } else {
    [number]
  }
}

// Whether the section, or one inside it, got any of these ticks.
fn is_charged(charges: [Charge], number: Int, from: Int, to: Int) -> Bool {
  charges.any(
    charge => max(from, charge.span.from) < min(to, charge.span.to) and charge.stack.has(number)
  )
}

// The lines from this position up to the next loss.
fn unbroken_from(at: Int, lines: [Record]) -> [Record] {
  var end = at + 1
  while end < lines.size and lines[end].number - 1 == lines[end - 1].number { end += 1 }
  lines[at..end]
}

// A job may have resumed on a lost line, but the ticks of the loss are charged to nothing.
fn end_of_pause(job: Int, at: Int, lines: [Record]) -> Int {
  unbroken = unbroken_from(at, lines)
  if unbroken.first_where(line => line.event == :resume(job)) is some(resume) { return resume.tick }
  lines.get(at + unbroken.size)?.tick else Int.max_value()
}
