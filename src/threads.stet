// What one thread has open. This is the only place where a section is charged.
import ./records { Number, Tick }
import ./sections { Section, Span }

pub type Thread {
  pub readonly open: List<Section> = [],  // outermost first
  pub readonly charged_until: Tick,
}

pub fn Thread.new(now: Tick) -> Thread { Thread { charged_until: now } }

// Charges the ticks since the last call to the innermost section, if there is one.
pub fn Thread.run_until(edit self, now: Tick) {
  require now >= @charged_until

  if now > @charged_until and not @open.is_empty() {
    @open[@open.size - 1].own.push(Span { from: @charged_until, to: now })
  }

  @charged_until = now
}

pub fn Thread.is_innermost(self, number: Number) -> Bool {
  @open.last() is some(innermost) and innermost.number == number
}

pub fn Thread.begin(edit self, take section: Section) { @open.push(section) }

pub fn Thread.end(edit self) -> Section {
  @open.pop() else panic("the caller has checked which section is innermost")
}

pub fn Thread.end_all(edit self) -> List<Section> { @open.split_off(0) }
