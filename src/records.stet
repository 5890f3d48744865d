// Reads one line of a trace: `NUMBER TICK THREAD EVENT`.

pub type Tick = Int where it >= 0

// The profiler numbers its lines from 1. A section is known by the number of its begin line.
pub type Number = Int where it >= 1

pub type Event =
  | begin(caller: Number?, name: Str)
  | end(section: Number)
  | pause(job: Number)
  | resume(job: Number)
  | frame

pub data Record { number: Number, tick: Tick, thread: Str, event: Event }

pub table Malformed | message: Str {
  not_utf8          | "the line isn't UTF-8"
  bad_number        | "expected the line's number, from 1 to 2^63 - 1"
  bad_tick          | "expected a tick, from 0 to 2^63 - 1"
  bad_event         | "expected a thread, and then begin, end, pause, resume or frame"
  bad_caller        | "expected the number of the caller's begin line, or - if there's no caller"
  bad_section       | "expected the number of a begin line"
  no_name           | "expected the section's name"
  bad_name          | "a name can't hold a semicolon or a control character"
  reserved_name     | "the names [incomplete] and [unknown] are kept for the output"
  extra_text        | "there's more text after the event"
}

pub const incomplete_mark = "[incomplete]"
pub const unknown_name = "[unknown]"

const blanks = ascii_set(" \t")

// Returns none for a blank line or a comment, which may hold any bytes.
pub fn parse(line: [u8]) -> Record? {
  bytes = line.trim()
  if bytes.is_empty() or bytes.starts_with("#") { return none }

  text = bytes.utf8() else fail Malformed.not_utf8
  (number_word, after_number) = first_word(text)
  (tick_word, after_tick) = first_word(after_number)
  (thread, event_text) = first_word(after_tick)
  number = parse_number(number_word) else fail Malformed.bad_number
  tick = tick_word.parse_digits(10) else fail Malformed.bad_tick
  Record { number, tick, thread, event: parse_event(event_text) }
}

fn parse_event(text: Str) -> Event {
  (verb, rest) = first_word(text)
  match verb {
    "begin" => {
      (caller, name) = first_word(rest)
      :begin(parse_caller(caller), checked_name(name))
    }
    "end" => :end(parse_section(rest))
    "pause" => :pause(parse_section(rest))
    "resume" => :resume(parse_section(rest))
    "frame" => if rest.is_empty() { :frame } else { fail Malformed.extra_text }
    else => fail Malformed.bad_event
  }
}

fn parse_caller(word: Str) -> Number? {
  if word == "-" { return none }
  caller = parse_number(word) else fail Malformed.bad_caller
  caller
}

fn parse_section(text: Str) -> Number {
  (word, rest) = first_word(text)
  section = parse_number(word) else fail Malformed.bad_section
  if not rest.is_empty() { fail Malformed.extra_text }
  section
}

fn parse_number(word: Str) -> Number? { Number.of(try word.parse_digits(10)) }

// Refuses a name that would read as something else in a folded line.
fn checked_name(name: Str) -> Str {
  if name.is_empty() { fail Malformed.no_name }
  if name.bytes.any(byte => byte == ';' or byte < ' ' or byte == 127) { fail Malformed.bad_name }
  if name == incomplete_mark or name == unknown_name { fail Malformed.reserved_name }
  name
}

// Returns the first word, and what follows the blanks after it.
fn first_word(text: Str) -> (Str, Str) {
  end = text.find_in(blanks) else text.size
  (text[..end], text[end..].trim_start())
}
