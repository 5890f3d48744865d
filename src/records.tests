fn event_of(line: Str) -> Event? { (try parse(line)).event }

test "a line has a number, a tick, a thread and an event" {
  expect parse("7 120 main frame") == Record { number: 7, tick: 120, thread: "main", event: :frame }
  expect event_of("7 0 main begin - update") == :begin(none, "update")
  expect event_of("7 0 main begin 3 physics") == :begin(3, "physics")
  expect event_of("7 0 main end 3") == :end(3)
  expect event_of("7 0 worker-1 pause 3") == :pause(3)
  expect event_of("7 0 worker-2 resume 3") == :resume(3)
}

test "blanks separate the fields, and a name is the rest of the line" {
  expect event_of("  7\t0   main begin \t3  Map<K, V>::größe #2 \r")
    == :begin(3, "Map<K, V>::größe #2")
}

test "blank lines and comments hold no record" {
  expect parse(each("", " \t", "# 1 0 main frame")) is none
}

test "numbers may use all 63 bits" {
  record = parse("9223372036854775807 9223372036854775807 main frame") else panic("not blank")
  expect record.number == Int.max_value() and record.tick == Int.max_value()
}

test "a malformed line says what's wrong with it" {
  expect parse([u8(0xff)]) fails Malformed.not_utf8
  expect parse(each("0 0 main frame", "x 0 main frame")) fails Malformed.bad_number
  expect parse(
    each("1", "1 -1 main frame", "1 9223372036854775808 main frame")
  ) fails Malformed.bad_tick
  expect parse(each("1 0", "1 0 frame", "1 0 main start a")) fails Malformed.bad_event
  expect parse(each("1 0 main begin a", "1 0 main begin 0 a")) fails Malformed.bad_caller
  expect parse(each("1 0 main end", "1 0 main pause -")) fails Malformed.bad_section
  expect parse("1 0 main begin -") fails Malformed.no_name
  expect parse(each("1 0 main begin - a;b", "1 0 main begin - a\tb")) fails Malformed.bad_name
  expect parse(
    each("1 0 main begin - [unknown]", "1 0 main begin - [incomplete]")
  ) fails Malformed.reserved_name
  expect parse(each("2 0 main end 1 a", "2 0 main frame 1")) fails Malformed.extra_text
}
