// Checks `fold`, with and without --frame, against a plain version.
import ../folded { Folded }
import ../hitches { Limits }
import ../trace { read_all }
import ../verdicts { Rules }
import ./game { Game }
import ./outcome { read_game }
import ./plain { PlainFrame, plain_paths }

type Steps = Int where 0 <= it <= 150

test "with no loss, each folded line has its running time less its children's" (
  seed: u32,
  steps: Steps,
) {
  played = game.play(seed, steps, 0)
  var totals = Map<Text, Int>()
  for number, section in played.sections {
    mark = if section.end_line is none { ";[incomplete]" } else { "" }
    totals.get_or_insert(played.path(number) + mark, 0) += section.running.size
      - played.children_ticks(number).size
  }

  expect read_game(played).folded
    == totals.keys().sorted().map(path => "{path} {totals[path]}\n").join("")
}

// Folds the frame as the command does, with just the frames that have started as each section
// closes.
fn fold_frame(played: Game, number: Int) -> Text {
  var folded = Folded()
  replay =
    read_all(played.trace(), (section, frames) => folded.add_in_frame(section, frames, number))
  folded.text(replay.paths)
}

// Each tick that's charged, with the label of its folded line. After a loss, which ticks were seen
// in a cut section is the program's word.
fn plain_charges(played: Game) -> List<(Text, Int)> {
  seen = read_game(played).seen
  has_loss = played.has_lost_any(1, played.lines.size)
  played.sections.keys().flat_map(number => {
    is_complete = played.is_complete(number)
    label = played.path(number) + if is_complete { "" } else { ";[incomplete]" }
    ticks = if is_complete or not has_loss {
      played.own_ticks(number)
    } else {
      seen.filter(part => part.number == number).flat_map(part => part.own)
    }

    ticks.map(tick => (label, tick))
  })
}

// Which marks have a line with 0 is left to the next test.
test "a frame is folded as a plain version folds it" (seed: u32, steps: Steps) {
  played = game.play(seed, steps, each(0, 2, 10))
  charges = plain_charges(played)
  starts = played.frame_starts()
  for at, start in starts {
    end = starts.get(at + 1)?.tick else Int.max_value()
    var totals = Map<Text, Int>()
    for (label, tick) in charges {
      if start.tick <= tick < end { totals.increment(label) }
    }

    folded = fold_frame(played, start.number)
    for path in marked_paths(folded) { _ = totals.get_or_insert("{path};[incomplete]", 0) }
    expect folded == totals.keys().sorted().map(label => "{label} {totals[label]}\n").join("")
  }
}

test "a frame marks the paths that were cut in it or may have run incomplete, and no others" (
  seed: u32,
) {
  played = game.play(seed, 100, each(0, 2, 10), stops_anywhere: true)
  paths = plain_paths(played, read_game(played).seen, none)
  cut = played.sections.keys().filter(number => not played.is_complete(number))
  cutting_lines = Map.of(cut, number => (number, played.lines_that_cut(number)))
  shown_ticks = Map.of(cut, number => {
    (number, played.own_ticks(number).filter(tick => played.has_sign_of(number, tick)))
  })

  starts = played.frame_starts()
  for at, start in starts {
    end = starts.get(at + 1) else played.lines[played.lines.size - 1]
    lost = played.lines[start.number..end.number].filter(line => line.is_lost)
    marked = marked_paths(fold_frame(played, start.number))

    // What the game knows to have been cut in the frame, or to have run in it.
    for number in cut {
      if cutting_lines[number].any(line => start.number < line < end.number)
          or shown_ticks[number].any(tick => start.tick <= tick < end.tick) {
        expect marked.has(played.path(number))
      }
    }

    // A path that hitches wouldn't compare is marked. Any other mark needs a loss in the frame,
    // and a section that had begun by then and hadn't been seen to end.
    frame = PlainFrame { number: start.number, from: start.tick, to: end.tick, verdict: :slow }
    for path in paths {
      if not path.counts(frame) {
        expect marked.has(path.text)
      } else if marked.has(path.text) {
        expect cut.any(
          number => played.path(number) == path.text
            and lost.any(
              line => number <= line.number
                and not played.lines[..line.number].any(
                  earlier => not earlier.is_lost and earlier.text.ends_with(" end {number}")
                )
            )
        )
      }
    }
  }
}

fn marked_paths(folded: Str) -> List<Text> {
  ticks_by_label(folded).keys().filter_map(label => Text(try label.strip_suffix(";[incomplete]")))
}

fn ticks_by_label(folded: Str) -> Map<Text, Int> {
  var ticks = Map<Text, Int>()
  for line in folded.lines() {
    (label, some(count)) = line.cut_last(' ') else panic("a folded line ends with its ticks")
    ticks[label] = count.to_int() else panic("a folded line ends with its ticks")
  }

  ticks
}

test "the frames add up to the whole fold, less what came before the first" (seed: u32) {
  played = game.play(seed, 150, each(0, 2, 10))
  starts = played.frame_starts()
  var left = ticks_by_label(read_game(played).folded)
  for start in starts {
    for label, ticks in ticks_by_label(fold_frame(played, start.number)) { left[label] -= ticks }
  }

  for (label, tick) in plain_charges(played) {
    if tick < starts[0].tick { left[label] -= 1 }
  }

  expect left.all((_, ticks) => ticks == 0)
}

test "a path has the ticks in a folded frame that hitches shows" (seed: u32, keep_unknown: Bool) {
  played = game.play(seed, 150, each(0, 2))
  rules = Rules { deadline: each(4, 10), keep_unknown }
  for hitch in read_game(played, rules, Limits { frames: 150, paths: 150 }).hitches.longest.shown {
    folded = ticks_by_label(fold_frame(played, hitch.frame.number))
    for growth in hitch.grown.shown {
      expect growth.slow == :in_frame(folded[growth.path])
      expect not folded.has("{growth.path};[incomplete]")
    }
  }
}
