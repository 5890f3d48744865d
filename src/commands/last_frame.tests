// What `compare` and `hitches` say about a last frame that's already over the deadline.
import server/scenarios { run_command }
import ../games/game
import ../main { expect_output, loss_note, with_tool }

test "a last frame that's already over the deadline is named" with scenarios {
  input = "1 0 m frame\n2 10 m frame\n3 10 m begin - hang\n4 9000 m end 3\n"
  stdout = """
    Compared 0 slow frames with 1 ordinary frame.
    Left out frame 2, which was already 8980 over when the trace ended.

    None of the compared frames missed the deadline.

    """
  expect_output("hitches --deadline 10", input, stdout)
  expect_output("compare --deadline 10", input, stdout)
}

test "that frame ends the summary, and isn't compared" with scenarios {
  input = """
    1 0 m frame
    2 10 m frame
    3 10 m begin - gc
    4 30 m end 3
    5 30 m frame
    7 40 m frame
    8 40 m begin - save
    9 51 m begin 8 write
    """
  stdout = """
    Compared 1 slow frame with 1 ordinary frame.
    Left out 1 frame with lost lines.
    Left out frame 7, which was already 1 over when the trace ended.

    growth  slow  ordinary  path (mean own ticks per frame)
     +20.0  20.0       0.0  gc

    """
  expect_output("compare --deadline 10", input, stdout, loss_note(1))
}

test "a last frame isn't named if it's just on time, or lost lines" with scenarios {
  input = "1 0 m frame\n2 10 m frame\n" + each("3 20 m begin - a\n", "4 9000 m begin - a\n")
  with_tool(() => {
    expect run_command("{each("hitches", "compare")} --deadline 10", input: input).stdout
      .starts_with("Compared 0 slow frames with 1 ordinary frame.\n\n")
  })
}

test "wherever a game stops, the summary accounts for each frame that's known to be slow" (
  seed: u32,
) with scenarios {
  played = game.play(seed, 60, each(0, 4), stops_anywhere: true)
  deadline = 1 + seed % 8
  starts = played.frame_starts()
  var slow = 0, notes = List<Text>()
  for at, start in starts {
    end = starts.get(at + 1) else played.lines[played.lines.size - 1]
    over = end.tick - start.tick - deadline
    if over <= 0 or played.has_lost_any(start.number, end.number) { continue }
    if at < starts.size - 1 {
      slow += 1
    } else {
      notes.push(
        "Left out frame {start.number}, which was already {over} over when the trace ended."
      )
    }
  }

  command = "{each("hitches", "compare")} --deadline {deadline} --keep-unknown"
  with_tool(() => {
    stdout = run_command(command, input: played.trace()).stdout
    summary = stdout.cut_text("\n\n").0.lines()
    expect summary[0].starts_with("Compared {slow} slow")
    expect summary[1..].filter(line => not line.ends_with("lost lines.")).map(line => Text(line))
      == notes
  })
}
