// Checks `compare` against a plain version.
import ../growths { Growth }
import ../verdicts { Rules, Verdict }
import ./game
import ./outcome { read_game }
import ./plain { largest_first, plain_frames, plain_paths }

test "the comparison matches a plain one" (seed: u32, keep_unknown: Bool) {
  played = game.play(seed, 150, each(0, 2))
  rules = Rules { deadline: 10, keep_unknown }
  thread: Text? = each(none, "thread-0")
  outcome = read_game(played, rules, thread: thread)
  frames = plain_frames(played, outcome.seen, rules)
  var grown = List<(Int, Growth)>(), not_compared = List<Text>()
  verdicts = frames.map(frame => frame.verdict)
  for path in plain_paths(played, outcome.seen, thread) {
    if path.mean(frames, :slow) is some(slow) and path.mean(frames, :ordinary) is some(ordinary) {
      growth = Growth { path: path.text, slow: :mean(slow), ordinary }
      if slow > ordinary { grown.push((slow - ordinary, growth)) }
    } else if verdicts.has(:slow) and verdicts.has(:ordinary) {
      not_compared.push(path.text)
    }
  }

  expect outcome.verdicts == verdicts + [Verdict.unfinished]
  expect outcome.comparison.ranking.shown == largest_first(grown).map(((_, growth)) => growth)
  expect outcome.comparison.not_compared.shown == not_compared
}

test "--thread compares the same frames, and no fewer paths" (seed: u32) {
  played = game.play(seed, 150, each(0, 2, 5))
  whole = read_game(played)
  part = read_game(played, thread: "thread-0")
  expect part.verdicts == whole.verdicts
  expect part.comparison.not_compared.shown.all(
    path => whole.comparison.not_compared.shown.has(path)
  )
  expect part.hitches.longest.shown.map(hitch => hitch.frame)
    == whole.hitches.longest.shown.map(hitch => hitch.frame)
}
