// Checks `hitches` against a plain version.
import ../excerpts { Excerpt }
import ../growths { Growth }
import ../hitches { Cause, Hitch, Limits, SlowFrame }
import ../verdicts { Rules }
import ./game
import ./outcome { read_game }
import ./plain { PlainFrame, PlainPath, largest_first, plain_frames, plain_paths }

// A slow frame, with all the paths that grew in it, by how much, and all that weren't compared.
data PlainHitch { frame: SlowFrame, grown: List<(Int, Growth)>, not_compared: List<Text> }

// Longest first, and then earliest.
fn plain_hitches(frames: [PlainFrame], paths: [PlainPath], deadline: Int) -> List<PlainHitch> {
  if not frames.any(frame => frame.verdict == :ordinary) { return [] }

  var hitches = List<PlainHitch>()
  for index, frame in frames {
    if frame.verdict != :slow { continue }
    var grown = List<(Int, Growth)>(), not_compared = List<Text>()
    for path in paths {
      if path.counts(frame) and path.mean(frames, :ordinary) is some(ordinary) {
        ticks = path.ticks_in(frame)
        growth = Growth { path: path.text, slow: :in_frame(ticks), ordinary }
        if ticks * 10 > ordinary { grown.push((ticks * 10 - ordinary, growth)) }
      } else {
        not_compared.push(path.text)
      }
    }

    length = frame.to - frame.from
    overrun = length - deadline
    hitches.push(PlainHitch {
      frame: SlowFrame { index, number: frame.number, start: frame.from, length, overrun },
      grown: largest_first(grown),
      not_compared,
    })
  }

  hitches.sorted_by(hitch => (-hitch.frame.length, hitch.frame.number))
}

fn PlainHitch.cause(self) -> Text? {
  (amount, growth) = try @grown.first()
  if amount >= @frame.overrun * 5 { growth.path } else { none }
}

fn plain_causes(hitches: [PlainHitch], paths: [PlainPath]) -> List<Cause> {
  var causes = List<Cause>()
  for path in paths {
    caused = hitches.filter(hitch => hitch.cause() == path.text).map(hitch => hitch.frame)
    worst = caused.min_by(frame => (-frame.length, frame.number)) else continue
    overrun = caused.sum(frame => frame.overrun)
    causes.push(Cause { path: path.text, frames: caused.size, overrun, worst })
  }

  causes.sorted_by(cause => (-cause.frames, -cause.overrun))
}

fn excerpt<T: Copy>(items: [T], limit: Int) -> Excerpt<T> {
  Excerpt { shown: copy items.first_items(limit), total: items.size }
}

test "the slow frames are explained as a plain version explains them" (
  seed: u32,
  keep_unknown: Bool,
) {
  played = game.play(seed, 150, each(0, 2))
  rules = Rules { deadline: each(4, 10), keep_unknown }
  limits = each(Limits { frames: 2, paths: 1 }, Limits { frames: 150, paths: 4 })
  thread: Text? = each(none, "thread-0")
  outcome = read_game(played, rules, limits, thread)
  paths = plain_paths(played, outcome.seen, thread)
  hitches = plain_hitches(plain_frames(played, outcome.seen, rules), paths, rules.deadline)
  expect outcome.hitches.causes == plain_causes(hitches, paths)
  expect outcome.hitches.without_cause == hitches.count(hitch => hitch.cause() is none)

  cut = hitches.map(hitch => Hitch {
    frame: hitch.frame,
    grown: excerpt(hitch.grown.map(((_, growth)) => growth), limits.paths),
    not_compared: excerpt(hitch.not_compared, limits.paths),
  })

  expect outcome.hitches.longest == excerpt(cut, limits.frames)
}

test "a path isn't compared in a frame where it ran incomplete on the thread" (seed: u32) {
  played = game.play(seed, 150, each(0, 2, 5))
  rules = Rules { deadline: 4, keep_unknown: true }
  hitches = read_game(played, rules, Limits { frames: 150, paths: 150 }, "thread-0").hitches
  for number, _ in played.sections {
    if played.is_complete(number) { continue }
    for tick in played.own_ticks_on(number, "thread-0") {
      hitch = hitches.longest.shown.first_where(
        shown => shown.frame.start <= tick < shown.frame.start + shown.frame.length
      ) else continue
      if played.has_sign_of(number, tick) {
        expect hitch.not_compared.shown.has(played.path(number))
      }
    }
  }
}
