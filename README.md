# Frame Trace Folder

`framefold` turns a game profiler's begin and end lines into folded call stacks, following jobs between threads. It also ranks the call paths that grew most in frames that missed their deadline, and explains each of those frames.

Build it with `stet build -o tmp/framefold`. The commands read standard input if there's no file.

    $ tmp/framefold fold examples/hitch.trace
    framefold: the trace has lost 3 lines
    stream level 15
    stream level;decompress 100
    update 160
    update;[incomplete] 20
    update;animate 30
    update;physics 290
    update;physics;[incomplete] 0

Each line has a path's own ticks, which leave out its children's. Flame graph tools read this format. The note about lost lines goes to standard error.

Names are written as the profiler gave them. A flame graph tool that accepts two counts on a line may misread one that ends in a space and a number, such as `system 7`.

    $ tmp/framefold compare --deadline 160 examples/hitch.trace
    framefold: the trace has lost 3 lines
    Compared 1 slow frame with 2 ordinary frames.
    Left out 1 frame with lost lines.

    growth   slow  ordinary  path (mean own ticks per frame)
    +215.0  240.0      25.0  update;physics
     +70.0   80.0      10.0  stream level;decompress

A frame is slow if it takes more ticks than `--deadline`.

The last frame has no end, so it's never compared or counted. If it lost no lines and is already slow at the trace's last line, as after a hang, `compare` and `hitches` end their summary with:

    Left out frame 2, which was already 8980 over when the trace ended.

A frame in which an incomplete section may have run doesn't count toward its path's mean. A path that's left with no slow frame, or no ordinary one, can't be compared and is listed last. It may still be the cause of a hitch, as with a main loop that's open when the capture stops:

    Compared 1 slow frame with 1 ordinary frame.

    No compared path grew in the slow frames.

    Not compared (incomplete in every slow frame, or in every ordinary one):
      loop

`--top N` shows N paths in place of 20, both in the ranking and in this list.

If lost lines cut a job and it never shows again, it's taken to have ended in the loss. One that in fact ran on can make a steady path seem to have grown.

The exit code is 1 for a line that's malformed or contradicts earlier ones, 2 for a wrong option or input that can't be read, and 3 if output was lost. A closed pipe, as after `| head`, gives 141. Lost lines aren't an error, and they can hide a contradiction (see NOTES.md).

## Each slow frame

`compare` averages the slow frames, so one long load can outrank garbage collection that spoils many. `hitches` chooses the same frames, and measures each slow one on its own.

    $ tmp/framefold hitches --deadline 160 examples/hitch.trace
    framefold: the trace has lost 3 lines
    Compared 1 slow frame with 2 ordinary frames.
    Left out 1 frame with lost lines.

    frames  over  worst  cause
         1   140     12  update;physics

    Frame 12 at tick 300 took 300 ticks, 140 over.
    growth  ticks  ordinary  path
    +215.0    240      25.0  update;physics
     +70.0     80      10.0  stream level;decompress

A frame is named by the NUMBER of the line that starts it. A path's growth is its own ticks in that frame less its ordinary mean. The path that grew most is the frame's cause, if it grew by at least half of the ticks that the frame ran over. Otherwise the frame has no single cause.

The first table covers all the slow frames. It gives how many each cause had, how far they ran over in all, and the longest of them. The longest frames follow. `--top N` shows N of them in place of 5, and `--paths N` shows N paths in each of a frame's lists in place of 3.

A path is listed as not compared in a frame if an incomplete section with it may have run there, or in every ordinary frame. It then can't be named as the cause, though it may be the true one.

## One frame's flame graph

`hitches` named frame 12 above. To see where all of its time went, give that number to `fold`:

    $ tmp/framefold fold --frame 12 examples/hitch.trace
    framefold: the trace has lost 3 lines
    stream level 5
    stream level;decompress 80
    update 50
    update;physics 240

Only the own ticks that fall in that frame count, added up over all threads. They're the ticks that `hitches` shows without `--thread`. A section that spans frames counts for its part in this one, under its whole path. Paths that took no time of their own there are left out, so there may be no lines at all.

The exception is a path's `[incomplete]` line. It's written even with 0 if a loss in that frame cut one of the path's sections, or if an incomplete one may have run there, as `hitches` judges that without `--thread`.

Any frame will do, slow or not. It lasts until the next `frame` line, and the last one until the trace's last line. If lines were lost in it, their ticks are missing, and it takes in any frames whose `frame` lines were among them. A note on standard error then says so:

    $ tmp/framefold fold --frame 20 examples/hitch.trace
    framefold: the trace has lost 3 lines
    framefold: frame 20 has lost lines, and may include later frames
    update;[incomplete] 20
    update;animate 30
    update;physics;[incomplete] 0

The whole trace is still checked. If it's valid but no `frame` line has the number, the exit code is 2.

## One thread

A background job that merely runs through a long frame grows with it, and can outrank what held the frame up. If the frames wait for one thread, give it to `hitches` or `compare`, as in `--thread main`. Above, that leaves just `update;physics`.

Only own ticks spent on that thread then count, so a job that moved counts for just the part that it ran there. The same frames are compared. A section that's open when the trace ends, with no line lost since it began, keeps a frame out of its path's mean only if it took own ticks there on that thread. One that a loss cut may have run on any thread. If no line of the trace has the thread, the exit code is 2.

## The trace

Each line is `NUMBER TICK THREAD EVENT`. The profiler numbers the lines of all threads in one series from 1, counting those that it drops, and ticks never go back. Blank lines are skipped, and so are those that start with `#`, whatever bytes they hold. Any other line that isn't UTF-8 is refused.

| Event | Meaning |
|-|-|
| `begin - NAME` | A section with no caller begins. It's a *job*, and whatever the thread had open waits until it pauses or ends. |
| `begin CALLER NAME` | A section begins inside the innermost one, whose begin line has the number CALLER. |
| `end SECTION` | The innermost section ends. SECTION is the number of its begin line. |
| `pause JOB` | The running job leaves its thread, with all that's open inside it. JOB is the number of its begin line. |
| `resume JOB` | The paused job continues on this thread. |
| `frame` | A frame starts, for all threads. |

A name is the rest of the line. It may have spaces, but no semicolon or ASCII control character.

## Lost lines

A jump in the numbers means that lines were lost.

- Every section that's open then is incomplete, and so is one that's open when the trace ends. The ticks seen in it are written under `;[incomplete]`, and the comparison ignores them.
- A section whose begin line was lost is called `[unknown]`, and the paths inside it start there.
- `compare` and `hitches` leave out the frames that lost lines, and those in which an `[unknown]` path may have run. If that section is one that wraps the whole game, add `--keep-unknown` to compare the latter anyway.

## What's proved and what's tested

The proofs start from parsed lines, and stop before the results are printed. They cover calls that return, so they don't rule out a panic.

Proved to hold after every line of any trace, even one that contradicts itself:

- No section of a paused job is on a thread, and no job is on two threads.
- A section that ends as complete has had no line lost since it began.

Proved of a line that has the next number, doesn't go back in time, and fits what's known to be open:

- It's accepted, and leaves other threads alone.
- Unless it starts a frame, it first charges its thread's innermost section exactly the ticks since that thread was last charged. That section's callers get none.
- With `--thread`, those ticks count just if it names the line's thread. Without it, they all count.
- A section that begins has no ticks yet. Its path is its caller's with its name added, and is unknown just if the caller's is.
- A job that pauses or resumes moves whole, and gets none of the ticks before its resume. While no lines are lost, a paused job doesn't change.

Proved of lost lines:

- A jump in the numbers counts as a loss in the frame that it falls in, and in no other.
- It closes each open section once, as incomplete, with its ticks up to the line before the jump. Anything else that the line closes is incomplete too, and has no ticks.
- A section that's reopened after a loss is still incomplete, and starts with no ticks.

The remaining proofs take the frames and the closed sections as given, including when each cut section may have run.

Proved of `fold`:

- Without `--frame`, the totals hold every section's own ticks once.
- With `--frame`, a section adds just its own ticks in that frame. No tick falls in two frames.
- A section with no ticks there starts a line just if it's incomplete, and either may have run there or had begun by the end of a loss there. The same goes for those that may be open inside it.
- Each total is listed once, with `[incomplete]` added to just those of incomplete sections.

Proved of `compare` and `hitches`:

- A frame is compared just if it has ended, lost no lines and, without `--keep-unknown`, wasn't found to have an unknown path. It's then slow just if it's longer than the deadline.
- The last frame is found to be over just if it lost no lines and is longer than the deadline, and by that much. That the commands measure it up to the trace's last line, and report it, is only tested.
- A complete section adds to its path, in each frame, just its own ticks there, less any that `--thread` leaves out. No other tick from the first frame on is dropped.
- An incomplete section adds no ticks. A frame doesn't count for its path, or for the paths that may be open inside it, just if it may have run there. That's on any thread if a line was lost since it began, and otherwise on one that's measured.
- A path's mean is its ticks in the frames that count for it, divided by their number, to the nearest tenth.
- `compare` ranks just the paths whose mean grew, with the largest growth first.
- If there are both slow frames and ordinary ones, the paths that `compare` lists as not compared are just those that lack a slow mean or an ordinary one. So none of them is ranked. Otherwise it lists none.
- If there are both, the causes' counts in `hitches` and the frames with no single cause add up to the number of slow frames, whatever `--top` and `--paths` are.
- Each cause is compared in the frame that's given as its worst, and no compared path grew more there.
- Each path that's shown as having grown in a frame is compared in it, and has its ticks there and its ordinary mean.

In `hitches`, each slow frame should be counted once: under the path that grew most if that's at least half of its overrun, and otherwise as having no single cause. Measuring the frames, finding each one's largest growth and counting by that rule are each proved. That the command puts them together rightly is only tested, so no proof rules out a wrong "No single cause" or a wrong overrun.

Only tested:

- That the charges add up over a whole trace, so that own ticks plus children's ticks equal running time. Generated games, whose true times are known, check this.
- Which sections come back after a loss, in which jobs and under which callers, and when they may have run. The same games lose lines, and check the paths, which sections are incomplete and each frame's totals.
- Which contradictions are refused, by example. Damaged traces, and random lines that the program accepts, check that no job is charged twice for a tick, while it's paused or after its end, and that no job holds another job, an older section or one that it was seen without.
- In `hitches`, which frames are shown, the order of each table, which frame is a cause's worst, that no path which grew is missing, and each frame's list of paths that weren't compared. A plain version checks these on the games, with and without `--thread`.
- That over a whole trace `fold --frame` gives a path the ticks that `hitches` shows, and that the frames add up to the whole fold, less what came before the first. The games check both, and compare every frame with a plain version.
- That a frame marks every section that the trace shows to have been cut in it, and that a section which ended before a loss isn't marked for it. The games check both.
- That a loss doesn't multiply the memory of `compare` and `hitches`, on generated traces of waiting jobs.
- Parsing, the options, and passing each closed section to the totals.
- That a path is spelled rightly and appears just once in a list, and the order of the folded lines, of ties and of the paths that weren't compared.
- All printing: the numbers, the layout, and cutting a list at `--top` or `--paths`.

Checked at run time, with a panic if a bug breaks them: a thread's clock and the frames' starts never go back, the frames' numbers rise, and no total overflows.

On one machine, a trace of 30 million lines (1.2 GB) took 3 s and 13 MB to fold, and 6 s and 700 MB to compare. `--frame` makes a fold some 10 to 20% slower, or up to twice as slow if it has thousands of losses in deep jobs, and takes no more memory. `compare` keeps a total for each path in each frame that it ran in. `hitches` costs about the same, and some 100 bytes more for each slow frame. Very deep nesting is costly. The commands spell out every path, which takes 2 GB at a depth of 20,000. Each loss takes time in proportion to the sections that are open, so 100,000 losses take 5 s at a depth of 1,000.

A loss adds little memory. With 100 jobs that wait 30 calls deep and run in each of 50,000 frames, all three commands take about 190 MB, or 230 MB after a loss. It can add up if one job loses begin lines in many separate losses, each inside the last and with differently named calls. With 100 of those, and a job that then ran in every other one of 400,000 frames, `compare` took 470 MB.
