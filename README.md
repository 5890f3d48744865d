# Frame Trace Folder

`framefold` helps you find out why a game missed a frame's deadline. It reads a trace from the game's profiler, which writes a line whenever a timed section of code begins or ends. It finds the slow frames and says what grew in each. It can also *fold* a frame, or the whole trace, into the list of call paths that flame graph tools read. It follows jobs that move between threads, and copes with lines that the profiler dropped.

## Find a slow frame, and fold it

Run these commands in the project's top folder. First build the program:

    $ stet build -o tmp/framefold

Then ask `hitches` for the frames of the sample trace that took more than 160 ticks. A tick is the profiler's unit of time.

    $ tmp/framefold hitches --deadline 160 examples/hitch.trace
    framefold: the trace has lost 3 lines
    Compared 1 slow frame with 2 ordinary frames.
    Left out 1 frame with lost lines.

    frames  over  worst  cause
         1   140     12  update;physics

    Frame 12 at tick 300 took 300 ticks, 140 over.
    growth  ticks  ordinary  path
    +215.0    240      25.0  update;physics
     +70.0     80      10.0  stream level;decompress

One frame was slow, and its number is 12. The likely cause is `physics`, called from `update`, which took 240 ticks there and 25 in an ordinary frame. To see where all of that frame's time went, give its number to `fold`:

    $ tmp/framefold fold --frame 12 examples/hitch.trace
    framefold: the trace has lost 3 lines
    stream level 5
    stream level;decompress 80
    update 50
    update;physics 240

Each line has a call path and its *own ticks*, which leave out those of the sections that it called. Pass these lines to a flame graph tool to draw them. The note about lost lines goes to standard error, so it won't get in the way.

Every command reads standard input if it's given no file, and `--help` lists its options.

## The trace

These lines come from the slow frame in examples/hitch.trace:

    12 300 main frame
    13 300 main begin - update
    14 310 main begin 13 physics
    15 320 worker-2 resume 8
    16 400 worker-2 end 9

The frame starts at tick 300. The thread `main` begins `update`, and ten ticks later begins `physics` inside it. Meanwhile `worker-2` picks up the job that began on line 8, and ends the section that began on line 9.

Each line is `NUMBER TICK THREAD EVENT`. The profiler numbers the lines of all threads in one series from 1, counting those that it drops, and ticks never go back. A section is known by the number of its begin line, and a frame by that of its `frame` line.

| Event | Meaning |
|-|-|
| `begin - NAME` | A section with no caller begins. It's a *job*, and has a call path of its own. Whatever the thread had open stops running until the job pauses or ends. |
| `begin CALLER NAME` | A section begins inside the innermost one, whose begin line has the number CALLER. |
| `end SECTION` | The innermost section ends. SECTION is the number of its begin line. |
| `pause JOB` | The running job leaves its thread, with all that's open inside it. JOB is the number of its begin line. |
| `resume JOB` | The paused job continues on this thread. |
| `frame` | A frame starts, for all threads. |

A name is the rest of the line. It may have spaces, but no semicolon or ASCII control character. Blank lines are skipped, and so are those that start with `#`, whatever bytes they hold. Any other line that isn't UTF-8 is refused.

### Lost lines

A jump in the numbers means that lines were lost.

- The loss *cuts* every section that's open then, and makes it *incomplete*. A section that's open when the trace ends is incomplete too. The ticks seen in it are written under `;[incomplete]`, and the comparison ignores them.
- A section whose begin line was lost is called `[unknown]`, and the paths inside it start there.
- `compare` and `hitches` leave out the whole of each frame that lost lines, or in which an `[unknown]` path may have run. If that section is one that wraps the whole game, add `--keep-unknown` to compare the latter anyway.

## The commands

### `hitches` explains each slow frame

A frame is slow if it takes more ticks than `--deadline`, and is ordinary otherwise. A path's growth is its own ticks in a slow frame less its mean in the ordinary ones. The path that grew most is the frame's cause, if it grew by at least half of the ticks that the frame ran over. Otherwise the frame has no single cause.

The first table covers all the slow frames. It gives how many each cause had, how far they ran over in all, and the longest of them. The longest frames follow. `--top N` shows N of them in place of 5, and `--paths N` shows N paths in each of a frame's lists in place of 3.

A frame in which an incomplete section may have run doesn't count for that section's path. The path is listed as not compared in such a frame, and in all of them if no ordinary frame counts for it. It then can't be named as the cause, though it may be the true one.

The last frame has no end, so it's never compared or counted. If it lost no lines and is already slow at the trace's last line, as after a hang, `compare` and `hitches` end their summary with:

    Left out frame 2, which was already 8980 over when the trace ended.

### `compare` averages the slow frames

`compare` chooses the same frames as `hitches`, and ranks the paths whose mean is larger in the slow ones. One long load can therefore outrank garbage collection that spoils many frames.

    $ tmp/framefold compare --deadline 160 examples/hitch.trace
    framefold: the trace has lost 3 lines
    Compared 1 slow frame with 2 ordinary frames.
    Left out 1 frame with lost lines.

    growth   slow  ordinary  path (mean own ticks per frame)
    +215.0  240.0      25.0  update;physics
     +70.0   80.0      10.0  stream level;decompress

A path that has no slow frame that counts for it, or no ordinary one, can't be compared and is listed last. It may still be the cause of a hitch, as with a main loop that's open when the capture stops:

    Compared 1 slow frame with 1 ordinary frame.

    No compared path grew in the slow frames.

    Not compared (incomplete in every slow frame, or in every ordinary one):
      loop

`--top N` shows N paths in place of 20, both in the ranking and in this list.

### `--thread` measures one thread

A background job that merely runs through a long frame grows with it, and can outrank what held the frame up. If the frames wait for one thread, give it to `hitches` or `compare`, as in `--thread main`. In the sample trace, that leaves just `update;physics`.

Only own ticks spent on that thread then count, so a job that moved counts for just the part that it ran there. The same frames are compared. A section that's open when the trace ends, with no line lost since it began, keeps a frame out of its path's mean only if it took own ticks there on that thread. One that a loss cut may have run on any thread. If no line of the trace has the thread, the exit code is 2.

### `fold` writes the call paths

Without `--frame`, `fold` adds up the whole trace. Paths leave out the thread, and names are written as the profiler gave them.

    $ tmp/framefold fold examples/hitch.trace
    framefold: the trace has lost 3 lines
    stream level 15
    stream level;decompress 100
    update 160
    update;[incomplete] 20
    update;animate 30
    update;physics 290
    update;physics;[incomplete] 0

With `--frame`, only the own ticks that fall in that frame count, added up over all threads. They're the ticks that `hitches` shows without `--thread`. A section that spans frames counts for its part in this one, under its whole path. Paths that took no time of their own there are left out, so there may be no lines at all.

The exception is a path's `[incomplete]` line. It's written even with 0 if a loss in that frame cut one of the path's sections, or if an incomplete one may have run there, as `hitches` judges that without `--thread`.

Any frame will do, slow or not. It lasts until the next `frame` line, and the last one until the trace's last line. If lines were lost in it, their ticks are missing, and it takes in any frames whose `frame` lines were among them. A note on standard error then says so:

    $ tmp/framefold fold --frame 20 examples/hitch.trace
    framefold: the trace has lost 3 lines
    framefold: frame 20 has lost lines, and may include later frames
    update;[incomplete] 20
    update;animate 30
    update;physics;[incomplete] 0

The whole trace is still checked. If it's valid but no `frame` line has the number, the exit code is 2.

### Exit codes

The exit code is 1 for a line that's malformed or contradicts earlier ones, 2 for a wrong option or input that can't be read, and 3 if output was lost. A closed pipe, as after `| head`, gives 141. Lost lines aren't an error, and they can hide a contradiction (see NOTES.md).

## Limits and costs

The answers can mislead in these ways:

- `compare` doesn't list a path that's incomplete in only some slow frames, so it can miss the worst frame's cause. `hitches` lists it.
- A frame of no ticks counts as 0 even for a path that's incomplete in all the other ordinary frames, which can get that path blamed.
- `--keep-unknown` can blame a steady path under its `[unknown]` name.
- If lost lines cut a job and it never shows again, it's taken to have ended in the loss. One that in fact ran on can make a steady path seem to have grown.
- A flame graph tool that accepts two counts on a line may misread a name that ends in a space and a number, such as `system 7`.
- Lines have to end in LF or CR LF. With CR alone, the trace is read as one line.

On one machine, a trace of 30 million lines (1.2 GB) took 3 s and 13 MB to fold, and 6 s and 700 MB to compare. `compare` keeps a total for each path in each frame that it ran in. `hitches` costs about the same, and some 100 bytes more for each slow frame. `--frame` makes a fold some 10 to 20% slower, or up to twice as slow if it has thousands of losses in deep jobs, and takes no more memory.

A loss adds little memory. With 100 jobs that wait 30 calls deep and run in each of 50,000 frames, all three commands take about 190 MB, or 230 MB after a loss.

Some shapes of trace cost much more:

- Very deep nesting is costly, since the commands spell out every path. That takes 2 GB at a depth of 20,000.
- Each loss takes time for every section that's open, so 100,000 losses take 5 s at a depth of 1,000.
- Very regular losses in one job take time that grows with the square of their number, even if few sections are open. With one in each of 100,000 frames, `fold` took 8 s and `compare` 57 s.
- Long sections on many threads cost memory. With 64 that ran through 216,000 frames, `compare` took 670 MB.
- Memory adds up if one job loses begin lines in many separate losses, each inside the last and with differently named calls. With 100 of those, and a job that then ran in every other one of 400,000 frames, `compare` took 470 MB.

## What's proved and what's tested

The proofs start from parsed lines, and stop before the results are printed. They don't rule out a panic.

These rules are proved for each line as it's read:

- No section of a paused job is on a thread, and no job is on two threads.
- A line that has the next number, doesn't go back in time and fits what's known to be open is accepted. Unless it starts a frame, it charges its thread's innermost section exactly the ticks since that thread was last charged, and charges no other. A section that it begins gets its caller's path with its name added.
- A job that resumes gets none of the ticks before its resume. While no lines are lost, a paused job doesn't change.
- A loss is counted in just the frame that it falls in, and closes each open section once, as incomplete. A section that ends as complete has had no line lost since it began.

These are proved of the commands, taking as given the frames, the closed sections and when each cut one may have run:

- `fold` counts every section's own ticks once, and marks just the incomplete ones. With `--frame` it counts just those in that frame, and no tick falls in two frames. An incomplete section that may have run there gets a line.
- `compare` and `hitches` judge each frame as slow, ordinary or left out by the rules above. A path's mean comes from just its complete sections' ticks, less any that `--thread` leaves out, in the frames that count for it.
- `compare` ranks just the paths whose mean grew, with the largest growth first. If there are both slow frames and ordinary ones, it lists as not compared just the paths that lack a mean in either.
- If there are both, the counts that `hitches` gives for the causes and for no single cause add up to the number of slow frames. Each cause is compared in the frame that's given as its worst, and no compared path grew more there. Each path that's shown as having grown is compared in that frame, and has its ticks there and its ordinary mean.

The rest is only tested, by examples and by generated games whose true times are known:

- The charges add up over a whole trace, so that own ticks plus children's ticks equal running time.
- The right sections come back after a loss, under the right callers, and are marked in the frames where they were cut or may have run.
- Contradictions are refused, and a damaged trace that's accepted charges no job twice, while it's paused or after its end.
- `hitches` counts each slow frame under the right cause, with the right overrun. The steps of that are proved, but not that they're put together rightly. Which frames it shows, which is a cause's worst, the order of its tables, that no path which grew is missing, and each frame's "Not compared" list are also only tested.
- `fold --frame` gives a path the ticks that `hitches` shows, and the frames add up to the whole fold, less what came before the first.
- A last frame that's already over the deadline is reported, and a loss doesn't multiply the memory of a comparison.
- Lines and options are parsed rightly, and each closed section is passed to the totals. A path is spelled rightly and appears once in a list, and ties and unranked lists are in order. Lists are cut at `--top` and `--paths`, and printed rightly.

A few rules are checked at run time, with a panic if a bug breaks them: a thread's clock and the frames' starts never go back, the frames' numbers rise, and no total overflows.

`stet prove` checks the proofs, and `stet test --scripts` runs the tests. src/commands/ tests each command on traces that were written by hand, and src/games/ checks them against plain versions on generated games. The scripts in test/ run large traces through the built program.
