# Frame Trace Folder

`framefold` turns a game profiler's begin and end lines into folded call stacks, following jobs between threads. It also ranks the call paths that grew most in frames that missed their deadline.

Build it with `stet build -o tmp/framefold`. Both commands read standard input if there's no file.

    $ tmp/framefold fold examples/hitch.trace
    framefold: the trace has lost 3 lines
    stream level 15
    stream level;decompress 100
    update 160
    update;[incomplete] 20
    update;animate 30
    update;physics 290
    update;physics;[incomplete] 0

Each line has a path's own ticks, which leave out its children's. Flame graph tools read this format. The note about lost lines goes to standard error.

    $ tmp/framefold compare --deadline 160 examples/hitch.trace
    framefold: the trace has lost 3 lines
    Compared 1 slow frame with 2 ordinary frames.
    Left out 1 frame with lost lines.

    growth   slow  ordinary  path (mean own ticks per frame)
    +215.0  240.0      25.0  update;physics
     +70.0   80.0      10.0  stream level;decompress

A frame is slow if it takes more ticks than `--deadline`. `--top N` shows N paths in place of 20.

The exit code is 1 for a line that's malformed or contradicts earlier ones, 2 for a wrong option or input that can't be read, and 3 if output was lost. Lost lines aren't an error.

## The trace

Each line is `NUMBER TICK THREAD EVENT`. The profiler numbers the lines of all threads in one series from 1, counting those that it drops, and ticks never go back. Blank lines, and those that start with `#`, are skipped.

| Event | Meaning |
|-|-|
| `begin - NAME` | A section with no caller begins. It's a *job*, and whatever the thread had open waits until it pauses or ends. |
| `begin CALLER NAME` | A section begins inside the innermost one, whose begin line has the number CALLER. |
| `end SECTION` | The innermost section ends. SECTION is the number of its begin line. |
| `pause JOB` | The running job leaves its thread, with all that's open inside it. JOB is the number of its begin line. |
| `resume JOB` | The paused job continues on this thread. |
| `frame` | A frame starts, for all threads. |

A name is the rest of the line. It may have spaces, but no semicolon or ASCII control character.

## Lost lines

A jump in the numbers means that lines were lost.

- Every section that's open then is incomplete, and so is one that's open when the trace ends. The ticks seen in it are written under `;[incomplete]`, and the comparison ignores them. A frame in which it may have run doesn't count toward its path's mean.
- A section whose begin line was lost is called `[unknown]`, and the paths inside it start there.
- `compare` leaves out the frames that lost lines, and those in which an `[unknown]` path may have run. If that section is one that wraps the whole game, add `--keep-unknown` to compare the latter anyway.

## What's proved and what's tested

Proved, each about one step:

- When a thread's ticks are charged, its innermost section gets exactly those ticks, and its callers get none.
- A job that pauses leaves its thread whole and unchanged. While no lines are lost, no line that doesn't name it changes it.
- Cutting the open sections leaves none open, and marks each that it returns as incomplete. One that's reopened is still marked, and starts with no ticks.
- When a stretch of time is split among frames, a frame gets just the ticks that fall in it, and the parts add up to all of it from the first frame on.
- An incomplete section adds nothing to the comparison's totals, and a frame that's marked as having lost lines is neither slow nor ordinary.
- Given the paths' means, the ranking has exactly those that grew, with the largest growth first.

How these steps fit together is only tested. Generated games with jobs and lost lines check that own ticks plus children's ticks equal running time, that exactly the cut sections are marked, that paths are true, and that the means match a plain calculation. Parsing and the output's layout are tested by example.

On one machine, a trace of 30 million lines (1.2 GB) took 2 s and 13 MB to fold, and 5 s and 700 MB to compare. `compare` keeps a total for each path in each frame.
