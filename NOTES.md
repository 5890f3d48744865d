# Notes

## Open questions
None.

## Rules that must always hold
1. A section's own ticks plus its children's ticks equal its running time exactly.
2. A paused job is charged nothing until it resumes, and keeps its call path on any thread. No job is charged twice for one tick, even after a loss.
3. A section that was cut by lost lines is marked incomplete. One that isn't marked has its true time.
4. Time is never put under a guessed caller.
5. An incomplete section never counts in the comparison, even as 0 ticks in a frame where the trace shows that it may have run on a thread that's being measured. Nor does it count toward a growth or a cause in `hitches`.
6. A path is ranked only if it took longer in slow frames, and the one that grew most comes first.
7. When `compare` contrasts slow frames with ordinary ones, every path either has a mean in both, or is listed as not compared (or counted in that list's "and K more"). No path is both ranked and listed.
8. When `hitches` has slow frames and ordinary ones, every compared slow frame is counted exactly once, under one cause or as having none, whatever `--top` and `--paths` are.
9. No tick is counted in two frames.
10. Where `hitches` without `--thread` shows a path's ticks in a frame, `fold --frame` gives that path the same ticks.
11. A frame's fold marks every cut section that the trace shows may have run in it.
12. `fold --frame` costs about what `fold` does.

## Other rules
- The line format is the one in README.md. One series of numbers covers all threads, so a loss cuts every section that's open at the time, even in a paused job.
- A job isn't a child of the section that it interrupts. It has its own call path, and the interrupted section isn't running meanwhile.
- Paths leave out the thread, so without `--thread` a path's ticks are added up over all threads, and may exceed a frame's length.
- With `--thread`, only own ticks spent on that thread count, under their whole path. It doesn't affect which frames are compared, so a frame in which an unknown path ran on another thread is still left out.
- With `--thread`, a section that a loss cut keeps out every frame that it may have run in, even one before the loss, where it was seen on another thread.
- `--thread` has to match a line's THREAD exactly, and a `frame` line will do. If none does, the exit code is 2, but a bad line is reported first.
- Folded lines are sorted by path, and a section that took no ticks still has a line.
- For `--frame`, a loss cuts the sections that are open then or that a later line shows to have been, such as one whose begin line it lost. It cuts those that may still be open inside them too.
- `fold --frame` counts the own ticks from the tick of the `frame` line with that number up to that of the next, or to the trace's last line. They're added up over all threads, under their whole path.
- It folds any frame, even one that isn't compared. An incomplete section's ticks there go under `[incomplete]`, even if it was cut in another frame. The count of lost lines still covers the whole trace, and comes before the note that the frame has lost some.
- A lost `frame` line starts no frame, so the one before runs on to the next that was kept.
- If no `frame` line has the number given to `--frame`, even if that's 0 or negative, the exit code is 2. A bad line is reported first.
- The ticks between the lines on either side of a loss are charged to nothing.
- After a loss, a line that names a cut section shows that its callers are open on that thread too, and that the cut sections inside it have ended. A later line that says otherwise is refused, and so is one that runs a section that's known to be in a paused job.
- An unknown section is refused inside a job if it has paused or resumed itself, began before the job, or began before a line that showed all that's open in the job without it.
- Three kinds of contradiction after a loss may be accepted: two unknown sections in one job that end in the wrong order, an unknown section that turns up in a job after running while that job was paused or elsewhere, and more changes than the lost lines could hold.
- A cut job that never shows again is taken to have ended in the loss, so its paths count as 0 where no other run of them shows.
- A cut section is charged again only when a later line shows that it was running. If only its job's pause or resume shows, those ticks go to the job's `[incomplete]` line.
- A section that's open when the trace ends runs until the last line's tick, unless its job is paused.
- A section that spans frames counts in each for the ticks that fall there. Ticks before the first frame line and after the last are folded, but not compared.
- A frame with lost lines is left out of the comparison whole, and not just its cut sections.
- A last frame that's already over the deadline is named whatever ran in it, and with any `--thread`. One that lost lines is neither named nor counted among the frames with lost lines.
- In a mean, a frame where the path didn't run counts as 0. A frame where an incomplete section ran, or may have run, on a measured thread doesn't count for that section's path. If that path is unknown, the whole frame is left out, whatever the thread. Only a section's own ticks matter here, so a frame of no ticks is never left out for one.
- A cut section may have run whenever its job did, until a line shows what's open in the job. A job may have run at any time from the loss until it shows again, except that one which shows by resuming has been paused since the latest loss.
- Means are rounded to a tenth of a tick before they're compared. Equal growths are ordered by path, and so are the paths that weren't compared.
- With no slow frames or no ordinary ones, `compare` says so, lists no paths and exits with 0. `hitches` writes the same.
- In `hitches`, a path's growth is its own ticks in one frame less its rounded ordinary mean. The frame's cause is the path that grew most, if that's at least half of the overrun. Equal growths go by path.
- A path isn't compared in a frame that doesn't count for it. If no ordinary frame counts for it, it's listed as not compared in every slow frame, even one that it didn't run in.
- Causes are ordered by their number of frames, then the sum of their overruns, then path, and are never cut. Of slow frames that are equally long, the earlier comes first, and is its cause's worst.
- A count of frames in a sentence has commas, as in "No single cause in 1,200 slow frames". Ticks, frame numbers, tables and "and K more" have none.
- The first bad line stops the run with no output, even if it's a last line that was cut short. Its message gives its position in the file, counting comments and blank lines, and not its NUMBER.
- `fold` writes names as the profiler gave them. `compare` and `hitches` replace the characters that aren't safe to print, in tables and lists alike.
- `compare` and `hitches` take about as much memory after a loss as they would without it.
- Very deep nesting may be costly in time and memory, and so may many losses of begin lines in one job. README.md has the figures.
- A trace can't use the names `[incomplete]` and `[unknown]`.
