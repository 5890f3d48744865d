# Notes

## Open questions
None.

## Rules that must always hold
1. A section's own ticks plus its children's ticks equal its running time exactly.
2. A paused job is charged nothing until it resumes, and keeps its call path on any thread. No job is charged twice for one tick, even after a loss.
3. A section that was cut by lost lines is marked incomplete. One that isn't marked has its true time.
4. Time is never put under a guessed caller.
5. An incomplete section never counts in the comparison, even as 0 ticks in a frame where the trace shows that it may have run on a thread that's being measured. Nor does it count toward a growth or a cause in `hitches`.
6. A path is ranked only if it took longer in slow frames, and the one that grew most comes first.
7. When `compare` contrasts slow frames with ordinary ones, every path either has a mean in both, or is listed as not compared (or counted in that list's "and K more"). No path is both ranked and listed.
8. When `hitches` has slow frames and ordinary ones, every compared slow frame is counted exactly once, under one cause or as having none, whatever `--top` and `--paths` are.
9. No tick is counted in two frames.
10. Where `hitches` without `--thread` shows a path's ticks in a frame, `fold --frame` gives that path the same ticks.
11. A frame's fold marks every cut section that the trace shows may have run in it.
12. `fold --frame` costs about what `fold` does.

## Other rules

### Reading a trace
- A trace can't use the names `[incomplete]` and `[unknown]`.
- The first bad line stops the run with no output, even if it's a last line that was cut short. Its message gives its position in the file, counting comments and blank lines, and not its NUMBER. It's reported before a `--frame` or a `--thread` that the trace doesn't have.
- A section that's open when the trace ends runs until the last line's tick, unless its job is paused.

### Lost lines
- A loss cuts every section that's open, even in a paused job. The ticks between the lines on either side of it are charged to nothing.
- A cut section is charged again only when a later line shows that it was running. If only its job's pause or resume shows, those ticks go to the job's `[incomplete]` line.
- A cut section may have run whenever its job did, until a line shows what's open in the job. A job may have run at any time from the loss until it shows again, except that one which shows by resuming has been paused since the latest loss. If it never shows again, its paths count as 0 where no other run of them shows.
- After a loss, a line that names a cut section shows that its callers are open on that thread too, and that the cut sections inside it have ended. A later line that says otherwise is refused, and so is one that runs a section that's known to be in a paused job.
- An unknown section is refused inside a job if it has paused or resumed itself, began before the job, or began before a line that showed all that's open in the job without it.
- Three kinds of contradiction after a loss may be accepted: two unknown sections in one job that end in the wrong order, an unknown section that turns up in a job after running while that job was paused or elsewhere, and more changes than the lost lines could hold.

### `fold`
- Folded lines are sorted by path. Without `--frame`, a section that took no ticks still has a line.
- With `--frame`, an incomplete section's ticks go under `[incomplete]` even if it was cut in another frame. A loss in the frame marks the sections that are open then, or that a later line shows to have been, such as one whose begin line it lost. It marks those that may still be open inside them too. The count of lost lines still covers the whole trace, and a NUMBER of 0 or less is treated like any other that no `frame` line has.

### `compare` and `hitches`
- A path's ticks are added up over all threads unless there's a `--thread`, so they may exceed a frame's length. A section that spans frames counts in each for the ticks that fall there. Ticks before the first `frame` line and after the last are folded, but not compared.
- In a mean, a frame where the path didn't run counts as 0. Only a section's own ticks can keep a frame out of a mean, or get it left out for an unknown path, so neither happens to a frame of no ticks.
- Means are rounded to a tenth of a tick before they're compared or subtracted. Equal growths are ordered by path, even when choosing a cause, and so are the paths that weren't compared.
- `--thread` has to match a line's THREAD exactly, and a `frame` line will do. The ticks that count keep their whole path. A frame in which an unknown path ran on another thread is still left out. A section that a loss cut keeps out every frame that it may have run in, even one before the loss, where it was seen on another thread.
- A last frame that's already over the deadline is named whatever ran in it, and with any `--thread`. One that lost lines is neither named nor counted among the frames with lost lines.
- With no slow frames or no ordinary ones, both commands say so in the same words, list no paths and exit with 0.
- In `hitches`, a path that no ordinary frame counts for is listed as not compared in every slow frame, even one that it didn't run in.
- Causes are ordered by their number of frames, then the sum of their overruns, then path, and are never cut. Of slow frames that are equally long, the earlier comes first, and is its cause's worst.
- A count of frames in a sentence has commas, as in "No single cause in 1,200 slow frames". Ticks, frame numbers, tables and "and K more" have none.
- The characters of a path that aren't safe to print are replaced, in tables and lists alike.
