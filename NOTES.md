# Notes

## Open questions
None.

## Rules that must always hold
1. A section's own ticks plus its children's ticks equal its running time exactly.
2. A paused job is charged nothing until it resumes, and keeps its call path on any thread. No job is charged twice for one tick, even after a loss.
3. A section that was cut by lost lines is marked incomplete. One that isn't marked has its true time.
4. Time is never put under a guessed caller.
5. An incomplete section never counts in the comparison, even as 0 ticks in a frame where the trace shows that it may have run.
6. A path is ranked only if it took longer in slow frames, and the one that grew most comes first.
7. When slow frames are compared with ordinary ones, every path either has a mean in both, or is listed as not compared (or counted in that list's "and K more"). No path is both ranked and listed.

## Other rules
- The line format is the one in README.md. One series of numbers covers all threads, so a loss cuts every section that's open at the time, even in a paused job.
- A job isn't a child of the section that it interrupts. It has its own call path, and the interrupted section isn't running meanwhile.
- Paths leave out the thread, so a path's ticks are added up over all threads, and may exceed a frame's length.
- Folded lines are sorted by path, and a section that took no ticks still has a line.
- The ticks between the lines on either side of a loss are charged to nothing.
- After a loss, a line that names a cut section shows that its callers are open on that thread too, and that the cut sections inside it have ended. A later line that says otherwise is refused, and so is one that runs a section that's known to be in a paused job.
- An unknown section is refused inside a job if it has paused or resumed itself, began before the job, or began before a line that showed all that's open in the job without it.
- Three kinds of contradiction after a loss may be accepted: two unknown sections in one job that end in the wrong order, an unknown section that turns up in a job after running while that job was paused or elsewhere, and more changes than the lost lines could hold.
- A cut job that never shows again is taken to have ended in the loss, so its paths count as 0 where no other run of them shows.
- A cut section is charged again only when a later line shows that it was running. If only its job's pause or resume shows, those ticks go to the job's `[incomplete]` line.
- A section that's open when the trace ends runs until the last line's tick, unless its job is paused.
- A section that spans frames counts in each for the ticks that fall there. Ticks before the first frame line and after the last are folded, but not compared.
- A frame with lost lines is left out of the comparison whole, and not just its cut sections.
- In a mean, a frame where the path didn't run counts as 0. A frame where an incomplete section ran, or may have run, doesn't count for that section's path. If that path is unknown, the whole frame is left out. Only a section's own ticks matter here, so a frame of no ticks is never left out for one.
- A cut section may have run whenever its job did, until a line shows what's open in the job. A job may have run at any time from the loss until it shows again, except that one which shows by resuming has been paused since the latest loss.
- Means are rounded to a tenth of a tick before they're compared. Equal growths are ordered by path, and so are the paths that weren't compared.
- With no slow frames or no ordinary ones, `compare` says so, lists no paths and exits with 0.
- The first bad line stops the run with no output, even if it's a last line that was cut short. Its message gives its position in the file, and not its NUMBER.
- `fold` writes names as the profiler gave them. `compare` replaces the characters that aren't safe to print, in the ranking and the list alike.
- Very deep nesting may be costly in time and memory. README.md has the figures.
- A trace can't use the names `[incomplete]` and `[unknown]`.
