# Reviews

## 2027-01-08, at 66ae54f

Two small bugs. No wrong tick count, panic or lost output was found.

### What was tried

- 100,000 games from a separate generator, on one to three threads, most with lost lines. None was refused. `fold`, `fold --frame` and the ticks in `hitches` matched the true times, allowing for a cut job that never shows again. Where no section was incomplete, so did the ranking and the causes.
- Odd text: CR LF, a byte order mark, no lines, a last line cut short, a name of 100 MB, the largest ticks and numbers, a trace given twice, and the program's own output. Also a folder, a closed input, a full disk and the options' extremes.
- Twelve shapes of trace at 400,000 rounds each, such as a job that keeps moving, a main loop, frequent losses, and as many names, threads or paused jobs. Each command took under 3 s.

### Bugs

**1. Repeated losses in one job take minutes.** Each frame here loses two lines: the end of the job's step, and the begin of the next.

    awk 'function put(e) { print ++n, ++t, "w", e; return n }
         BEGIN { put("begin - job"); put("begin 1 step")
           for (f = 0; f < 200000; f++) { n += 2; put("end " put("begin " n " x"))
             put("pause 1"); put("frame"); put("resume 1") } }' > trace

- Right: about a second. README.md says that a loss takes time in proportion to the sections that are open, and no more than three ever are. The trace is 26 MB.
- Seen: `fold` took 57 s, and `compare --deadline 5` took 272 s. With 50,000 frames they took 2 s and 15 s.
- It needs very regular losses. If every hundredth frame keeps those two lines, both take under 1 s.

**2. A comment that isn't UTF-8 stops the run.**

    printf '# Ren\351\n1 0 m begin - a\n2 5 m end 1\n' | framefold fold

- Right: `a 5`. README.md says that lines which start with `#` are skipped, and no document says that a trace has to be UTF-8.
- Seen: no output, `line 1: the line isn't UTF-8`, and exit code 1. A name such as `caf\351` is refused too, which may be wanted, but isn't among README.md's rules for names.

### For the owner to decide

These follow README.md or NOTES.md, but could mislead a user. A `/` separates a trace's lines.

1. **`compare` can drop the worst frame's cause without a word.** A path is listed as not compared only if it's incomplete in *every* slow frame, or every ordinary one. On `1 0 m frame / 2 10 m frame / 3 21 m frame / 4 21 w begin - gc / 5 900 m frame`, `compare --deadline 10` says "No path grew in the slow frames.", though `gc` filled a frame of 879 ticks. `hitches` does list it.
2. **A hang in the last frame isn't mentioned.** On `1 0 m frame / 2 10 m frame / 3 10 m begin - hang / 4 9000 m end 3`, `hitches --deadline 10` says "None of the compared frames missed the deadline.", and doesn't say that it left out a frame that was already far over.
3. **A cut job that never shows again can be blamed wrongly.** On `1 0 m frame / 2 0 w begin - audio / 3 20 w end 2 / 4 20 m frame / 5 20 w begin - audio / 7 20 m frame / 8 30 m frame / 9 40 m frame`, `hitches --deadline 10` names `audio` as the cause, with an ordinary mean of 0.0. It may have run throughout. Add `10 40 w end 5`, and it's not compared.
4. **`fold --frame` doesn't say whether this frame is whole.** Its note covers the whole trace. A frame may be missing ticks, or take in later frames whose `frame` lines were lost. Even one that lost no lines can be missing a cut job: on `1 0 w begin - load / 3 0 m frame / 4 10 m frame / 5 100 m frame / 7 110 w end 1`, `fold --frame 4` writes nothing, while `hitches` lists `load` as not compared there.
5. **A name that ends in a number is ambiguous.** `system 7` folds to `system 7 5`, which a flame graph tool may read as two counts.

The other named gaps did no harm when tried. Contradictions that a loss hides gave only `[incomplete]` and `[unknown]` lines, and nesting 20,000 deep took 4 s and 800 MB.

## 2027-01-08, second review, at 3914ec4

One small bug, in cost. No wrong tick count, wrong refusal or panic was found. The code hasn't changed since the review above, so its two bugs still stand.

### What was tried

- Which traces are refused: 460,000 short traces with losses, about half of them impossible, against a search of all that the lost lines could have done. No possible trace was refused. The 169 impossible ones that were accepted were all of the first two kinds in NOTES.md. The search put no limit on the changes in a loss, so it doesn't cover the third.
- `--thread`, `--keep-unknown` and small `--top` and `--paths`, on 71,000 games, most with incomplete sections. Each frame's ticks matched the true times, and a path that ran incomplete wasn't compared there, except in a cut job that never shows again. Given those lists, every mean, ranking and cause was right.
- A file that's reached through a link, cut at each byte, or replaced, removed, emptied or added to while it's read. Also slow and non-blocking pipes, odd spellings of options, and names with wide, invisible or unsafe characters.
- Long sections on many threads, one huge name in a long table, and cut jobs that keep pausing.

### Bug

**After one loss, `compare` and `hitches` can need gigabytes for a job that keeps pausing.** Here 100 scripts wait 30 calls deep, and are polled once a frame. One line is lost at the start.

    awk -v lost=1 'function put(e) { print ++n, ++t, "w", e; return n }
         BEGIN { for (j = 0; j < 100; j++) { s = job[j] = put("begin - script")
             for (d = 0; d < 30; d++) s = put("begin " s " call")
             put("pause " job[j]) }
           n += lost
           for (f = 0; f < 50000; f++) { put("frame")
             for (j = 0; j < 100; j++) { put("resume " job[j]); put("pause " job[j]) } } }' > trace

- Right: about 200 MB, which is what they take with `lost=0`, and what `fold` takes either way. README.md says that `compare` keeps a total for each path in each frame, and there are only 31 paths. It warns only of very deep nesting.
- Seen: 2.6 GB with `--deadline 300`, in about 3 s.

It's worse if the begin lines were the ones lost. On this trace of 14 MB, `fold` took 0.4 s and 13 MB, but `compare --deadline 5` took 36 s and 12.5 GB, and so did `hitches`. A like trace that's 100 deep took 1.4 GB.

    awk 'function put(e) { print ++n, ++t, "w", e }
         BEGIN { put("begin - job"); n += 1000
           for (f = 0; f < 200000; f++) { put("pause 1"); put("frame"); put("resume 1") }
           for (s = 1001; s > 1; s--) put("end " s) }' > trace

Both need a job that writes nothing but pauses and resumes for a long time after the loss.

### For the owner to decide

These follow README.md or NOTES.md, and the numbers go on from the list above.

6. **An idle worker can hide the main thread's cause, even with `--thread` and no loss.** On `1 0 m frame / 2 0 w begin - wait / 3 0 m begin - wait / 4 5 m end 3 / 5 10 m frame / 6 10 m begin - wait / 7 100 m end 6 / 8 100 m frame`, `hitches --deadline 10 --thread m` says "No single cause", and lists `wait` as not compared. Yet both of `m`'s waits are complete, and the second filled the frame. The worker's is merely open when the capture stops. README.md's reason is that a cut job may have run on any thread, but this one is known to have stayed on `w`. Add `9 100 w end 2`, and `wait` is the cause.
7. **A frame of no ticks can get an incomplete path blamed.** On `1 0 m frame / 2 0 w begin - audio / 3 20 w end 2 / 4 20 m frame / 5 20 w begin - audio / 6 30 m frame`, `hitches --deadline 10` rightly doesn't compare `audio`. Add `7 30 m frame`, and it's the cause, with an ordinary mean of 0.0 that comes from the empty frame alone, though it ran at every tick.
8. **`--keep-unknown` can blame a steady path, and the output suggests it with no warning.** On `1 0 m frame / 2 0 m begin - level / 3 0 m begin 2 draw / 4 10 m end 3 / 5 10 m frame / 8 10 m frame / 9 10 m begin 7 draw / 10 20 m end 9 / 11 20 m begin - gc / 12 25 m end 11 / 13 25 m frame`, `hitches --deadline 10` says "see --keep-unknown". With that, it names `[unknown];draw` in place of `gc`, though `draw` took 10 ticks in both frames. README.md advises it only for a section that wraps the whole game, and `--help` doesn't say so.
9. **A small trace can need a lot of memory to compare.** 256 threads that each keep one section open, under its own name, through 216,000 frames make a trace of 5 MB. `compare` took 12 s and 2.7 GB. With 64 threads it took 3 s and 680 MB.
10. **A trace whose lines end in CR alone is read as one line.** If it starts with a comment, as examples/hitch.trace does, `fold` writes nothing and exits with 0.
