# Reviews

## 2027-01-08, at 66ae54f

Two small bugs. No wrong tick count, panic or lost output was found.

### What was tried

- 100,000 games from a separate generator, on one to three threads, most with lost lines. None was refused. `fold`, `fold --frame` and the ticks in `hitches` matched the true times, allowing for a cut job that never shows again. Where no section was incomplete, so did the ranking and the causes.
- Odd text: CR LF, a byte order mark, no lines, a last line cut short, a name of 100 MB, the largest ticks and numbers, a trace given twice, and the program's own output. Also a folder, a closed input, a full disk and the options' extremes.
- Twelve shapes of trace at 400,000 rounds each, such as a job that keeps moving, a main loop, frequent losses, and as many names, threads or paused jobs. Each command took under 3 s.

### Bugs

**1. Repeated losses in one job take minutes.** Each frame here loses two lines: the end of the job's step, and the begin of the next.

    awk 'function put(e) { print ++n, ++t, "w", e; return n }
         BEGIN { put("begin - job"); put("begin 1 step")
           for (f = 0; f < 200000; f++) { n += 2; put("end " put("begin " n " x"))
             put("pause 1"); put("frame"); put("resume 1") } }' > trace

- Right: about a second. README.md says that a loss takes time in proportion to the sections that are open, and no more than three ever are. The trace is 26 MB.
- Seen: `fold` took 57 s, and `compare --deadline 5` took 272 s. With 50,000 frames they took 2 s and 15 s.
- It needs very regular losses. If every hundredth frame keeps those two lines, both take under 1 s.

**2. A comment that isn't UTF-8 stops the run.**

    printf '# Ren\351\n1 0 m begin - a\n2 5 m end 1\n' | framefold fold

- Right: `a 5`. README.md says that lines which start with `#` are skipped, and no document says that a trace has to be UTF-8.
- Seen: no output, `line 1: the line isn't UTF-8`, and exit code 1. A name such as `caf\351` is refused too, which may be wanted, but isn't among README.md's rules for names.

### For the owner to decide

These follow README.md or NOTES.md, but could mislead a user. A `/` separates a trace's lines.

1. **`compare` can drop the worst frame's cause without a word.** A path is listed as not compared only if it's incomplete in *every* slow frame, or every ordinary one. On `1 0 m frame / 2 10 m frame / 3 21 m frame / 4 21 w begin - gc / 5 900 m frame`, `compare --deadline 10` says "No path grew in the slow frames.", though `gc` filled a frame of 879 ticks. `hitches` does list it.
2. **A hang in the last frame isn't mentioned.** On `1 0 m frame / 2 10 m frame / 3 10 m begin - hang / 4 9000 m end 3`, `hitches --deadline 10` says "None of the compared frames missed the deadline.", and doesn't say that it left out a frame that was already far over.
3. **A cut job that never shows again can be blamed wrongly.** On `1 0 m frame / 2 0 w begin - audio / 3 20 w end 2 / 4 20 m frame / 5 20 w begin - audio / 7 20 m frame / 8 30 m frame / 9 40 m frame`, `hitches --deadline 10` names `audio` as the cause, with an ordinary mean of 0.0. It may have run throughout. Add `10 40 w end 5`, and it's not compared.
4. **`fold --frame` doesn't say whether this frame is whole.** Its note covers the whole trace. A frame may be missing ticks, or take in later frames whose `frame` lines were lost. Even one that lost no lines can be missing a cut job: on `1 0 w begin - load / 3 0 m frame / 4 10 m frame / 5 100 m frame / 7 110 w end 1`, `fold --frame 4` writes nothing, while `hitches` lists `load` as not compared there.
5. **A name that ends in a number is ambiguous.** `system 7` folds to `system 7 5`, which a flame graph tool may read as two counts.

The other named gaps did no harm when tried. Contradictions that a loss hides gave only `[incomplete]` and `[unknown]` lines, and nesting 20,000 deep took 4 s and 800 MB.
