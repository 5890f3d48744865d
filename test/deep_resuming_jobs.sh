#!/bin/sh
# After a loss, cut jobs only resume and pause through many frames. The built program, $PROGRAM,
# takes a second or two for each trace, but would need minutes if it went through a job's wait again
# for each unknown section in it. src/cost.tests limits the memory.
set -eu

# Compares the trace, explains it and folds the frame $1, and keeps each output under that name.
run_all() {
  timeout 30 "$PROGRAM" compare --deadline 300 --keep-unknown --top 100 trace > compare
  timeout 30 "$PROGRAM" hitches --deadline 300 --keep-unknown trace > hitches
  timeout 30 "$PROGRAM" fold --frame "$1" trace > fold
}

# 100 jobs wait 30 calls deep, and one line is lost before the first frame.
awk 'function put(event) { printf "%d %d w %s\n", ++n, ++t, event; return n }
  BEGIN {
    for (j = 0; j < 100; j++) {
      section = job[j] = put("begin - script")
      for (d = 0; d < 30; d++) section = put("begin " section " call")
      put("pause " job[j])
    }
    n++
    for (f = 0; f < 10000; f++) {
      put("frame"); if (f % 10 == 0) t += 200
      for (j = 0; j < 100; j++) { put("resume " job[j]); put("pause " job[j]) }
    }
  }' > trace
run_all 3202
[ "$(grep -c "^  script" compare)" -eq 31 ]
[ "$(grep -cx "and 28 more (see --paths)" hitches)" -eq 5 ]
[ "$(grep -c "call;\[incomplete\] 0$" fold)" -eq 30 ]
grep -qx "script;\[incomplete\] 100" fold

# One job loses the begin lines of 10,000 nested sections, and runs in every other frame.
awk 'function put(event) { printf "%d %d w %s\n", ++n, ++t, event }
  BEGIN {
    put("begin - job"); n += 10000
    for (f = 0; f < 200000; f++) {
      put("pause 1"); put("frame"); put("frame"); put("resume 1"); if (f % 2) t += 400
    }
    for (section = 10001; section > 1; section--) put("end " section)
  }' > trace
run_all 10004
[ "$(sed -n 1p compare)" = "Compared 99,999 slow frames with 300,000 ordinary frames." ]
[ "$(grep -cx "  \[unknown\]" hitches)" -eq 5 ]
printf '[unknown];[incomplete] 0\njob;[incomplete] 1\n' | diff - fold
