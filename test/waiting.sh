#!/bin/sh
# Many cut jobs wait through many frames. The built program, $PROGRAM, compares them in under a
# second, but would need minutes if it did any work for each job in each frame.
set -eu
size=${SIZE:-100000}

awk -v size="$size" '
  function put(event) { printf "%d %d main %s\n", ++n, t, event; return n }
  BEGIN {
    for (j = 0; j < size; j++) { job[j] = put("begin - script"); put("pause " job[j]) }
    n++
    for (f = 0; f < size; f++) {
      put("frame")
      update = put("begin - update"); t += f % 10 ? 5 : 20; put("end " update)
    }
    put("frame")
    n++
    for (j = 0; j < size; j++) { put("resume " job[j]); put("end " job[j]) }
  }' > trace
timeout 30 "$PROGRAM" compare --deadline 10 trace > out || { echo "exit code $?"; exit 1; }
[ "$(tail -n +4 out)" = " +15.0  20.0       5.0  update" ]
