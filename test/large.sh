#!/bin/sh
# Runs long, deep and gappy traces through the built program, $PROGRAM, in an empty folder.
# FRAMES sets the length of the first.
set -eu
frames=${FRAMES:-2000}

# Each frame runs 500 systems, and one job that changes threads. Every tenth frame is slow.
awk -v frames="$frames" '
  function put(thread, event) { printf "%d %d %s %s\n", ++n, t, thread, event; return n }
  BEGIN {
    for (f = 0; f < frames; f++) {
      put("main", "frame")
      job = put("worker-1", "begin - stream"); t += 3; put("worker-1", "pause " job)
      update = put("main", "begin - update")
      for (s = 0; s < 500; s++) {
        section = put("main", "begin " update " system " s)
        t += (s == 7 && f % 10 == 0) ? 1002 : 2
        put("main", "end " section)
      }
      put("main", "end " update)
      put("worker-2", "resume " job); t += 4; put("worker-2", "end " job)
    }
    put("main", "frame")
  }' > long
"$PROGRAM" fold long > out
[ "$(wc -l < out)" -eq 502 ]
grep -qx "stream $((frames * 7))" out
grep -qx "update;system 7 $((frames * 102))" out

# A frame has 1,007 lines. This is the last slow one, in which update has no time of its own.
"$PROGRAM" fold --frame $(((frames - 1) / 10 * 10 * 1007 + 1)) long > out
[ "$(wc -l < out)" -eq 501 ]
[ "$(grep -v " 2$" out)" = "$(printf 'stream 7\nupdate;system 7 1002')" ]

"$PROGRAM" compare --deadline 1500 long > out
[ "$(tail -n +4 out)" = "+1000.0  1002.0       2.0  update;system 7" ]
"$PROGRAM" hitches --deadline 1500 --top "$frames" long > out
[ "$(sed -n 4p out | tr -s ' ')" = " $((frames / 10)) $((frames / 10 * 507)) 1 update;system 7" ]
[ "$(grep -cx "+1000.0   1002       2.0  update;system 7" out)" -eq $((frames / 10)) ]
"$PROGRAM" hitches --deadline 1500 --thread worker-2 long > out
[ "$(sed -n 3p out | tr -d ,)" = "No single cause in $((frames / 10)) slow frames." ]

# Losing a line in every frame but the first 20 leaves those 20 to compare.
awk 'NR <= 20 * 1007 || NR % 1007 != 500' long | "$PROGRAM" compare --deadline 1500 > out 2> err
grep -qx "Compared 2 slow frames with 18 ordinary frames." out

# Recursion 5,000 deep. The output grows with the square of the depth.
awk 'BEGIN {
  print "1 0 main begin - f"
  for (n = 2; n <= 5000; n++) print n, n - 1, "main begin", n - 1, "f"
  for (n = 5001; n <= 10000; n++) print n, n - 1, "main end", 10001 - n
}' > deep
"$PROGRAM" fold deep > out
[ "$(awk '{ total += $2 } END { print NR, total }' out)" = "5000 9999" ]
