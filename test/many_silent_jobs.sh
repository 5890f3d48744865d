#!/bin/sh
# Many cut jobs write no line through many frames. The built program, $PROGRAM, folds, compares or
# explains them in under a second, but would need minutes if it did any work for each job, or each
# path, in each frame.
set -eu
size=${SIZE:-100000}

# $1 is the kind of job, and $2 is the event by which it shows again.
write_trace() {
  awk -v size="$size" -v kind="$1" -v showing="$2" '
    function put(thread, event) { printf "%d %d %s %s\n", ++n, t, thread, event; return n }
    BEGIN {
      for (j = 0; j < size; j++) {
        job[j] = kind == "unknown" ? ++n : put("main", "begin - script" (kind == "named" ? j : ""))
        if (kind == "nested") put("main", "begin " job[j] " wait")
        put("main", "pause " job[j])
      }
      n++
      for (f = 0; f < size; f++) {
        put("main", "frame")
        update = put("main", "begin - update"); t += f % 10 ? 5 : 20; put("main", "end " update)
        if (f % 10) { script = put("main", "begin - script" f); t++; put("main", "end " script) }
      }
      put("main", "frame")
      n += 2 * size
      for (j = 0; j < size; j++) put("worker", showing " " job[j])
    }' > trace
}

# The paths of the jobs of kind $1. They may have run in every frame, so none can be compared.
cut_paths() {
  case $1 in
    alike) echo script ;;
    unknown) echo "[unknown]" ;;
    nested) printf 'script\nscript;wait\n' ;;
    named) awk -v size="$size" 'BEGIN { for (j = 0; j < size; j++) print "script" j }' ;;
  esac
}

write_expected() {
  printf ' +15.0  20.0       5.0  update\n\n'
  echo "Not compared (incomplete in every slow frame, or in every ordinary one):"
  cut_paths "$1" | LC_ALL=C sort \
    | awk 'NR <= 20 { print "  " $0 } END { if (NR > 20) print "and", NR - 20, "more (see --top)" }'
}

# What hitches lists under each slow frame.
write_frame_list() {
  cut_paths "$1" | LC_ALL=C sort \
    | awk 'NR <= 3 { print "  " $0 } END { if (NR > 3) print "and", NR - 3, "more (see --paths)" }'
}

for jobs in "alike resume" "unknown resume" "nested end" "named pause"; do
  write_trace $jobs
  timeout 30 "$PROGRAM" fold --frame "$(awk '$4 == "frame" { print $1; exit }' trace)" trace > out \
    || { echo "fold, $jobs: exit code $?"; exit 1; }
  { cut_paths $jobs | sed 's/$/;[incomplete]/' | LC_ALL=C sort | sed 's/$/ 0/'; echo "update 20"; } \
    | diff - out

  timeout 30 "$PROGRAM" compare --deadline 10 --keep-unknown trace > out \
    || { echo "$jobs: exit code $?"; exit 1; }
  write_expected $jobs > expected
  tail -n +4 out | diff expected -

  timeout 30 "$PROGRAM" hitches --deadline 10 --keep-unknown --top "$size" trace > out \
    || { echo "hitches, $jobs: exit code $?"; exit 1; }
  write_frame_list $jobs > list
  awk -v size="$size" '{ list = list $0 "\n" } END {
    for (f = 0; f < size; f += 10) {
      printf "\ngrowth  ticks  ordinary  path\n +15.0     20       5.0  update\nNot compared:\n%s", list
    }
  }' list > expected
  [ "$(sed -n 4p out | awk '{ print $1, $2, $4 }')" = "$((size / 10)) $size update" ]
  tail -n +5 out | grep -v "^Frame .* took 20 ticks, 10 over.$" | diff expected -
done
