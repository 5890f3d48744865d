#!/bin/sh
# Tests the output and exit codes of the built program, $PROGRAM. It runs in an empty folder.
set -eu

expect_exit() {
  expected_code=$1
  shift
  code=0
  "$PROGRAM" "$@" > out 2> err || code=$?
  [ "$code" = "$expected_code" ] || { echo "$*: exit code $code: $(cat err)"; exit 1; }
}

printf '1 0 main begin - update\n2 2 main begin 1 physics\n3 9 main end 2\n4 10 main end 1\n' > trace
expect_exit 0 fold trace
printf 'update 3\nupdate;physics 7\n' | diff - out

echo nonsense | expect_exit 1 fold
expect_exit 2 fold missing

code=0
"$PROGRAM" fold trace > /dev/full 2> err || code=$?
[ "$code" = 3 ] || { echo "a full disk gave exit code $code"; exit 1; }
