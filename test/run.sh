#!/bin/sh
# Tests the output and exit codes of the built program, $PROGRAM. It runs in an empty folder.
set -eu

echo 'given b = 20, c = 22; a = b + c' > sum
"$PROGRAM" sum | grep -q '^a .* 42$'
"$PROGRAM" --help | grep -q usage

code=0
echo 'a = 1 / 0' | "$PROGRAM" 2> err || code=$?
[ "$code" = 1 ]
grep -q 'line 1: division by zero' err
