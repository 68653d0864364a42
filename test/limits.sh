#!/bin/sh
# Runs the largest calculations that fit, and some that don't, through the built program.
set -eu

# Prints $1 as many times as $2 says.
copies() { awk -v text="$1" -v n="$2" 'BEGIN { while (n-- > 0) printf "%s", text }'; }

# The last line of the answers for the file `in` has to be $1 on all four machines.
answers() {
  for registers in 2 16; do
    "$PROGRAM" --code --trace --registers $registers in > out
    tail -n 1 out | grep -Eq "=( +$1){4}\$" || { echo "expected $1: $(tail -n 1 out)"; exit 1; }
  done
}

refuses() {
  code=0
  "$PROGRAM" in > out 2> err || code=$?
  [ $code = 1 ] && [ ! -s out ] && grep -qF "$1" err || { echo "expected $1: $(cat err)"; exit 1; }
}

# The longest chain. The memory-to-memory machine takes 6 bytes for each of these operators.
{ printf 'x = 0'; copies ' + 1' 10922; } > in; answers 10922
{ printf 'x = 0'; copies ' + 1' 10923; } > in; refuses "memory-memory machine's code is over"
{ printf 'x = 0'; copies ' + 1' 13107; } > in; refuses 'code is over'
{ printf 'x = 0'; copies ' + 1' 1000000; } > in; refuses 'too many operators'
{ printf 'given a = 2; x = 0'; copies ' + a * a' 2900; } > in; answers 11600

# The deepest parentheses and loops.
{ printf 'x = '; copies '1 - (' 4095; printf 5; copies ')' 4095; } > in; answers -4
{ printf 'x = '; copies '(' 1000000; } > in; refuses 'nested too deeply'
{ printf 'x = '; copies '-' 1000000; } > in; refuses 'nested too deeply'
{ copies 'repeat 1 {' 2900; printf 'x = 7'; copies '}' 2900; } > in; answers 7
{ copies 'repeat 1 {' 4095; printf 'x = '; copies '-' 4095; printf 7; copies '}' 4095; } > in
refuses 'code is over'
copies 'repeat 1 {' 1000000 > in; refuses 'nested too deeply'

# The most variables.
awk 'BEGIN { for (n = 1; n <= 32768; n++) print "given v" n " = " n }' > full
{ cat full; echo 'v32768 = (v1 + v2) * (v32768 - v3)'; } > in; answers 98295
{ cat full; echo 'x = 1'; } > in; refuses 'room for only 32768 variables'
{ cat full; echo 'repeat 2 {}'; } > in; refuses "no room for this loop's counter"

# A long run, in which the sum wraps many times.
echo 'given i = 0, sum = 0; repeat 10000000 { i = i + 1; sum = sum + i }' | "$PROGRAM" > out
tail -n 1 out | grep -Eq '=( +-2004260032){4}$'
