#!/bin/sh
# Runs the largest calculations that fit, and some that don't, through the built program.
set -eu

# Prints $1 as many times as $2 says.
copies() { awk -v text="$1" -v n="$2" 'BEGIN { while (n-- > 0) printf "%s", text }'; }

# The last line of the answers for the file `in` has to be $1 on all four machines.
answers() {
  for registers in 2 16; do
    "$PROGRAM" --code --trace --registers $registers in > out
    tail -n 1 out | grep -Eq "=( +$1){4}\$" || { echo "expected $1: $(tail -n 1 out)"; exit 1; }
  done
}

refuses() {
  code=0
  "$PROGRAM" in > out 2> err || code=$?
  [ $code = 1 ] && [ ! -s out ] && grep -qF "$1" err || { echo "expected $1: $(cat err)"; exit 1; }
}

# The longest chain. The memory-to-memory machine takes 6 bytes for each of these operators.
{ printf 'x = 0'; copies ' + 1' 10922; } > in; answers 10922
{ printf 'x = 0'; copies ' + 1' 10923; } > in; refuses "memory-memory machine's code is over"
{ printf 'x = 0'; copies ' + 1' 13107; } > in; refuses 'code is over'
{ printf 'x = 0'; copies ' + 1' 1000000; } > in; refuses 'too many operators'
{ printf 'given a = 2; x = 0'; copies ' + a * a' 2900; } > in; answers 11600

# The deepest parentheses and loops.
{ printf 'x = '; copies '1 - (' 4095; printf 5; copies ')' 4095; } > in; answers -4
{ printf 'x = '; copies '(' 1000000; } > in; refuses 'nested too deeply'
{ printf 'x = '; copies '-' 1000000; } > in; refuses 'nested too deeply'
{ copies 'repeat 1 {' 2900; printf 'x = 7'; copies '}' 2900; } > in; answers 7
{ copies 'repeat 1 {' 4095; printf 'x = '; copies '-' 4095; printf 7; copies '}' 4095; } > in
refuses 'code is over'
copies 'repeat 1 {' 1000000 > in; refuses 'nested too deeply'

# The most variables.
awk 'BEGIN { for (n = 1; n <= 32768; n++) print "given v" n " = " n }' > full
{ cat full; echo 'v32768 = (v1 + v2) * (v32768 - v3)'; } > in; answers 98295
{ cat full; echo 'x = 1'; } > in; refuses 'room for only 32768 variables'
{ cat full; echo 'repeat 2 {}'; } > in; refuses "no room for this loop's counter"

# The longest lists, and the deepest indexes.
{ printf 'given v = ['; copies '7,\n' 32767; echo '9]'; } > full
{ cat full; echo 'v[32767] = v[32767] * v[0]'; } > in
"$PROGRAM" --answers --code --trace in | tail -n 1 | grep -q '^v = \[7, .*, 7, 63\]$'
{ cat full; echo 'v[32768] = 1'; } > in; refuses 'line 32769: index 32768 is outside v (0 to 32767)'
{ printf 'given v = ['; copies '7,' 1000000; echo '9]'; } > in; refuses "v doesn't fit"
{ printf 'given '; copies v 1000000; echo '[32767], x = 3'; } > in; answers 3
echo 'given v[32765]; repeat 32765 as i { v[i] = i }; x = v[32764]' > in; answers 32764
{ printf 'given v = [1, 0]; x = '; copies 'v[' 4095; printf 0; copies ']' 4095; } > in; answers 1
{ printf 'given v[1]; x = '; copies 'v[' 1000000; } > in; refuses 'nested too deeply'
{ printf 'given v[1];'; copies 'repeat 1 {' 4095; printf 'x = '; copies 'v[' 4095; printf 0
  copies ']' 4095; copies ' - 0' 13107; copies '}' 4095; } > in
refuses 'code is over'
{ printf 'given v[1]; x = '; copies 'v[' 4095; printf 0; copies ']' 4095; copies ' - 0' 5000; } > in
answers 0

# The most swaps, at 18 bytes each on the accumulator machine, and the deepest and longest places.
{ echo 'given a = 1, b = 2'; copies 'swap a, b;' 3639; echo 'swap b, b'; } > in; answers 1
{ echo 'given a = 1, b = 2'; copies 'swap a, b;' 3641; } > in; refuses 'code is over'
{ printf 'given v = [1, 0]; swap v[0], '; copies 'v[' 4096; printf 0; copies ']' 4096; } > in
answers 1
{ printf 'given v = [3, 4]; swap v[0], v[1'; copies ' - 0' 10000; printf ']'; } > in; answers 3
{ printf 'given v[1]; swap v[0], '; copies 'v[' 1000000; } > in; refuses 'nested too deeply'
{ cat full; echo 'swap v[0], v[32767]'; } > in
"$PROGRAM" --answers --code --trace in | tail -n 1 | grep -q '^v = \[9, .*, 7, 7\]$'
echo 'given v[32765]; repeat 32765 as i { v[i] = i }
  repeat 16382 as i { swap v[i], v[32764 - i] }; x = v[0] - v[32763]' > in; answers 32763

# A long run, in which the sum wraps many times.
echo 'given i = 0, sum = 0; repeat 10000000 { i = i + 1; sum = sum + i }' | "$PROGRAM" > out
tail -n 1 out | grep -Eq '=( +-2004260032){4}$'
