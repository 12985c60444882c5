#!/bin/sh
# Gives the built program, $PROGRAM, a --max-loop far above the size of the logs. Where they part,
# the search for a pass then runs to the end of a log, and has to take linear time. Each run takes
# well under a second, and would take many minutes if a pass were unpacked afresh each time that it grew.
set -eu
rounds=100000

cat > map <<'END'
field pc 16 address
field a 8
log emulator
  pc = column 1
  a = column 2
log reference
  pc = column 1
  a = column 2
END

repeat() { awk -v count="$1" -v lines="$2" 'BEGIN { while (count--) printf lines }'; }

# Takes the two logs, and then the exit code and a line of the report that they should give.
expect_report() {
  for max_loop in 1000000 9223372036854775807; do
    code=0
    timeout 30 "$PROGRAM" map "$1" "$2" --max-loop "$max_loop" > out || code=$?
    if [ "$code" != "$3" ] || ! grep -q "$4" out; then
      echo "$1 and $2 with --max-loop $max_loop: exit code $code, and $(cat out)"
      exit 1
    fi
  done
}

# Every round comes back to the last step that agreed, but none is a wait, since it changes `a`.
printf '1 0\n3 0\n' > straight
{ echo '1 0'; repeat "$rounds" '2 5\n1 0\n'; } > astray
expect_report astray straight 1 '^Divergence: pc, a differ at emulator line 2 and reference line 2'
expect_report straight astray 1 '^Divergence: pc, a differ at emulator line 2 and reference line 2'

# One pass is as long as that, and is folded.
{ echo '1 0'; repeat "$rounds" '2 0\n4 0\n'; cat straight; } > detour
expect_report detour straight 0 '^ *200,001  *0  folded'
expect_report straight detour 0 '^ *0  *200,001  folded'
