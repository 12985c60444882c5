#!/bin/sh
# Gives the built program, $PROGRAM, handlers that are nested thousands deep. Each run takes a few
# seconds at most, and far longer if every one of them were set aside with a copy of all inside it.
set -eu

cat > map <<'END'
field pc 16 address
interrupt F0 E0
return pc FF
log emulator
  pc = column 1
log reference
  pc = column 1
END

# Takes how many nests there are, their depth, and the lines that enter and leave each level.
nests() {
  awk -v count="$1" -v depth="$2" -v enter="$3" -v leave="$4" 'BEGIN {
    while (count--) {
      print 1
      for (i = 0; i < depth; i++) printf enter
      for (i = 0; i < depth; i++) printf leave
    }
  }'
}

expect_agreement() {
  code=0
  timeout 20 "$PROGRAM" map emulator reference > out || code=$?
  [ "$code" = 0 ] || { echo "$1: exit code $code, and $(cat out)"; exit 1; }
}

nests 150 5000 'F0\n' 'FF\n' | tee emulator > reference
expect_agreement 'the same nests'
