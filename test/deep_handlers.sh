#!/bin/sh
# Gives the built program, $PROGRAM, handlers that are nested thousands deep. Each run takes a few
# seconds at most, and far longer if every one of them were set aside with a copy of all inside it.
set -eu

cat > map <<'END'
field pc 16 address
interrupt F0 E0
return pc FF
log emulator
  pc = column 1
log reference
  pc = column 1
END

# Takes how many nests there are, their depth, and the lines that enter and leave each level. Any
# more are the lines before and after each nest.
nests() {
  awk -v count="$1" -v depth="$2" -v enter="$3" -v leave="$4" \
    -v before="${5-1\n}" -v after="${6-}" 'BEGIN {
    while (count--) {
      printf before
      for (i = 0; i < depth; i++) printf enter
      for (i = 0; i < depth; i++) printf leave
      printf after
    }
  }'
}

expect_agreement() {
  code=0
  timeout 20 "$PROGRAM" map emulator reference > out || code=$?
  [ "$code" = 0 ] || { echo "$1: exit code $code, and $(cat out)"; exit 1; }
}

nests 150 5000 'F0\n' 'FF\n' | tee emulator > reference
expect_agreement 'the same nests'

# Each handler is reached in a wait, which the reference goes round once more.
nests 100 4000 'F0\n2\n2\n' '2\nFF\n' > emulator
nests 100 4000 'F0\n2\n2\n2\n' '2\nFF\n' > reference
expect_agreement 'nests with waits'

# The whole nest is set aside, since the reference enters it a step later.
nests 150 2500 'F0\nE0\n' 'FF\nFF\n' '1\n' '3\n4\n' > emulator
nests 150 2500 'F0\nE0\n' 'FF\nFF\n' '1\n3\n' '4\n' > reference
expect_agreement 'shifted nests'

# This is as deep as --max-handler allows.
nests 1 50000 'F0\n' 'FF\n' | tee emulator > reference
expect_agreement 'the deepest nest'
