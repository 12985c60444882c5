#!/bin/sh
# Tests the output and exit codes of the built program, $PROGRAM. It runs in an empty folder.
set -eu

# Runs a command, saves what it prints in the files out and err, and checks its exit code.
expect_exit() {
  expected_code=$1
  shift
  code=0
  "$@" > out 2> err || code=$?
  if [ "$code" != "$expected_code" ]; then
    echo "$*: expected exit code $expected_code, but got $code: $(cat err)"
    exit 1
  fi
}

expect_text() {
  grep -qF -- "$2" "$1" || { echo "expected '$2' in $1, but got: $(cat "$1")"; exit 1; }
}

cat > map <<'END'
field pc 16 address
field a 8
log emulator
  pc = column 1
  a = column 2
log reference
  pc = after PC
  a = after A
END
printf '10 01\n11 02\n' > good
printf '10 01\n11 03\n' > bad
printf 'A=1 PC=10\nA=2 PC=11\n' > reference

expect_exit 0 "$PROGRAM" map good reference
expect_exit 1 "$PROGRAM" map bad reference
expect_text out 'a differs at emulator line 2 and reference line 2'

# One log comes through a named pipe, and the other through standard input.
mkfifo pipe
timeout 30 sh -c 'cat bad > pipe' &
cat reference | expect_exit 1 "$PROGRAM" map pipe -
wait

expect_exit 2 "$PROGRAM" map missing reference
expect_text err 'no such file or folder'

expect_exit 0 "$PROGRAM" --help
expect_text out usage
