#!/bin/sh
# Gives the built program, $PROGRAM, two logs of ten million lines that mostly wait on timed values.
# Each frame waits for a scanline and then counts while it polls. Each log has one of those for longer.
set -eu

cat > map <<'END'
field pc 16 address
field op text kind
field a 8
field x 8
field p 8 flags
timed a when pc 8000 8012
timed x when op INX
timed p when pc 8000 8003 8011 8012
log emulator
  pc = column 1
  op = column 2
  a = column 3
  x = column 4
  p = column 5
log reference
  pc = column 1
  op = column 2
  a = column 3
  x = column 4
  p = column 5
END

frame() {
  awk -v scans="$1" -v polls="$2" '
    function step(pc, op) { printf "%s %s %02X %02X %02X\n", pc, op, a, x, p }
    function flags(value) { p = (value >= 128) * 128 + (value == 0) * 2; return value }
    BEGIN {
      p = 2
      for (left = scans - 1; left >= 0; left--) {
        step("8000", "LDA"); a = flags(left ? (left + scans) % 200 : 240)
        step("8003", "CMP"); flags((a + 16) % 256)
        step("8005", "BNE")
      }
      for (left = polls - 1; left >= 0; left--) {
        step("8011", "INX"); x = flags((x + 1) % 256)
        step("8012", "LDA"); a = flags(left ? left % 2 : 128)
        step("8015", "BPL")
      }
      step("8017", "LDA"); a = flags(0)
      step("8019", "TAX"); x = flags(0)
      step("801A", "JMP")
    }'
}

# Each log is a thousand frames of 10,002 lines. They come through pipes, to spare the disk.
frame 2500 833 > emulator.frame
frame 833 2500 > reference.frame
mkfifo emulator reference

compare() {
  for log in emulator reference; do
    yes $log.frame | head -n 1000 | timeout 60 sh -c 'cat $(cat) > "$0"' $log &
  done

  timeout 30 "$PROGRAM" map emulator reference
  wait
}

compare > out
cat out
grep -q '^No divergence' out
grep -q '^  a differs in .* first at emulator line 2 and reference line 2$' out
grep -q '^  x differs in 2,000 steps' out
grep -q '^  8000  *1,667,000  *0$' out
grep -q '^  8011  *0  *1,667,000$' out
grep -q '^ *10,002,000  *10,002,000  in all' out

# The report is the same whoever reads the logs.
export STET_CORES=1
compare | cmp - out
