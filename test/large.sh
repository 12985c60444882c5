#!/bin/sh
# Streams two long logs through the built program, $PROGRAM. Every frame has a wait of a different
# length in each log and a shifted interrupt, and the last one has a wrong sum.
# For a longer run, set FRAMES. Each is about 100 lines.
set -eu
frames=${FRAMES:-20000}

cat > map <<'END'
field pc 16 address
field op text kind
field a 8
field x 8
field sp 8 stack
field cyc 32 cycles
interrupt F000
return op RTI
log emulator
  pc = column 1
  op = column 2
  a = after A:
  x = after X:
  sp = after SP:
  cyc = after CYC:
log reference
  separator ,
  cyc = column 1
  pc = column 2
  op = column 3
  sp = column 4
  x = column 5
  a = column 6
END

generate() {
  awk -v frames="$frames" -v mine="$1" '
    function step(pc, op, cycles) {
      if (mine) printf "%04X  %s  A:%02X X:%02X SP:%02X CYC:%d\n", pc, op, a, x, sp, clock
      else printf "%d,%04x,%s,%02x,%02x,%02x\n", clock, pc, op, sp, x, a
      clock = (clock + cycles) % 2000000000
    }
    function handler(  saved) {
      saved = a; sp -= 3; clock += 7
      step(61440, "PHA", 3); sp--
      step(61441, "LDA", 4); a = frame % 256
      step(61442, "PLA", 4); a = saved; sp++
      step(61443, "RTI", 6); sp += 3
    }
    BEGIN {
      sp = 255
      for (frame = 1; frame <= frames; frame++) {
        for (i = 0; i < 40; i++) {
          if (i == 10 + mine * (frame % 3)) handler()
          step(32768 + 2 * i, "ADC", 2 + mine); a = (a + 7) % 256
          if (mine && frame == frames && i == 30) a = (a + 1) % 256
          step(32769 + 2 * i, "INX", 2); x = (x + 1) % 256
        }
        for (polls = 6 + mine * (frame % 5 - 2); polls >= 0; polls--) {
          step(33000, "LDA", 4); a = polls ? 0 : 128
          step(33003, "BPL", polls ? 3 : 2)
        }
      }
    }'
}

generate 1 > emulator
generate 0 > reference

code=0
"$PROGRAM" map emulator reference > out || code=$?
cat out
[ "$code" = 1 ]

# The last frame has 18 steps of work after the wrong sum's next step, and then its polls.
polls=$((frames % 5 + 5))
line=$(($(wc -l < emulator) - 2 * polls - 18))
grep -q "^Divergence: a differs at emulator line $line and" out
grep -q "emulator  *line $((line - 1)) (803C ADC)" out
grep -q '^  ADC ' out
[ "$(grep -c ' of .* at line ' out)" = 1 ]

tr -d , < out > plain
grep -q "^  $frames matched" plain
grep -q "^ *$(($(wc -l < emulator)))  *$(($(wc -l < reference)))  in all" plain

# The report is the same however the logs are cut into pieces, and whoever reads them.
STET_CORES=1 "$PROGRAM" map emulator reference | cmp - out
STET_CORES=4 "$PROGRAM" map emulator reference | cmp - out
cat emulator | STET_CORES=4 "$PROGRAM" map - reference | cmp - out

# A finding doesn't wait for a pipe that stays open, though a helper may be waiting to read it.
mkfifo pipe
STET_CORES=4 "$PROGRAM" map pipe reference > early &
program=$!
exec 3> pipe
head -n 100000 emulator >&3
echo '7777  NOP  A:00 X:00 SP:FF CYC:0' >&3
sed -n '100001,102000p;102000q' emulator >&3
waited=0
until grep -q '^Divergence: .* emulator line 100001 and' early; do
  waited=$((waited + 1))
  [ "$waited" -lt 600 ]
  sleep 0.1
done

exec 3>&-
code=0
wait "$program" || code=$?
[ "$code" = 1 ]

# Nor does an error in the other log.
{ head -n 100000 reference; echo oops; } > damaged
STET_CORES=4 timeout 60 "$PROGRAM" map pipe damaged 2> err &
program=$!
exec 3> pipe
head -n 110000 emulator >&3 || true  # The program may have gone by then.
code=0
wait "$program" || code=$?
exec 3>&-
[ "$code" = 2 ]
grep -q '^tracediff: damaged:100001: ' err
