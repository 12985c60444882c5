#!/bin/sh
# Gives the built program, $PROGRAM, two logs of ten million lines whose omitted bits nearly always
# differ. The emulator's keep changing, and one real flag goes wrong in its very last line.
set -eu

cat > map <<'END'
field pc 16 address
field op text kind
field a 8
field p 8 flags
state after
omit p 30
log emulator
  pc = column 1
  op = column 2
  a = after A:
  p = after P:
log reference
  pc = column 1
  op = column 2
  a = after A:
  p = after P: letters
END

awk 'BEGIN {
  for (at = 0; at < 10000; at++) {
    printf "%04X LDA A:%02X P:%d4\n", at, at % 251, 2 + at % 2 > "emulator.frame"
    printf "%04X LDA A:%02X P:nv--dIzc\n", at, at % 251 > "reference.frame"
  }
}'
echo 'FFFF CLC A:00 P:25' > emulator.end
echo 'FFFF CLC A:00 P:nv--dIzc' > reference.end

# The logs come through pipes, to spare the disk.
mkfifo emulator reference
for log in emulator reference; do
  yes $log.frame | head -n 1000 | timeout 60 sh -c 'cat $(cat) "$0.end" > "$0"' $log &
done

code=0
timeout 30 "$PROGRAM" map emulator reference > out || code=$?
wait
cat out
test $code = 1
grep -q '^Divergence: p differs at emulator line 10000001 and reference line 10000001' out
grep -q '^  emulator   line 10000001 (FFFF CLC)  04 -> 05$' out
grep -q '^  reference  none seen  *04 since' out
grep -q '^  p has the bits in 30 omitted by the map$' out
grep -q '^ *10,000,001  *10,000,001  compared' out
