#!/bin/sh
# Writes the load that the program is tuned on into the current folder, and times $PROGRAM on it.
# It's two logs of about 11 million lines, 1 GB in all, that agree apart from timing.
# For a shorter run, set FRAMES. Each is about 11,000 lines.
set -eu
frames=${FRAMES:-1000}

cat > map <<'END'
field pc 16 address
field op text kind
field a 8
field x 8
field y 8
field p 8 flags
field sp 8 stack
field cyc 32 cycles
interrupt F000
return op RTI
log emulator
  pc = column 1
  op = column 2
  a = after A:
  x = after X:
  y = after Y:
  p = after P:
  sp = after SP:
  cyc = after CYC:
log reference
  separator ,
  cyc = column 1
  pc = column 2
  op = column 3
  a = column 4
  x = column 5
  y = column 6
  p = column 7
  sp = column 8
END

generate() {
  awk -v frames="$frames" -v mine="$1" '
    function draw(count) { seed = (seed * 16807) % 2147483647; return seed % count }
    function flags(value) { p = (value >= 128) * 128 + (value == 0) * 2; return value }
    function emit(pc, op, cycles) {
      if (mine) {
        printf "%04X  %s $%04X        A:%02X X:%02X Y:%02X P:%02X SP:%02X CYC:%d\n",
          pc, op, pc * 7 % 2048, a, x, y, p, sp, clock
      } else {
        printf "%d,%04x,%s,%02x,%02x,%02x,%02x,%02x\n", clock, pc, tolower(op), a, x, y, p, sp
      }
      clock += cycles + (mine && (op == "STA" || op == "ASL"))
    }
    function handler(  old_a, old_x, old_p) {
      old_a = a; old_x = x; old_p = p; sp -= 3; clock += 7
      emit(61440, "PHA", 3); sp--
      emit(61441, "LDX", 2); x = flags(124)
      while (x) {
        emit(61443, "LDA", 4); a = flags((frame * 31 + x * 57) % 256)
        emit(61446, "STA", 4)
        emit(61449, "DEX", 2); x = flags(x - 1)
        emit(61450, "BNE", x ? 3 : 2)
      }
      emit(61452, "LDX", 3); x = flags(old_x)
      emit(61454, "PLA", 4); a = flags(old_a); sp++
      emit(61455, "RTI", 6); p = old_p; sp += 3
    }
    function step(pc, op, cycles) {
      if (steps++ == interrupt_at) handler()
      emit(pc, op, cycles)
    }
    function work(pc,  op) {
      op = ops[1 + pc * pc % 251 % 12]
      step(pc, op, 2 + pc % 3)
      if (op == "LDA" || op == "EOR" || op == "ADC" || op == "AND") a = flags(draw(256))
      else if (op == "ASL") a = flags(a * 2 % 256)
      else if (op == "INY") y = flags((y + 1) % 256)
      else if (op == "TAY") y = flags(a)
    }
    BEGIN {
      split("LDA EOR ADC AND ASL INY TAY STA CMP NOP CLC BIT", ops)
      sp = 255; seed = 1
      for (frame = 1; frame <= frames; frame++) {
        steps = 0; pc = 32768
        interrupt_at = draw(2) ? 1000 + draw(4000) + (draw(9) - 4) * mine : -1
        while (steps < 6500) {
          work(pc); pc += 2
          if (pc % 22) continue
          step(pc, "LDX", 2); x = flags(3 + pc % 7)
          while (x) {
            work(pc + 2); work(pc + 4)
            step(pc + 6, "DEX", 2); x = flags(x - 1)
            step(pc + 7, "BNE", x ? 3 : 2)
          }
          pc += 10
        }
        for (polls = 1850 + (draw(2) == mine) * (100 + draw(300)); polls > 0; polls--) {
          emit(49152, "LDA", 4); a = flags(0)
          emit(49155, "BPL", 3)
        }
        if (interrupt_at < 0) handler()
        emit(49152, "LDA", 4); a = flags(128)
        emit(49155, "BPL", 2)
        emit(49157, "JMP", 3)
      }
    }'
}

generate 1 > emu.log &
generate 0 > ref.csv
wait

start=$(date +%s%N)
"$PROGRAM" map emu.log ref.csv > out
echo "$((($(date +%s%N) - start) / 1000000)) ms"
cat out

tr -d , < out > plain
grep -q '^No divergence' plain
grep -q "^  $frames matched" plain
grep -q "^ *$(($(wc -l < emu.log)))  *$(($(wc -l < ref.csv)))  in all" plain
