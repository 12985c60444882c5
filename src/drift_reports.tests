// Expects the whole report on logs whose cycles drift.
import server/scenarios { CommandResult }
import ./helpers { expect_result, plain_map }

test "a running count is set beside each step's own cycles, past lines that aren't steps"
    with scenarios {
  map = """
    field pc 16 address
    field op text kind
    field a 8
    field scan 9 timing
    field cyc 16 cycles
    log emulator
    skip 1
    ignore #
    pc = column 1
    op = column 2
    a = after A:
    scan = after SL:
    cyc = after CYC:
    log reference
    separator ,
    pc = heading PC
    op = heading Op
    a = heading A binary
    scan = heading Line
    cyc = heading Cycles per-step
    """
  emulator = "myemu 0.3, C000 LDA A:00 SL:0 CYC:7, # sound on, C002 STA A:05 SL:0 CYC:9, "
    + "C005 NOP A:05 SL:1 CYC:14, C006 NOP A:05 SL:1 CYC:16"
  reference = "PC,Op,A,Line,Cycles, C000,lda,00000000,0,2, C002,sta,00000101,0,4, , "
    + "C005,nop,00000101,0,2, C006,nop,00000101,1,2"
  stdout = """
    No divergence: the logs agree to their ends.

    Cycle drift
      kind   steps  net cycles  first in emulator  in reference
      STA   1 of 1          +1  5 at line 4        4 at line 3

    Other timing
      scan differs in 1 step, first at emulator line 5 and reference line 5

    Lines
      emulator  reference
             4          4  compared
             1          0  skipped at the start, as the map says
             0          1  the header
             0          1  blank
             1          0  ignored, as the map says
             6          6  in all

    """
  expect_result(map, emulator, reference, CommandResult { exit_code: 0, stdout })
}

test "a slow entry to a handler is drift of its own, though the counter wraps there"
    with scenarios {
  map = plain_map(
    ["pc 16 address", "op text kind", "cyc 8 cycles"],
    "interrupt F000\nreturn op RTI",
  )
  emulator = "8000 NOP 250, 8001 NOP 252, F000 RTI 6, 8002 NOP 12"
  reference = "8000 NOP 0, 8001 NOP 2, F000 RTI 11, 8002 NOP 17"
  stdout = """
    No divergence: the logs agree to their ends.

    Cycle drift
      kind              steps  net cycles  first in emulator  in reference
      interrupt entry  1 of 1          +1  10 at line 2       9 at line 2

    Interrupts
      1 matched: the emulator took 0 early and 0 late

    Lines
      emulator  reference
             4          4  compared
             4          4  in all

    """
  expect_result(map, emulator, reference, CommandResult { exit_code: 0, stdout })
}
