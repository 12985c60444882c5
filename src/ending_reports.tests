// Expects the whole report on logs that don't end together, or lack each other's interrupts.
import server/scenarios { CommandResult }
import ./helpers { expect_result, plain_map }

test "a log that stops between rounds after an interrupt doesn't agree" with scenarios {
  map = """
    field pc 16 address
    field op text kind
    field a 8
    interrupt F000
    return op RTI
    log emulator
    pc = column 1
    op = column 2
    a = column 3
    log reference
    pc = column 1
    op = column 2
    a = column 3
    """
  emulator = "7000 CLI 00, F000 NOP 00, F001 RTI 00, 7001 NOP 00, 8000 LDA 00, 8002 STA 01, "
    + "8005 LDA 01, 8007 JMP 00, 8000 LDA 00, 8002 STA 01, 8005 LDA 01, 8007 JMP 00"
  reference = "7000 CLI 00, F000 NOP 00, F001 RTI 00, 7001 NOP 00, 8000 LDA 00, 8002 STA 01, "
    + "8005 LDA 01, 8007 JMP 00, 8000 LDA 00, 8002 STA 01, 8005 LDA 01, 8007 JMP 00, 8000 LDA 00, "
    + "8002 STA 01, 8005 LDA 01, 8007 JMP 00, 8000 LDA 00, 8002 STA 01, 8005 LDA 01, 8007 JMP 00"
  stdout = """
    Incomplete: no value differs, but the emulator's log ends first.
    The reference goes on at line 13 (8000 LDA).

    Extra passes of waiting loops
      loop at  emulator  reference
      8000            0          2

    Interrupts
      1 matched: the emulator took 0 early and 0 late

    Lines
      emulator  reference
            12         12  compared
             0          8  folded, as extra passes of a waiting loop
            12         20  in all

    """
  expect_result(map, emulator, reference, CommandResult { exit_code: 3, stdout })
}

test "the comparison is incomplete if a log ends without an interrupt" with scenarios {
  map = plain_map(["pc 16 address", "op text kind"], "interrupt F000\nreturn op RTI")
  emulator = "8000 NOP, 8001 NOP, 8002 NOP"
  reference = "8000 NOP, F000 INC, F001 RTI, 8001 NOP, 8002 NOP"
  stdout = """
    Incomplete: no value differs, but the reference takes an interrupt at line 2 (F000 INC),
    and the emulator's log ends without it.

    Lines
      emulator  reference
             3          3  compared
             0          2  in an interrupt that the other log didn't match
             3          5  in all

    """
  expect_result(map, emulator, reference, CommandResult { exit_code: 3, stdout })
}

test "an interrupt that's later than --max-shift is a divergence" with scenarios {
  map = plain_map(["pc 16 address", "op text kind"], "interrupt F000\nreturn op RTI")
  emulator = "8000 NOP, F000 RTI, 8001 NOP, 8002 NOP, 8003 NOP, 8004 NOP"
  reference = "8000 NOP, 8001 NOP, 8002 NOP, 8003 NOP, F000 RTI, 8004 NOP"
  stdout = """
    Divergence: the emulator takes an interrupt at line 2 (F000 RTI),
    and the reference doesn't take it in time (see --max-shift).

    Lines
      emulator  reference
             4          4  compared
             1          0  in an interrupt that the other log didn't match
             1          2  after the comparison stopped
             6          6  in all

    """
  expect_result(
    map,
    emulator,
    reference,
    CommandResult { exit_code: 1, stdout },
    options: "--max-shift 2",
  )
}
