// Expects the whole report on logs that don't end together, or lack each other's interrupts.
import server/scenarios { CommandResult }
import ./helpers { expect_result }

test "a log that stops between rounds after an interrupt doesn't agree" with scenarios {
  map = """
    field pc 16 address
    field op text kind
    field a 8
    interrupt F000
    return op RTI
    log emulator
    pc = column 1
    op = column 2
    a = column 3
    log reference
    pc = column 1
    op = column 2
    a = column 3
    """
  emulator = "7000 CLI 00, F000 NOP 00, F001 RTI 00, 7001 NOP 00, 8000 LDA 00, 8002 STA 01, "
    + "8005 LDA 01, 8007 JMP 00, 8000 LDA 00, 8002 STA 01, 8005 LDA 01, 8007 JMP 00"
  reference = "7000 CLI 00, F000 NOP 00, F001 RTI 00, 7001 NOP 00, 8000 LDA 00, 8002 STA 01, "
    + "8005 LDA 01, 8007 JMP 00, 8000 LDA 00, 8002 STA 01, 8005 LDA 01, 8007 JMP 00, 8000 LDA 00, "
    + "8002 STA 01, 8005 LDA 01, 8007 JMP 00, 8000 LDA 00, 8002 STA 01, 8005 LDA 01, 8007 JMP 00"
  stdout = """
    Incomplete: no value differs, but the emulator's log ends first.
    The reference goes on at line 13 (8000 LDA).

    Extra passes of waiting loops
      loop at  emulator  reference
      8000            0          2

    Interrupts
      1 matched: the emulator took 0 early and 0 late

    Lines
      emulator  reference
            12         12  compared
             0          8  folded, as extra passes of a waiting loop
            12         20  in all

    """
  expect_result(map, emulator, reference, CommandResult { exit_code: 3, stdout })
}
