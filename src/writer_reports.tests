// Expects the whole report where there's doubt about which step last wrote a value.
import server/scenarios { CommandResult }
import ./helpers { expect_result, plain_map }

test "a return is named beside the step before its interrupt" with scenarios {
  map = plain_map(
    ["pc 16 address", "op text kind", "p 8 flags"],
    "interrupt F000\nreturn op RTI\nstate before\nwrites p RTI",
  )
  emulator = "8000 STA 20, F000 SEC 24, F001 RTI 25, 8001 NOP 24"
  reference = "8000 STA 20, F000 SEC 24, F001 RTI 25, 8001 NOP 20"
  stdout = """
    Divergence: p differs at emulator line 4 and reference line 4.

                 line  pc    op   p
      emulator      1  8000  STA  20
      reference     1  8000  STA  20
    > emulator      4  8001  NOP  24
    > reference     4  8001  NOP  20
                                  ^^

    Last write of p
      emulator   line 1 (8000 STA)  20 -> 24
      reference  none seen          20 since it was first logged
      The emulator's return at line 3 (F001 RTI) may have written it instead.

    Interrupts
      1 matched: the emulator took 0 early and 0 late

    Lines
      emulator  reference
             4          4  compared
             4          4  in all

    """
  expect_result(map, emulator, reference, CommandResult { exit_code: 1, stdout })
}

test "a write is only placed between two lines if those between them lack the value"
    with scenarios {
  map = plain_map(["pc 16 address", "op text kind", "a 8"], "state after")
  emulator = "8000 LDA 01, 8002 ASL --, 8003 NOP --, 8004 STA 03"
  reference = "8000 LDA 01, 8002 ASL 02, 8003 NOP 02, 8004 STA 02"
  stdout = """
    Divergence: a differs at emulator line 4 and reference line 4.

                 line  pc    op   a
      emulator      2  8002  ASL  ?
      reference     2  8002  ASL  02
      emulator      3  8003  NOP  ?
      reference     3  8003  NOP  02
    > emulator      4  8004  STA  03
    > reference     4  8004  STA  02
                                  ^^

    Last write of a
      emulator   between line 1 and line 4 (8004 STA)  01 -> 03
      reference  line 2 (8002 ASL)                     01 -> 02

    Not compared
      a is unknown in 2 steps of the emulator's log

    Lines
      emulator  reference
             4          4  compared
             4          4  in all

    """
  expect_result(map, emulator, reference, CommandResult { exit_code: 1, stdout })
}
