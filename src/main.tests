// Runs the real main on a simulated machine, to try its arguments, input and exit codes. The files
// that are called *_reports.tests expect whole reports, each on one subject.
import server/scenarios { CommandResult, run_command, write_file }
import ./helpers

const map = """
  field pc 16 address
  field op text kind
  field a 8
  field y 8
  interrupt F000
  return op RTI

  log emulator
    ignore #
    pc = column 1
    op = column 2
    a = after A:
  log reference
    separator ,
    pc = heading address
    op = heading mnemonic
    a = heading acc decimal
    y = heading y
  """

const reference =
  "acc,y,address,mnemonic\n0,0,8000,lda\n5,0,8002,adc\n11,0,8004,sta\n11,0,8007,brk\n"

fn with_tool(scene: fn()) {
  scenarios.run(main, autostart: false, files: [("map", map), ("ref", reference)], scene)
}

fn run_with(emulator: Str) -> CommandResult { run_command("map - ref", input: emulator) }

fn trouble(message: Str) -> CommandResult {
  CommandResult { exit_code: 2, stderr: "tracediff: {message}\n" }
}

test "a divergence is shown with the steps before it, and every line is counted" with scenarios {
  expected = """
    Divergence: a differs at emulator line 4 and reference line 4.

                 line  pc    op   a   y
      emulator      2  8000  LDA  00  ?
      reference     2  8000  LDA  00  00
      emulator      3  8002  ADC  05  ?
      reference     3  8002  ADC  05  00
    > emulator      4  8004  STA  0A  ?
    > reference     4  8004  STA  0B  00
                                  ^^

    Last write of a
      emulator   line 3 (8002 ADC)  05 -> 0A
      reference  line 3 (8002 ADC)  05 -> 0B

    The emulator's log couldn't be read from line 5 on: can't read pc as hex from "Segmentation".

    Not compared
      a has more than 8 bits in the emulator's log, first at line 3
      y is unknown in every step of the emulator's log

    Lines
      emulator  reference
             3          3  compared
             0          1  the header
             1          0  ignored, as the map says
             1          0  unreadable
             0          1  after the comparison stopped
             5          5  in all

    """
  with_tool(() => {
    result = run_with("# boot\n8000 LDA A:00\n8002 ADC A:105\n8004 STA A:0A\nSegmentation fault\n")
    expect result == CommandResult { exit_code: 1, stdout: expected }
  })
}

test "only logs that agree to their ends exit with 0" with scenarios {
  with_tool(() => {
    agreed = run_with("8000\n8002\n8004\n8007\n")
    expect agreed.exit_code == 0 and agreed.stdout.starts_with("No divergence")

    short = run_with("8000\n8002\n")
    expect short.exit_code == 3
      and short.stdout.contains("The reference goes on at line 4 (8004 STA).")

    expect run_with("8000\n8002\n8004\n8007\noops\n")
      == trouble("-:5: can't read pc as hex from \"oops\"")
    expect run_with(each("", "# nothing\n")) == trouble("-: the log has no steps")
  })
}

test "folded loops are listed, and so is one that never ends" with scenarios {
  with_tool(() => {
    waited = run_with("8000\n8002\n8004\n8004\n8004\n8007\n")
    expect waited.exit_code == 0
    expect waited.stdout.contains(
      "  loop at  emulator  reference\n  8004            2          0\n"
    )

    stuck = run_with("8000\n8002\n8004\n8004\n8004\n")
    expect stuck.exit_code == 1 and stuck.stdout.contains("so it's stuck")
    expect stuck.stdout.contains("went round a waiting loop 2 more times, from line 4 (8004).")

    expect run_with("8000\n8002\n8004\n8004\noops\n8007\n").exit_code == 2
  })
}

test "an interrupt is shifted, missed or left open" with scenarios {
  with_tool(() => {
    emulator = "8000\nF000 RTI\n8002\n8004\n8007\n"
    unanswered = run_with(emulator)
    expect unanswered.exit_code == 3 and unanswered.stdout.contains("log ends without it")

    missed = run_command("map - ref --max-shift 2", input: emulator)
    expect missed.exit_code == 1
    expect missed.stdout.starts_with(
      "Divergence: the emulator takes an interrupt at line 2 (F000 RTI),"
    )

    write_file("ref", reference.replace("11,0,8007", "11,0,F000,rti\n11,0,8007"))
    shifted = run_with(emulator)
    expect shifted.exit_code == 0
    expect shifted.stdout.contains("1 matched: the emulator took 1 early and 0 late")
    expect shifted.stdout.contains("shift is 2 steps, at emulator line 2 and reference line 5")
  })
}

test "a line that can't be read in a long wait isn't taken for a missed interrupt" with scenarios {
  with_tool(() => {
    write_file("ref", "acc,y,address,mnemonic\n0,0,8000,jmp\n0,0,F000,rti\n0,0,8002,brk\n")
    expect run_with("8000\n".repeat(2000) + "oops\nF000 RTI\n8002\n")
      == trouble("-:2001: can't read pc as hex from \"oops\"")
  })
}

type Passes = Int where 1 <= it <= 5

// Both logs idle for a drawn time before each of two interrupts.
test "a stray line is an error wherever it is, if only the timing differs" (
  passes: Both<(Passes, Passes)>,
  side: Side,
  position: u8,
) with scenarios {
  with_tool(() => {
    write_file("map", helpers.plain_map(["pc 16 address"], "interrupt F0\nreturn pc FF"))
    for each_side in Side.all {
      (first, second) = passes.of(each_side)
      log = "{"1 ".repeat(first)}F0 FF {"1 ".repeat(second)}F0 FF 1 2"
      var lines = log.words().list()
      if each_side == side { lines.insert(Int(position) % (lines.size + 1), "oops") }
      write_file(each_side.name, lines.join("\n") + "\n")
    }

    result = run_command("map emulator reference --max-shift 1")
    expect result.exit_code == 2 and result.stderr.starts_with("tracediff: {side.name}:")
  })
}

test "drift is reported, and isn't a divergence" with scenarios {
  expected = """
    No divergence: the logs agree to their ends.

    Cycle drift
      kind   steps  net cycles  first in emulator  in reference
      69    2 of 2          +2  3 at line 2        2 at line 2
      A9    1 of 1          -1  1 at line 1        2 at line 1

    Other timing
      dot differs in 1 step, first at emulator line 4 and reference line 4

    """
  with_tool(() => {
    write_file("map", helpers.plain_map([
      "pc 16 address", "op 8 kind", "cyc 32 cycles", "dot 9 timing",
    ]))
    write_file("ref", "1 a9 0 0\n2 69 2 0\n3 69 4 0\n4 00 6 0\n")
    result = run_with("1 a9 0 0\n2 69 1 0\n3 69 4 0\n4 00 7 1\n")
    expect result.exit_code == 0 and result.stdout.starts_with(expected)
  })
}

const example_map: [u8] = embed "../example/console.map"
const example_emulator: [u8] = embed "../example/emulator.log"
const example_reference: [u8] = embed "../example/reference.csv"

const readme: [u8] = embed "../README.md"
const short_example = embed "../example/short/"

test "the README's example runs as it's shown" with scenarios {
  with_tool(() => {
    for (name, text) in short_example {
      expect readme.contains(concat(["```\n", text, "```\n"]))
      write_file(name, text)
    }

    result = run_command("console.map emulator.log reference.csv")
    expect result.exit_code == 1 and readme.contains("```\n{result.stdout}```\n")
  })
}

test "the longer example" with scenarios {
  with_tool(() => {
    write_file("map", example_map)
    write_file("emulator", example_emulator)
    write_file("ref", example_reference)
    result = run_command("map emulator ref")
    expect result.exit_code == 1
    expect result.stdout.starts_with(
      "Divergence: a differs at emulator line 27 and reference line 21."
    )
    expect result.stdout.contains("emulator   line 26 (C014 ADC)  80 -> 90")
    expect result.stdout.contains("STA   3 of 3          +3  5 at line 19       4 at line 9\n\n")
  })
}

test "a last line that may be cut off is pointed out" with scenarios {
  with_tool(() => {
    expect run_with("8000 LDA A:00\n8002 AD").stdout.contains("line 2 has no line ending")
  })
}

test "so is one from standard input, below the last writes" with scenarios {
  columns = helpers.plain_map(["pc 16 address", "op text kind", "a 8"], "state after")
  expected = """
    Divergence: a differs at emulator line 3 and reference line 3.

                 line  pc    op   a
      emulator      1  8000  LDA  FF
      reference     1  8000  LDA  FF
      emulator      2  8002  INC  00
      reference     2  8002  INC  00
    > emulator      3  8003  LDA  04
    > reference     3  8003  LDA  42
                                  ^^

    Last write of a
      emulator   line 3 (8003 LDA)  00 -> 04
      reference  line 3 (8003 LDA)  00 -> 42

    The emulator's line 3 has no line ending, so it may be cut off.

    Not compared
      a has more than 8 bits in the emulator's log, first at line 2

    Lines
      emulator  reference
             3          3  compared
             0          1  after the comparison stopped
             3          4  in all

    """
  with_tool(() => {
    write_file("map", columns)
    write_file("ref", "8000 LDA FF\n8002 INC 00\n8003 LDA 42\n8005 NOP 42\n")
    expect run_with("8000 LDA FF\n8002 INC 100\n8003 LDA 4")
      == CommandResult { exit_code: 1, stdout: expected }
  })
}

test "a log whose lines end in a carriage return alone is refused" with scenarios {
  with_tool(() => {
    write_file("ref", "acc,y,address,mnemonic\n0,0,8000,lda\n")
    expect run_with("8000 LDA A:00\r8002 ADC A:05\r")
      == trouble("-:1: lines have to end with a line feed, and not a carriage return alone")
  })
}

test "a log can't send control characters to the terminal" with scenarios {
  with_tool(() => { expect not run_with("7FFF \u{1b}[2J\n").stdout.has(0x1b) })
}

test "bad files and arguments exit with 2" with scenarios {
  with_tool(() => {
    write_file("typo", "\nfield pc 99 address\n")
    expect run_command("typo ref ref")
      == trouble("typo:2: the width must be from 1 to 64 bits, or `text`")
    expect run_command("map gone ref") == trouble("gone: no such file or folder")
    expect run_command("map - -") == trouble("only one log can come from standard input")
    expect run_command("map ref").exit_code == 2
  })
}
