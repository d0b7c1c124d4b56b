// Runs the real main on a simulated machine. This file has the helpers for that, and the tests of
// the command line and the saved examples. end_to_end/ has the others, in a file for each subject.
import server/scenarios { CommandResult, run_command }

const front = """
  ROW A FRONT
    | A1 1000mm         | A2 800mm      |
  2 | web 750mm 400W ^  | ############# |
  1 | "                 | patch 90mm 0W |

  """

const rear = """
  ROW A REAR
    | A2                | A1            |
  2 |                   | web 400W v    |
  1 | pdu 80mm 5W o :   | "             |

  """

const tidy_report = """
  ROW A

  Inventory
    Rack  Slots           Device  Rails  Seen    Depth   Heat  Airflow
    A1    U1-2            web     front  both   750 mm  400 W  front to rear
    A2    U1              patch   front  front   90 mm    0 W  no fan
    A2    U1 (right 1/2)  pdu     rear   rear    80 mm    5 W  no fan

  Heat
    A1     400 W  1,365 BTU/h
    A2       5 W     17 BTU/h
    Total  405 W  1,382 BTU/h

  SUMMARY

  3 devices in 2 racks: 405 W, 1,382 BTU/h
  Disagreements: 0
  Collisions: 0
  Devices that blow hot air into the cold aisle: 0
  Other airflow problems: 0
  Blank panels to fit: 0

  """

// Gives `scene` a machine with the command on it, and the tidy row in the files `front` and `rear`.
pub fn with_tool(scene: fn()) {
  scenarios.run(main, autostart: false, files: [("front", front), ("rear", rear)], scene)
}

// Runs the command on one written file, which is called row.txt.
pub fn run_drawings(drawings: Str, options: Str = "") -> CommandResult {
  var result = CommandResult {}
  with_tool(() => {
    scenarios.write_file("row.txt", drawings)
    result = run_command("{options} row.txt")
  })

  result
}

// Draws a row with one rack. Each side is given as its slots' lines.
pub fn one_rack(in_front: Str, in_rear: Str) -> Text {
  "ROW A FRONT\n| A1 1000mm |\n{in_front}\nROW A REAR\n| A1 |\n{in_rear}\n"
}

// Draws the tidy row, with one piece of its text replaced.
pub fn tidy_row_with(from: Str, to: Str) -> Text { (front + rear).replace(from, to) }

pub fn refused(message: Str) -> CommandResult {
  CommandResult { exit_code: 2, stderr: "racks: {message}\n" }
}

test "the drawings come from files in any order, or from standard input" with scenarios {
  with_tool(() => {
    expect run_command("front rear") == CommandResult { stdout: tidy_report }
    expect run_command("rear front") == CommandResult { stdout: tidy_report }
    expect run_command("-", input: front + rear) == CommandResult { stdout: tidy_report }
  })
}

test "untidy files and standard input can be mixed, and rows keep the order they're met in"
    with scenarios {
  untidy_rear = "// From the hot aisle\r\nrow hall 2 rear\r\n   | b2 | b1 |\r\n   +====+====+\r\n"
    + "U0 | fw ← | DB ↓ |\r\nU1 | | \" |\r\n"
  untidy_front = "\u{c}ROW Hall 2 FRONT\n   | B1 1000MM | B2 800mm |\n   +---+---+\n"
    + "U1 | d\u{200b}b ↑ 900w 900mm | ### |\n\nU0 | db | fw 300mm 90W → |\n"
  input = "ROW C FRONT\n| C1 600mm |\n1 | db 500mm 100W ^ |\nROW C REAR\n| C1 |\n1 | db v |\n"
  expected = """
    ROW Hall 2

    Inventory
      Rack  Slots  Device  Rails  Seen   Depth   Heat  Airflow
      B1    U0-1   db      front  both  900 mm  900 W  front to rear
      B2    U0     fw      front  both  300 mm   90 W  left to right

    Heat
      B1     900 W  3,071 BTU/h
      B2      90 W    307 BTU/h
      Total  990 W  3,378 BTU/h

    Airflow problems
      B2 U0: fw draws and expels air at the sides of the rack, and not in the aisles

    ROW C

    Inventory
      Rack  Slots  Device  Rails  Seen   Depth   Heat  Airflow
      C1    U1     db      front  both  500 mm  100 W  front to rear

    Heat
      C1     100 W  341 BTU/h
      Total  100 W  341 BTU/h

    SUMMARY

    3 devices in 3 racks: 1,090 W, 3,719 BTU/h
    Disagreements: 0
    Collisions: 0
    Devices that blow hot air into the cold aisle: 0
    Other airflow problems: 1
    Blank panels to fit: 0

    """

  with_tool(() => {
    scenarios.write_file("rear.txt", untidy_rear)
    scenarios.write_file("front.txt", untidy_front)
    expect run_command("rear.txt - front.txt", input: input)
      == CommandResult { exit_code: 1, stdout: expected }
  })
}

const readme: [u8] = embed "../README.md"
const small_example: [u8] = embed "../examples/small.txt"

test "README.md shows the small example, and the whole report that it gives" with scenarios {
  result = run_drawings(small_example.utf8_lossy())
  expect (result.exit_code, result.stderr) == (1, "")
  expect readme.contains("```\n{small_example.utf8_lossy()}```")
  expect readme.contains("```\n{result.stdout}```")
}

const example: [u8] = embed "../examples/row-a.txt"
const example_report: [u8] = embed "../examples/row-a.report"

test "the example with every kind of finding gives its saved report" with scenarios {
  with_tool(() => {
    scenarios.write_file("example", example)
    expect run_command("example")
      == CommandResult { exit_code: 1, stdout: example_report.utf8_lossy() }
  })
}

const ducts_example: [u8] = embed "../examples/ducts.txt"
const ducts_report: [u8] = embed "../examples/ducts.report"

test "the example with ducts gives its saved report" with scenarios {
  with_tool(() => {
    scenarios.write_file("example", ducts_example)
    expect run_command("example")
      == CommandResult { exit_code: 1, stdout: ducts_report.utf8_lossy() }
  })
}

test "the summary adds up the rows, which may use the same names" with scenarios {
  with_tool(() => {
    result = run_command("front rear -", input: (front + rear).replace("ROW A", "ROW B"))
    expect result.stdout.contains("\n6 devices in 4 racks: 810 W, 2,764 BTU/h\n")
  })
}

test "a panel can't be limited to no height" with scenarios {
  with_tool(() => expect run_command("--tallest-panel 0 front rear").exit_code == 2)
}

test "nothing is reported if any input can't be understood" with scenarios {
  with_tool(() => {
    expect run_command("front rear x") == refused("x: no such file or folder")
    expect run_command("front") == refused("front:1: row A is only drawn from the front")
    expect run_command("front rear -") == refused("-:1: the file has no drawing")
    scenarios.write_file("latin", concat(["ROW B FRONT\n| caf", [0xe9], " |\n"]))
    expect run_command("front rear latin") == refused("latin:2: the line isn't UTF-8")
    expect run_command("").exit_code == 2
  })
}
