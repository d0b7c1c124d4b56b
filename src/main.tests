// Runs the real main on a simulated machine. This file has the helpers for that, and the tests of
// the command line and the saved examples. end_to_end/ has the others, in a file for each subject.
import server/scenarios { CommandResult, run_command }

const front = """
  ROW A FRONT
    | A1 1000mm         | A2 800mm      |
  2 | web 750mm 400W ^  | ############# |
  1 | "                 | patch 90mm 0W |

  """

const rear = """
  ROW A REAR
    | A2                | A1            |
  2 |                   | web 400W v    |
  1 | pdu 80mm 5W o :   | "             |

  """

const tidy_report = """
  ROW A

  Inventory
    Rack  Slots           Device  Rails  Seen    Depth   Heat  Airflow
    A1    U1-2            web     front  both   750 mm  400 W  front to rear
    A2    U1              patch   front  front   90 mm    0 W  no fan
    A2    U1 (right 1/2)  pdu     rear   rear    80 mm    5 W  no fan

  Heat
    A1     400 W  1,365 BTU/h
    A2       5 W     17 BTU/h
    Total  405 W  1,382 BTU/h

  SUMMARY

  3 devices in 2 racks: 405 W, 1,382 BTU/h
  Disagreements: 0
  Collisions: 0
  Devices that blow hot air into the cold aisle: 0
  Other airflow problems: 0
  Blank panels to fit: 0

  """

// Gives `scene` a machine with the command on it, and the tidy row in the files `front` and `rear`.
pub fn with_tool(scene: fn()) {
  scenarios.run(main, autostart: false, files: [("front", front), ("rear", rear)], scene)
}

// Runs the command on one written file, which is called row.txt.
pub fn run_drawings(drawings: Str, options: Str = "") -> CommandResult {
  var result = CommandResult {}
  with_tool(() => {
    scenarios.write_file("row.txt", drawings)
    result = run_command("{options} row.txt")
  })

  result
}

// Draws a row with one rack. Each side is given as its slots' lines.
pub fn one_rack(in_front: Str, in_rear: Str) -> Text {
  "ROW A FRONT\n| A1 1000mm |\n{in_front}\nROW A REAR\n| A1 |\n{in_rear}\n"
}

// Draws the tidy row, with one piece of its text replaced.
pub fn tidy_row_with(from: Str, to: Str) -> Text { (front + rear).replace(from, to) }

pub fn refused(message: Str) -> CommandResult {
  CommandResult { exit_code: 2, stderr: "racks: {message}\n" }
}

test "the drawings come from files in any order, or from standard input" with scenarios {
  with_tool(() => {
    expect run_command("front rear") == CommandResult { stdout: tidy_report }
    expect run_command("rear front") == CommandResult { stdout: tidy_report }
    expect run_command("-", input: front + rear) == CommandResult { stdout: tidy_report }
  })
}

const example: [u8] = embed "../examples/row-a.txt"
const example_report: [u8] = embed "../examples/row-a.report"

test "the example with every kind of finding gives its saved report" with scenarios {
  with_tool(() => {
    scenarios.write_file("example", example)
    expect run_command("example")
      == CommandResult { exit_code: 1, stdout: example_report.utf8_lossy() }
  })
}

const ducts_example: [u8] = embed "../examples/ducts.txt"
const ducts_report: [u8] = embed "../examples/ducts.report"

test "the example with ducts gives its saved report" with scenarios {
  with_tool(() => {
    scenarios.write_file("example", ducts_example)
    expect run_command("example")
      == CommandResult { exit_code: 1, stdout: ducts_report.utf8_lossy() }
  })
}

test "the summary adds up the rows, which may use the same names" with scenarios {
  with_tool(() => {
    result = run_command("front rear -", input: (front + rear).replace("ROW A", "ROW B"))
    expect result.stdout.contains("\n6 devices in 4 racks: 810 W, 2,764 BTU/h\n")
  })
}

test "a panel can't be limited to no height" with scenarios {
  with_tool(() => expect run_command("--tallest-panel 0 front rear").exit_code == 2)
}

test "nothing is reported if any input can't be understood" with scenarios {
  with_tool(() => {
    expect run_command("front rear x") == refused("x: no such file or folder")
    expect run_command("front") == refused("front:1: row A is only drawn from the front")
    expect run_command("front rear -") == refused("-:1: the file has no drawing")
    scenarios.write_file("latin", concat(["ROW B FRONT\n| caf", [0xe9], " |\n"]))
    expect run_command("front rear latin") == refused("latin:2: the line isn't UTF-8")
    expect run_command("").exit_code == 2
  })
}
