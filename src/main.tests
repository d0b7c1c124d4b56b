// These tests run the real main on a simulated machine.
import server/scenarios { CommandResult, run_command }

const front = """
  ROW A FRONT
    | A1 1000mm         | A2 800mm      |
  2 | web 750mm 400W ^  | ############# |
  1 | "                 | patch 90mm 0W |

  """

const rear = """
  ROW A REAR
    | A2                | A1            |
  2 |                   | web 400W v    |
  1 | pdu 80mm 5W o :   | "             |

  """

const tidy_report = """
  ROW A

  Inventory
    Rack  Slots           Device  Rails  Seen    Depth   Heat  Airflow
    A1    U1-2            web     front  both   750 mm  400 W  front to rear
    A2    U1              patch   front  front   90 mm    0 W  no fan
    A2    U1 (right 1/2)  pdu     rear   rear    80 mm    5 W  no fan

  Heat
    A1     400 W  1,365 BTU/h
    A2       5 W     17 BTU/h
    Total  405 W  1,382 BTU/h

  SUMMARY

  3 devices in 2 racks: 405 W, 1,382 BTU/h
  Disagreements: 0
  Collisions: 0
  Devices that blow hot air into the cold aisle: 0
  Other airflow problems: 0
  Blank panels to fit: 0

  """

// Gives `scene` a machine with the command on it, and the tidy row in the files `front` and `rear`.
pub fn with_tool(scene: fn()) {
  scenarios.run(main, autostart: false, files: [("front", front), ("rear", rear)], scene)
}

// Runs the command on one written file, which is called row.txt.
pub fn run_drawings(drawings: Str, options: Str = "") -> CommandResult {
  var result = CommandResult {}
  with_tool(() => {
    scenarios.write_file("row.txt", drawings)
    result = run_command("{options} row.txt")
  })

  result
}

// Draws a row with one rack. Each side is given as its slots' lines.
pub fn one_rack(in_front: Str, in_rear: Str) -> Text {
  "ROW A FRONT\n| A1 1000mm |\n{in_front}\nROW A REAR\n| A1 |\n{in_rear}\n"
}

// Draws the tidy row, with one piece of its text replaced.
pub fn tidy_row_with(from: Str, to: Str) -> Text { (front + rear).replace(from, to) }

pub fn refused(message: Str) -> CommandResult {
  CommandResult { exit_code: 2, stderr: "racks: {message}\n" }
}

test "the drawings come from files in any order, or from standard input" with scenarios {
  with_tool(() => {
    expect run_command("front rear") == CommandResult { stdout: tidy_report }
    expect run_command("rear front") == CommandResult { stdout: tidy_report }
    expect run_command("-", input: front + rear) == CommandResult { stdout: tidy_report }
  })
}

const example: [u8] = embed "../examples/row-a.txt"
const example_report: [u8] = embed "../examples/row-a.report"

test "the example with every kind of finding gives its saved report" with scenarios {
  with_tool(() => {
    scenarios.write_file("example", example)
    expect run_command("example")
      == CommandResult { exit_code: 1, stdout: example_report.utf8_lossy() }
  })
}

const ducts_example: [u8] = embed "../examples/ducts.txt"
const ducts_report: [u8] = embed "../examples/ducts.report"

test "the example with ducts gives its saved report" with scenarios {
  with_tool(() => {
    scenarios.write_file("example", ducts_example)
    expect run_command("example")
      == CommandResult { exit_code: 1, stdout: ducts_report.utf8_lossy() }
  })
}

test "the summary adds up the rows, which may use the same names" with scenarios {
  with_tool(() => {
    result = run_command("front rear -", input: (front + rear).replace("ROW A", "ROW B"))
    expect result.stdout.contains("\n6 devices in 4 racks: 810 W, 2,764 BTU/h\n")
  })
}

test "a device whose drawings disagree is reported, and still counted once" with scenarios {
  result = run_drawings(tidy_row_with("web 400W", "web 450W"))
  expect result.exit_code == 1
  expect result.stdout.contains("\nDisagreements between the drawings\n  A1 U1-2: web's power is")
  expect result.stdout.contains("\n3 devices in 2 racks: 455 W, 1,553 BTU/h\nDisagreements: 1\n")
}

test "a collision is reported, and the exit code is 1" with scenarios {
  result = run_drawings(tidy_row_with("pdu 80mm", "pdu 711mm"))
  expect result.exit_code == 1
  expect result.stdout.contains("\nCollisions\n  A2 U1 (right 1/2): patch (90 mm) and pdu (711 mm)")
  expect result.stdout.contains("\nCollisions: 1\n")
}

test "hot air in the cold aisle is counted apart from other airflow problems" with scenarios {
  reversed = run_drawings(tidy_row_with("0W |", "0W v |"))
  expect reversed.exit_code == 1
  expect reversed.stdout.contains(
    "\n  A2 U1: patch draws from the hot aisle and blows hot air into the cold aisle\n"
  )
  expect reversed.stdout.contains("the cold aisle: 1\nOther airflow problems: 0\n")

  sideways = run_drawings(tidy_row_with("5W o", "5W >"))
  expect sideways.exit_code == 1
  expect sideways.stdout.contains("the cold aisle: 0\nOther airflow problems: 1\n")
}

test "hot air behind a blank isn't called trapped, since the next slot may be open" with scenarios {
  result = run_drawings(one_rack("2 |  |\n1 | ### |", "2 |  |\n1 | sw 400mm 200W ^ |"))
  expect (result.exit_code, result.stderr) == (1, "")
  expect result.stdout == """
    ROW A

    Inventory
      Rack  Slots  Device  Rails  Seen   Depth   Heat  Airflow
      A1    U1     sw      rear   rear  400 mm  200 W  rear to front

    Heat
      A1     200 W  682 BTU/h
      Total  200 W  682 BTU/h

    Airflow problems
      A1 U1: sw blows hot air toward the cold aisle, from behind a closed part of the front

    Blank panels to fit, as seen from the front
      A1  U2  1U  full width

    SUMMARY

    1 device in 1 rack: 200 W, 682 BTU/h
    Disagreements: 0
    Collisions: 0
    Devices that blow hot air into the cold aisle: 0
    Other airflow problems: 1
    Blank panels to fit: 1
      1 x 1U, full width

    """
}

test "nor is hot air behind a device, which may blow it on into the cold aisle" with scenarios {
  result = run_drawings(one_rack("1 | web 500mm 300W v |", "1 | sw 400mm 200W ^ |"))
  expect (result.exit_code, result.stderr) == (1, "")
  expect result.stdout == """
    ROW A

    Inventory
      Rack  Slots  Device  Rails  Seen    Depth   Heat  Airflow
      A1    U1     web     front  front  500 mm  300 W  rear to front
      A1    U1     sw      rear   rear   400 mm  200 W  rear to front

    Heat
      A1     500 W  1,706 BTU/h
      Total  500 W  1,706 BTU/h

    Airflow problems
      A1 U1: web draws from the hot aisle and blows hot air into the cold aisle
      A1 U1: sw blows hot air toward the cold aisle, from behind a closed part of the front

    SUMMARY

    2 devices in 1 rack: 500 W, 1,706 BTU/h
    Disagreements: 0
    Collisions: 0
    Devices that blow hot air into the cold aisle: 1
    Other airflow problems: 1
    Blank panels to fit: 0

    """
}

test "blank panels are listed and added up by size" with scenarios {
  empty = "| R 900mm |\n4 | |\n3 | |\n2 | |\n1 | : ## : |\n"
  result = run_drawings("ROW A FRONT\n{empty}ROW A REAR\n{empty}", options: "--tallest-panel 2")
  expect result.exit_code == 1
  expect result.stdout.ends_with("""
    Blank panels to fit, as seen from the front
      R  U4    1U  full width
      R  U2-3  2U  full width
      R  U1    1U  left 1/3
      R  U1    1U  right 1/3

    SUMMARY

    0 devices in 1 rack: 0 W, 0 BTU/h
    Disagreements: 0
    Collisions: 0
    Devices that blow hot air into the cold aisle: 0
    Other airflow problems: 0
    Blank panels to fit: 4
      1 x 2U, full width
      1 x 1U, full width
      2 x 1U, 1/3 width

    """)
}

test "a panel can't be limited to no height" with scenarios {
  with_tool(() => expect run_command("--tallest-panel 0 front rear").exit_code == 2)
}

test "nothing is reported if any input can't be understood" with scenarios {
  with_tool(() => {
    expect run_command("front rear x") == refused("x: no such file or folder")
    expect run_command("front") == refused("front:1: row A is only drawn from the front")
    expect run_command("front rear -") == refused("-:1: the file has no drawing")
    scenarios.write_file("latin", concat(["ROW B FRONT\n| caf", [0xe9], " |\n"]))
    expect run_command("front rear latin") == refused("latin:2: the line isn't UTF-8")
    expect run_command("").exit_code == 2
  })
}

test "a device whose whole back is closed is an airflow problem" with scenarios {
  drawings = """
    ROW A FRONT
      | A1 1000mm        |
    5 | fw 300mm 90W >   |
    4 | db 700mm 400W ^  |
    3 | app 950mm 900W ^ |
    2 | nas 900mm 300W ^ |
    1 | "                |
    ROW A REAR
      | A1                   |
    5 | ###                  |
    4 | ###                  |
    3 | patch 50mm 0W        |
    2 | ### : pdu 100mm 5W o |
    1 | ###                  |
    """

  expected = """
    ROW A

    Inventory
      Rack  Slots          Device  Rails  Seen    Depth   Heat  Airflow
      A1    U5             fw      front  front  300 mm   90 W  left to right
      A1    U4             db      front  front  700 mm  400 W  front to rear
      A1    U3             app     front  front  950 mm  900 W  front to rear
      A1    U3             patch   rear   rear    50 mm    0 W  no fan
      A1    U1-2           nas     front  front  900 mm  300 W  front to rear
      A1    U2 (left 1/2)  pdu     rear   rear   100 mm    5 W  no fan

    Heat
      A1     1,695 W  5,784 BTU/h
      Total  1,695 W  5,784 BTU/h

    Airflow problems
      A1 U5: fw draws and expels air at the sides of the rack, and not in the aisles
      A1 U4: db expels air inside the rack, since the rear is closed
      A1 U3: app expels air inside the rack, since the rear is closed
      A1 U1-2: nas expels air inside the rack, since the rear is closed

    SUMMARY

    6 devices in 1 rack: 1,695 W, 5,784 BTU/h
    Disagreements: 0
    Collisions: 0
    Devices that blow hot air into the cold aisle: 0
    Other airflow problems: 4
    Blank panels to fit: 0

    """

  expect run_drawings(drawings) == CommandResult { exit_code: 1, stdout: expected }
}

test "a back that's partly open passes, and so does one with room behind it" with scenarios {
  drawings = """
    ROW A FRONT
      | A1 1000mm                       |
    5 | app 949mm 900W ^                |
    4 | db 700mm 700mm 400W ^ ^         |
    3 | "                               |
    2 | #1 200mm 40W ^ : ибп 200mm 5W o |
    1 | 42 700mm 400W ^                 |
    ROW A REAR
      | A1            |
    5 | patch 50mm 0W |
    4 | ###           |
    3 |               |
    2 | ### :         |
    1 |     : ###     |
    """

  expected = """
    ROW A

    Inventory
      Rack  Slots           Device  Rails  Seen    Depth   Heat  Airflow
      A1    U5              app     front  front  949 mm  900 W  front to rear
      A1    U5              patch   rear   rear    50 mm    0 W  no fan
      A1    U3-4            db      front  front  700 mm  400 W  front to rear
      A1    U2 (left 1/2)   #1      front  front  200 mm   40 W  front to rear
      A1    U2 (right 1/2)  ибп     front  front  200 mm    5 W  no fan
      A1    U1              42      front  front  700 mm  400 W  front to rear

    Heat
      A1     1,745 W  5,954 BTU/h
      Total  1,745 W  5,954 BTU/h

    SUMMARY

    6 devices in 1 rack: 1,745 W, 5,954 BTU/h
    Disagreements: 0
    Collisions: 0
    Devices that blow hot air into the cold aisle: 0
    Other airflow problems: 0
    Blank panels to fit: 0

    """

  expect run_drawings(drawings) == CommandResult { exit_code: 0, stdout: expected }
}
