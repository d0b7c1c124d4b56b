// These tests run the real main on a simulated machine.
import random
import server/scenarios { CommandResult, run_command }
import ./halls { Hall, random_hall }
import ./model { expected_report }

const front = """
  ROW A FRONT
    | A1 1000mm         | A2 800mm      |
  2 | web 750mm 400W ^  | ############# |
  1 | "                 | patch 90mm 0W |

  """

const rear = """
  ROW A REAR
    | A2                | A1            |
  2 |                   | web 400W v    |
  1 | pdu 80mm 5W o :   | "             |

  """

const tidy_report = """
  ROW A

  Inventory
    Rack  Slots           Device  Rails  Seen    Depth   Heat  Airflow
    A1    U1-2            web     front  both   750 mm  400 W  front to rear
    A2    U1              patch   front  front   90 mm    0 W  no fan
    A2    U1 (right 1/2)  pdu     rear   rear    80 mm    5 W  no fan

  Heat
    A1     400 W  1,365 BTU/h
    A2       5 W     17 BTU/h
    Total  405 W  1,382 BTU/h

  SUMMARY

  3 devices in 2 racks: 405 W, 1,382 BTU/h
  Disagreements: 0
  Collisions: 0
  Devices that blow hot air into the cold aisle: 0
  Other airflow problems: 0
  Blank panels to fit: 0

  """

fn with_tool(scene: fn()) {
  scenarios.run(main, autostart: false, files: [("front", front), ("rear", rear)], scene)
}

fn refused(message: Str) -> CommandResult {
  CommandResult { exit_code: 2, stderr: "racks: {message}\n" }
}

test "the drawings come from files in any order, or from standard input" with scenarios {
  with_tool(() => {
    expect run_command("front rear") == CommandResult { stdout: tidy_report }
    expect run_command("rear front") == CommandResult { stdout: tidy_report }
    expect run_command("-", input: front + rear) == CommandResult { stdout: tidy_report }
  })
}

const example: [u8] = embed "../examples/row-a.txt"
const example_report: [u8] = embed "../examples/row-a.report"

test "the example with every kind of finding gives its saved report" with scenarios {
  with_tool(() => {
    scenarios.write_file("example", example)
    expect run_command("example")
      == CommandResult { exit_code: 1, stdout: example_report.utf8_lossy() }
  })
}

test "the summary adds up the rows, which may use the same names" with scenarios {
  with_tool(() => {
    result = run_command("front rear -", input: (front + rear).replace("ROW A", "ROW B"))
    expect result.stdout.contains("\n6 devices in 4 racks: 810 W, 2,764 BTU/h\n")
  })
}

// Runs the tool on the tidy row, with one piece of its text replaced.
fn run_changed(from: Str, to: Str) -> CommandResult {
  run_command("-", input: (front + rear).replace(from, to))
}

test "a device whose drawings disagree is reported, and still counted once" with scenarios {
  with_tool(() => {
    result = run_changed("web 400W", "web 450W")
    expect result.exit_code == 1
    expect result.stdout.contains("\nDisagreements between the drawings\n  A1 U1-2: web's power is")
    expect result.stdout.contains("\n3 devices in 2 racks: 455 W, 1,553 BTU/h\nDisagreements: 1\n")
  })
}

test "a collision is reported, and the exit code is 1" with scenarios {
  with_tool(() => {
    result = run_changed("pdu 80mm", "pdu 711mm")
    expect result.exit_code == 1
    expect result.stdout.contains(
      "\nCollisions\n  A2 U1 (right 1/2): patch (90 mm) and pdu (711 mm)"
    )
    expect result.stdout.contains("\nCollisions: 1\n")
  })
}

test "hot air in the cold aisle is counted apart from other airflow problems" with scenarios {
  with_tool(() => {
    reversed = run_changed("0W |", "0W v |")
    expect reversed.exit_code == 1
    expect reversed.stdout.contains(
      "\n  A2 U1: patch draws from the hot aisle and blows hot air into the cold aisle\n"
    )
    expect reversed.stdout.contains("the cold aisle: 1\nOther airflow problems: 0\n")

    sideways = run_changed("5W o", "5W >")
    expect sideways.exit_code == 1
    expect sideways.stdout.contains("the cold aisle: 0\nOther airflow problems: 1\n")
  })
}

test "blank panels are listed and added up by size" with scenarios {
  with_tool(() => {
    empty = "| R 900mm |\n4 | |\n3 | |\n2 | |\n1 | : ## : |\n"
    result = run_command("--tallest-panel 2 -", input: "ROW A FRONT\n{empty}ROW A REAR\n{empty}")
    expect result.exit_code == 1
    expect result.stdout.ends_with("""
      Blank panels to fit, as seen from the front
        R  U4    1U  full width
        R  U2-3  2U  full width
        R  U1    1U  left 1/3
        R  U1    1U  right 1/3

      SUMMARY

      0 devices in 1 rack: 0 W, 0 BTU/h
      Disagreements: 0
      Collisions: 0
      Devices that blow hot air into the cold aisle: 0
      Other airflow problems: 0
      Blank panels to fit: 4
        1 x 2U, full width
        1 x 1U, full width
        2 x 1U, 1/3 width

      """)
    expect run_command("--tallest-panel 0 front rear").exit_code == 2
  })
}

test "nothing is reported if any input can't be understood" with scenarios {
  with_tool(() => {
    expect run_command("front rear x") == refused("x: no such file or folder")
    expect run_command("front") == refused("front:1: row A is only drawn from the front")
    expect run_command("front rear -") == refused("-:1: the file has no drawing")
    scenarios.write_file("latin", concat(["ROW B FRONT\n| caf", [0xe9], " |\n"]))
    expect run_command("front rear latin") == refused("latin:2: the line isn't UTF-8")
    expect run_command("").exit_code == 2
  })
}

// Runs the tool on files that are called f0, f1 and so on.
fn run_on(files: [List<Text>], options: Str = "") -> CommandResult {
  for at, lines in files { scenarios.write_file("f{at}", lines.join("\n")) }
  run_command(options + List.filled_by(files.size, at => "f{at}").join(" "))
}

test "the whole report and the exit code are what a cell-by-cell model gives" (seed: u64)
    with scenarios {
  var rng = random.new(seed)
  hall = random_hall(edit rng)
  tallest = rng.between(1, 5)
  expected = expected_report(hall.plans, tallest)
  with_tool(() => {
    result = run_on(hall.files, "--tallest-panel {tallest} ")
    expect result.stdout.lines().map(line => line.words().list().join(" ")) == expected.lines
    expect (result.exit_code, result.stderr) == (expected.exit_code, "")
  })
}

test "the random halls have every kind of finding" {
  var rng = random.new(1)
  reports = List.filled_by(100, _ => expected_report(random_hall(edit rng).plans, 4).lines)
  for words in [
    "the rack's depth is",
    "'s depth is",
    "'s power is",
    "'s airflow is",
    "the front's place",
    "the front's size",
    "reach the rear",
    "reach the front",
    " need ",
    " needs 1001 mm",
    "draws from the hot aisle",
    "into the cold aisle through",
    "trapped",
    "hot air behind",
    "needs a duct",
    "from inside the rack",
    "at the sides",
    "No devices",
    "middle 1/3",
  ] {
    expect reports.any(lines => lines.any(line => line.contains(words)))
  }
}
