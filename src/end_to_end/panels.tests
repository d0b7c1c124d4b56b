// Worked examples of plain panels. The ducted ones are in ducts.tests.
import server/scenarios
import ../main { run_drawings }

test "blank panels are listed and added up by size" with scenarios {
  empty = "| R 900mm |\n4 | |\n3 | |\n2 | |\n1 | : ## : |\n"
  result = run_drawings("ROW A FRONT\n{empty}ROW A REAR\n{empty}", options: "--tallest-panel 2")
  expect result.exit_code == 1
  expect result.stdout.ends_with("""
    Blank panels to fit, as seen from the front
      R  U4    1U  full width
      R  U2-3  2U  full width
      R  U1    1U  left 1/3
      R  U1    1U  right 1/3

    SUMMARY

    0 devices in 1 rack: 0 W, 0 BTU/h
    Disagreements: 0
    Collisions: 0
    Devices that blow hot air into the cold aisle: 0
    Other airflow problems: 0
    Blank panels to fit: 4
      1 x 2U, full width
      1 x 1U, full width
      2 x 1U, 1/3 width

    """)
}
