// Worked examples of plain panels. The ducted ones are in ducts.tests.
import server/scenarios { CommandResult }
import ../main { run_drawings }

test "blank panels are listed and added up by size" with scenarios {
  empty = "| R 900mm |\n4 | |\n3 | |\n2 | |\n1 | : ## : |\n"
  result = run_drawings("ROW A FRONT\n{empty}ROW A REAR\n{empty}", options: "--tallest-panel 2")
  expect result.exit_code == 1
  expect result.stdout.ends_with("""
    Blank panels to fit, as seen from the front
      R  U4    1U  full width
      R  U2-3  2U  full width
      R  U1    1U  left 1/3
      R  U1    1U  right 1/3

    SUMMARY

    0 devices in 1 rack: 0 W, 0 BTU/h
    Disagreements: 0
    Collisions: 0
    Devices that blow hot air into the cold aisle: 0
    Other airflow problems: 0
    Blank panels to fit: 4
      1 x 2U, full width
      1 x 1U, full width
      2 x 1U, 1/3 width

    """)
}

test "a panel is described by its slots, and by its part of the width" with scenarios {
  drawings = """
    ROW A FRONT
      | A1 1000mm | A2 1000mm          |
    6 |           | ### :  : ###       |
    5 |           | ### :  : ###       |
    4 |           | ### : ### :  : ### |
    3 |           |  : ### :           |
    2 |           |  :  :  : ###       |
    1 |           | ###                |
    ROW A REAR
      | A2 | A1  |
    6 |    |     |
    5 |    |     |
    4 |    | ### |
    3 |    |     |
    2 |    |     |
    1 |    |     |
    """

  expected = """
    ROW A

    Inventory
      No devices

    Heat
      A1     0 W  0 BTU/h
      A2     0 W  0 BTU/h
      Total  0 W  0 BTU/h

    Blank panels to fit, as seen from the front
      A1  U5-6  2U  full width
      A1  U1-4  4U  full width
      A2  U5-6  2U  middle 1/3
      A2  U4    1U  1/4 wide, 1/2 from the left
      A2  U3    1U  left 1/3
      A2  U3    1U  right 1/3
      A2  U2    1U  left 3/4

    SUMMARY

    0 devices in 2 racks: 0 W, 0 BTU/h
    Disagreements: 0
    Collisions: 0
    Devices that blow hot air into the cold aisle: 0
    Other airflow problems: 0
    Blank panels to fit: 7
      1 x 4U, full width
      1 x 2U, full width
      1 x 1U, 3/4 width
      1 x 2U, 1/3 width
      2 x 1U, 1/3 width
      1 x 1U, 1/4 width

    """

  expect run_drawings(drawings) == CommandResult { exit_code: 1, stdout: expected }
}
