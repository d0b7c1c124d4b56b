// Worked examples of airflow problems. Those with ducts are in ducts.tests.
import server/scenarios { CommandResult }
import ../main { one_rack, run_drawings, tidy_row_with }

// Hot air that's blown forward

test "hot air in the cold aisle is counted apart from other airflow problems" with scenarios {
  reversed = run_drawings(tidy_row_with("0W |", "0W v |"))
  expect reversed.exit_code == 1
  expect reversed.stdout.contains(
    "\n  A2 U1: patch draws from the hot aisle and blows hot air into the cold aisle\n"
  )
  expect reversed.stdout.contains("the cold aisle: 1\nOther airflow problems: 0\n")

  sideways = run_drawings(tidy_row_with("5W o", "5W >"))
  expect sideways.exit_code == 1
  expect sideways.stdout.contains("the cold aisle: 0\nOther airflow problems: 1\n")
}

test "hot air that's blown forward at a blank counts under other airflow problems" with scenarios {
  result = run_drawings(one_rack("2 |  |\n1 | ### |", "2 |  |\n1 | sw 400mm 200W ^ |"))
  expect (result.exit_code, result.stderr) == (1, "")
  expect result.stdout == """
    ROW A

    Inventory
      Rack  Slots  Device  Rails  Seen   Depth   Heat  Airflow
      A1    U1     sw      rear   rear  400 mm  200 W  rear to front

    Heat
      A1     200 W  682 BTU/h
      Total  200 W  682 BTU/h

    Airflow problems
      A1 U1: sw blows hot air toward the cold aisle, from behind a closed part of the front

    Blank panels to fit, as seen from the front
      A1  U2  1U  full width

    SUMMARY

    1 device in 1 rack: 200 W, 682 BTU/h
    Disagreements: 0
    Collisions: 0
    Devices that blow hot air into the cold aisle: 0
    Other airflow problems: 1
    Blank panels to fit: 1
      1 x 1U, full width

    """
}

test "hot air that's blown forward at a device counts under other airflow problems" with scenarios {
  result = run_drawings(one_rack("1 | web 500mm 300W v |", "1 | sw 400mm 200W ^ |"))
  expect (result.exit_code, result.stderr) == (1, "")
  expect result.stdout == """
    ROW A

    Inventory
      Rack  Slots  Device  Rails  Seen    Depth   Heat  Airflow
      A1    U1     web     front  front  500 mm  300 W  rear to front
      A1    U1     sw      rear   rear   400 mm  200 W  rear to front

    Heat
      A1     500 W  1,706 BTU/h
      Total  500 W  1,706 BTU/h

    Airflow problems
      A1 U1: web draws from the hot aisle and blows hot air into the cold aisle
      A1 U1: sw blows hot air toward the cold aisle, from behind a closed part of the front

    SUMMARY

    2 devices in 1 rack: 500 W, 1,706 BTU/h
    Disagreements: 0
    Collisions: 0
    Devices that blow hot air into the cold aisle: 1
    Other airflow problems: 1
    Blank panels to fit: 0

    """
}

// Closed backs

test "a device whose whole back is closed is an airflow problem" with scenarios {
  drawings = """
    ROW A FRONT
      | A1 1000mm        |
    5 | fw 300mm 90W >   |
    4 | db 700mm 400W ^  |
    3 | app 950mm 900W ^ |
    2 | nas 900mm 300W ^ |
    1 | "                |
    ROW A REAR
      | A1                   |
    5 | ###                  |
    4 | ###                  |
    3 | patch 50mm 0W        |
    2 | ### : pdu 100mm 5W o |
    1 | ###                  |
    """

  expected = """
    ROW A

    Inventory
      Rack  Slots          Device  Rails  Seen    Depth   Heat  Airflow
      A1    U5             fw      front  front  300 mm   90 W  left to right
      A1    U4             db      front  front  700 mm  400 W  front to rear
      A1    U3             app     front  front  950 mm  900 W  front to rear
      A1    U3             patch   rear   rear    50 mm    0 W  no fan
      A1    U1-2           nas     front  front  900 mm  300 W  front to rear
      A1    U2 (left 1/2)  pdu     rear   rear   100 mm    5 W  no fan

    Heat
      A1     1,695 W  5,784 BTU/h
      Total  1,695 W  5,784 BTU/h

    Airflow problems
      A1 U5: fw draws and expels air at the sides of the rack, and not in the aisles
      A1 U4: db expels air inside the rack, since the rear is closed
      A1 U3: app expels air inside the rack, since the rear is closed
      A1 U1-2: nas expels air inside the rack, since the rear is closed

    SUMMARY

    6 devices in 1 rack: 1,695 W, 5,784 BTU/h
    Disagreements: 0
    Collisions: 0
    Devices that blow hot air into the cold aisle: 0
    Other airflow problems: 4
    Blank panels to fit: 0

    """

  expect run_drawings(drawings) == CommandResult { exit_code: 1, stdout: expected }
}

test "a back that's partly open passes, and so does one with room behind it" with scenarios {
  drawings = """
    ROW A FRONT
      | A1 1000mm                       |
    5 | app 949mm 900W ^                |
    4 | db 700mm 700mm 400W ^ ^         |
    3 | "                               |
    2 | #1 200mm 40W ^ : ибп 200mm 5W o |
    1 | 42 700mm 400W ^                 |
    ROW A REAR
      | A1            |
    5 | patch 50mm 0W |
    4 | ###           |
    3 |               |
    2 | ### :         |
    1 |     : ###     |
    """

  expected = """
    ROW A

    Inventory
      Rack  Slots           Device  Rails  Seen    Depth   Heat  Airflow
      A1    U5              app     front  front  949 mm  900 W  front to rear
      A1    U5              patch   rear   rear    50 mm    0 W  no fan
      A1    U3-4            db      front  front  700 mm  400 W  front to rear
      A1    U2 (left 1/2)   #1      front  front  200 mm   40 W  front to rear
      A1    U2 (right 1/2)  ибп     front  front  200 mm    5 W  no fan
      A1    U1              42      front  front  700 mm  400 W  front to rear

    Heat
      A1     1,745 W  5,954 BTU/h
      Total  1,745 W  5,954 BTU/h

    SUMMARY

    6 devices in 1 rack: 1,745 W, 5,954 BTU/h
    Disagreements: 0
    Collisions: 0
    Devices that blow hot air into the cold aisle: 0
    Other airflow problems: 0
    Blank panels to fit: 0

    """

  expect run_drawings(drawings) == CommandResult { exit_code: 0, stdout: expected }
}
