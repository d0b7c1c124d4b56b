// Worked examples of drawings that disagree. Those about a name's rack are in names.tests.
import server/scenarios { CommandResult }
import ../main { run_drawings, tidy_row_with }

test "a device whose drawings disagree is reported, and still counted once" with scenarios {
  result = run_drawings(tidy_row_with("web 400W", "web 450W"))
  expect result.exit_code == 1
  expect result.stdout.contains("\nDisagreements between the drawings\n  A1 U1-2: web's power is")
  expect result.stdout.contains("\n3 devices in 2 racks: 455 W, 1,553 BTU/h\nDisagreements: 1\n")
}

test "a device's figures, place and size can each disagree" with scenarios {
  drawings = """
    ROW A FRONT
      | A1 1000mm         |
    9 | web 700mm 400W ^  |
    8 | nuc 200mm 40W ^ : |
    7 | nas 500mm 300W ^  |
    6 | "                 |
    5 | db 1000mm 900W ^  |
    4 | "                 |
    3 | ups 1001mm 150W o |
    2 | kvm 200mm 30W o   |
    1 | ###               |
    ROW A REAR
      | A1          |
    9 | web 750mm ^ |
    8 | nuc v :     |
    7 | nas v       |
    6 |             |
    5 | db v        |
    4 | ###         |
    3 |             |
    2 |             |
    1 | kvm o       |
    """

  expected = """
    ROW A

    Inventory
      Rack  Slots          Device  Rails  Seen     Depth   Heat  Airflow
      A1    U9             web     front  both    750 mm  400 W  rear to front
      A1    U8 (left 1/2)  nuc     front  both    200 mm   40 W  front to rear
      A1    U6-7           nas     front  both    500 mm  300 W  front to rear
      A1    U4-5           db      front  both   1000 mm  900 W  front to rear
      A1    U3             ups     front  front  1001 mm  150 W  no fan
      A1    U2             kvm     front  both    200 mm   30 W  no fan

    Heat
      A1     1,820 W  6,210 BTU/h
      Total  1,820 W  6,210 BTU/h

    Disagreements between the drawings
      A1 U9: web's depth is 700 mm in the front drawing and 750 mm in the rear; using 750 mm
      A1 U9: web's airflow is front to rear in the front drawing and rear to front in the rear; using rear to front
      A1 U8 (left 1/2): the rear drawing has nuc at A1 U8 (right 1/2); using the front's place
      A1 U6-7: the rear drawing leaves U6 empty behind nas; using the front's size
      A1 U4-5: db is deep enough to reach the rear, but that drawing has a blank at U4; using the front's size
      A1 U3: ups is deep enough to reach the rear, but isn't in that drawing
      A1 U2: the rear drawing has kvm at A1 U1; using the front's place

    Collisions
      A1 U3: ups needs 1001 mm, but the rack has 1000 mm

    Airflow problems
      A1 U9: web draws from the hot aisle and blows hot air into the cold aisle

    Blank panels to fit, as seen from the front
      A1  U8  1U  right 1/2

    SUMMARY

    6 devices in 1 rack: 1,820 W, 6,210 BTU/h
    Disagreements: 7
    Collisions: 1
    Devices that blow hot air into the cold aisle: 1
    Other airflow problems: 0
    Blank panels to fit: 1
      1 x 1U, 1/2 width

    """

  expect run_drawings(drawings) == CommandResult { exit_code: 1, stdout: expected }
}
