// Worked examples of names: what can be one, and when one name is one device.
import server/scenarios { CommandResult }
import ../main { one_rack, refused, run_drawings }

// What can be a name

test "a stand-in for a ditto mark is refused, and isn't a second device" with scenarios {
  mark = each(`-"-`, ",,", "`", "``", "\u{275e}")
  result =
    run_drawings(one_rack("2 | db 700mm 400W ^ |\n1 | {mark} 700mm 400W ^ |", "2 | |\n1 | |"))
  expect (result.exit_code, result.stdout) == (2, "")
  expect result.stderr.starts_with("racks: row.txt:4: `{mark}` isn't a name")
}

test "a device is counted once, though a zero-width space is in one of its labels" with scenarios {
  in_front = "ROW A FRONT\n| R 900mm |\n1 | web 400mm 100W o |\n"
  in_rear = "ROW A REAR\n| R |\n1 | web\u{200b} 400mm 100W o |\n"
  expect run_drawings(in_front + in_rear).stdout.contains("1 device in 1 rack: 100 W")
}

// One name in several racks

test "each rack has its own pdu" with scenarios {
  drawings = """
    ROW A FRONT
      | A1 1000mm | A2 1000mm | A3 1000mm |
    1 | ###       | ###       | ###       |
    ROW A REAR
      | A3              | A2             | A1             |
    1 | pdu 150mm 12W o | pdu 150mm 5W o | pdu 150mm 5W o |
    """

  expected = """
    ROW A

    Inventory
      Rack  Slots  Device  Rails  Seen   Depth  Heat  Airflow
      A1    U1     pdu     rear   rear  150 mm   5 W  no fan
      A2    U1     pdu     rear   rear  150 mm   5 W  no fan
      A3    U1     pdu     rear   rear  150 mm  12 W  no fan

    Heat
      A1      5 W  17 BTU/h
      A2      5 W  17 BTU/h
      A3     12 W  41 BTU/h
      Total  22 W  75 BTU/h

    SUMMARY

    3 devices in 3 racks: 22 W, 75 BTU/h
    Disagreements: 0
    Collisions: 0
    Devices that blow hot air into the cold aisle: 0
    Other airflow problems: 0
    Blank panels to fit: 0

    """

  expect run_drawings(drawings) == CommandResult { exit_code: 0, stdout: expected }
}

test "each rack's device takes its figures from both drawings, and keeps its own spelling"
    with scenarios {
  drawings = """
    ROW A FRONT
      | A1 1000mm        | A2 1000mm |
    2 | web 700mm 400W ^ | WEB ^     |
    1 | "                | "         |
    ROW A REAR
      | A2               | A1    |
    2 | web 800mm 650W v | web v |
    1 | "                | "     |
    """

  expected = """
    ROW A

    Inventory
      Rack  Slots  Device  Rails  Seen   Depth   Heat  Airflow
      A1    U1-2   web     front  both  700 mm  400 W  front to rear
      A2    U1-2   WEB     front  both  800 mm  650 W  front to rear

    Heat
      A1       400 W  1,365 BTU/h
      A2       650 W  2,218 BTU/h
      Total  1,050 W  3,583 BTU/h

    SUMMARY

    2 devices in 2 racks: 1,050 W, 3,583 BTU/h
    Disagreements: 0
    Collisions: 0
    Devices that blow hot air into the cold aisle: 0
    Other airflow problems: 0
    Blank panels to fit: 0

    """

  expect run_drawings(drawings) == CommandResult { exit_code: 0, stdout: expected }
}

test "devices of one name have their own disagreements and collisions" with scenarios {
  drawings = """
    ROW A FRONT
      | A1 1000mm        | A2 1000mm        |
    2 | web 700mm 400W ^ | web 700mm 400W ^ |
    1 | db 800mm 900W ^  | db 900mm 900W ^  |
    ROW A REAR
      | A2             | A1             |
    2 | web 450W v     | web 400W v     |
    1 | pdu 150mm 5W o | pdu 150mm 5W o |
    """

  expected = """
    ROW A

    Inventory
      Rack  Slots  Device  Rails  Seen    Depth   Heat  Airflow
      A1    U2     web     front  both   700 mm  400 W  front to rear
      A1    U1     db      front  front  800 mm  900 W  front to rear
      A1    U1     pdu     rear   rear   150 mm    5 W  no fan
      A2    U2     web     front  both   700 mm  450 W  front to rear
      A2    U1     db      front  front  900 mm  900 W  front to rear
      A2    U1     pdu     rear   rear   150 mm    5 W  no fan

    Heat
      A1     1,305 W  4,453 BTU/h
      A2     1,355 W  4,623 BTU/h
      Total  2,660 W  9,076 BTU/h

    Disagreements between the drawings
      A2 U2: web's power is 400 W in the front drawing and 450 W in the rear; using 450 W

    Collisions
      A2 U1: db (900 mm) and pdu (150 mm) need 1050 mm, but the rack has 1000 mm

    SUMMARY

    6 devices in 2 racks: 2,660 W, 9,076 BTU/h
    Disagreements: 1
    Collisions: 1
    Devices that blow hot air into the cold aisle: 0
    Other airflow problems: 0
    Blank panels to fit: 0

    """

  expect run_drawings(drawings) == CommandResult { exit_code: 1, stdout: expected }
}

test "devices of one name have their own airflow and ducted panels" with scenarios {
  drawings = """
    ROW A FRONT
      | A1 1070mm | A2 1070mm | A3 1070mm |
    2 | ~~~ 620mm |           |           |
    1 | ###       | ###       | ###       |
    ROW A REAR
      | A3               | A2               | A1               |
    2 | tor 450mm 250W ^ | tor 400mm 150W v | tor 450mm 250W v |
    1 | patch 50mm 0W    | patch 50mm 0W    | patch 50mm 0W    |
    """

  expected = """
    ROW A

    Inventory
      Rack  Slots  Device  Rails  Seen   Depth   Heat  Airflow
      A1    U2     tor     rear   rear  450 mm  250 W  front to rear
      A1    U1     patch   rear   rear   50 mm    0 W  no fan
      A2    U2     tor     rear   rear  400 mm  150 W  front to rear
      A2    U1     patch   rear   rear   50 mm    0 W  no fan
      A3    U2     tor     rear   rear  450 mm  250 W  rear to front
      A3    U1     patch   rear   rear   50 mm    0 W  no fan

    Heat
      A1     250 W    853 BTU/h
      A2     150 W    512 BTU/h
      A3     250 W    853 BTU/h
      Total  650 W  2,218 BTU/h

    Airflow problems
      A2 U2: tor draws cold air through an open slot, and needs a duct once that's closed
      A3 U2: tor blows hot air into the cold aisle through an open slot

    Blank panels to fit, as seen from the front
      A2  U2  1U  full width  with a 670 mm duct to tor
      A3  U2  1U  full width

    SUMMARY

    6 devices in 3 racks: 650 W, 2,218 BTU/h
    Disagreements: 0
    Collisions: 0
    Devices that blow hot air into the cold aisle: 1
    Other airflow problems: 1
    Blank panels to fit: 2
      1 x 1U, full width
      1 x 1U, full width, with a 670 mm duct

    """

  expect run_drawings(drawings) == CommandResult { exit_code: 1, stdout: expected }
}

test "a depth isn't taken from another rack's device" with scenarios {
  drawings = """
    ROW A FRONT
      | A1 1000mm | A2 1000mm |
    2 | ###       | ###       |
    1 | ###       | ###       |
    ROW A REAR
      | A2             | A1       |
    2 | pdu 150mm 5W o |          |
    1 |                | pdu 5W o |
    """

  expect run_drawings(drawings)
    == refused("row.txt:8: neither drawing gives the depth of pdu, such as 750mm")
}

test "a name that isn't one rectangle is refused within a rack" with scenarios {
  drawings = """
    ROW A FRONT
      | A1 1000mm     | A2 1000mm     |
    3 | ###           | patch 50mm 0W |
    2 | patch 50mm 0W | ###           |
    1 | ###           | patch         |
    ROW A REAR
      | A2 | A1 |
    3 |    |    |
    2 |    |    |
    1 |    |    |
    """

  expect run_drawings(drawings)
    == refused("row.txt:3: patch isn't one rectangle: give each device in a rack its own name")
}

// One device that may be counted twice

test "a shelf that the rear has in the wrong rack counts twice, with a warning" with scenarios {
  drawings = """
    ROW A FRONT
      | A1 1000mm         | A2 1000mm         | A3 1000mm |
    1 | shelf 300mm 40W o | shelf 300mm 40W o | ###       |
    ROW A REAR
      | A3                | A2 | A1                |
    1 | shelf 300mm 40W o |    | shelf 300mm 40W o |
    """

  expected = """
    ROW A

    Inventory
      Rack  Slots  Device  Rails  Seen    Depth  Heat  Airflow
      A1    U1     shelf   front  both   300 mm  40 W  no fan
      A2    U1     shelf   front  front  300 mm  40 W  no fan
      A3    U1     shelf   rear   rear   300 mm  40 W  no fan

    Heat
      A1      40 W  136 BTU/h
      A2      40 W  136 BTU/h
      A3      40 W  136 BTU/h
      Total  120 W  409 BTU/h

    Disagreements between the drawings
      A3 U1: shelf is only in the rear drawing here, and only in the front drawing in A2; counting both

    SUMMARY

    3 devices in 3 racks: 120 W, 409 BTU/h
    Disagreements: 1
    Collisions: 0
    Devices that blow hot air into the cold aisle: 0
    Other airflow problems: 0
    Blank panels to fit: 0

    """

  expect run_drawings(drawings) == CommandResult { exit_code: 1, stdout: expected }
}

test "a warning of a double count names the leftmost rack, and is its device's last line"
    with scenarios {
  drawings = """
    ROW A FRONT
      | A1 1000mm | A2 1000mm        | A3 1000mm        | A4 1000mm |
    2 | ###       | ###              | ups 700mm 150W o | ###       |
    1 | ###       | ups 700mm 150W o | ###              | ###       |
    ROW A REAR
      | A4               | A3 | A2 | A1                |
    2 | ups 700mm 150W o |    |    | UPS 1000mm 200W o |
    1 |                  |    |    |                   |
    """

  expected = """
    ROW A

    Inventory
      Rack  Slots  Device  Rails  Seen     Depth   Heat  Airflow
      A1    U2     UPS     rear   rear   1000 mm  200 W  no fan
      A2    U1     ups     front  front   700 mm  150 W  no fan
      A3    U2     ups     front  front   700 mm  150 W  no fan
      A4    U2     ups     rear   rear    700 mm  150 W  no fan

    Heat
      A1     200 W    682 BTU/h
      A2     150 W    512 BTU/h
      A3     150 W    512 BTU/h
      A4     150 W    512 BTU/h
      Total  650 W  2,218 BTU/h

    Disagreements between the drawings
      A1 U2: UPS is deep enough to reach the front, but isn't in that drawing
      A1 U2: UPS is only in the rear drawing here, and only in the front drawing in A2; counting both
      A4 U2: ups is only in the rear drawing here, and only in the front drawing in A2; counting both

    SUMMARY

    4 devices in 4 racks: 650 W, 2,218 BTU/h
    Disagreements: 3
    Collisions: 0
    Devices that blow hot air into the cold aisle: 0
    Other airflow problems: 0
    Blank panels to fit: 0

    """

  expect run_drawings(drawings) == CommandResult { exit_code: 1, stdout: expected }
}

test "a double count is only warned of if each drawing of one row has a device to itself"
    with scenarios {
  drawings = """
    ROW A FRONT
      | A1 1000mm         | A2 1000mm        |
    2 | shelf 300mm 40W o | ###              |
    1 | web 700mm 400W ^  | web 700mm 400W ^ |
    ROW A REAR
      | A2                | A1      |
    2 | shelf 300mm 40W o | shelf o |
    1 | pdu 150mm 5W o    | web v   |
    ROW B FRONT
      | B1 1000mm      |
    1 | pdu 150mm 5W o |
    ROW B REAR
      | B1 |
    1 |    |
    """

  expected = """
    ROW A

    Inventory
      Rack  Slots  Device  Rails  Seen    Depth   Heat  Airflow
      A1    U2     shelf   front  both   300 mm   40 W  no fan
      A1    U1     web     front  both   700 mm  400 W  front to rear
      A2    U2     shelf   rear   rear   300 mm   40 W  no fan
      A2    U1     web     front  front  700 mm  400 W  front to rear
      A2    U1     pdu     rear   rear   150 mm    5 W  no fan

    Heat
      A1     440 W  1,501 BTU/h
      A2     445 W  1,518 BTU/h
      Total  885 W  3,020 BTU/h

    ROW B

    Inventory
      Rack  Slots  Device  Rails  Seen    Depth  Heat  Airflow
      B1    U1     pdu     front  front  150 mm   5 W  no fan

    Heat
      B1     5 W  17 BTU/h
      Total  5 W  17 BTU/h

    SUMMARY

    6 devices in 3 racks: 890 W, 3,037 BTU/h
    Disagreements: 0
    Collisions: 0
    Devices that blow hot air into the cold aisle: 0
    Other airflow problems: 0
    Blank panels to fit: 0

    """

  expect run_drawings(drawings) == CommandResult { exit_code: 0, stdout: expected }
}

// Two devices that are taken for one

test "a front pdu and a rear pdu in the next rack are taken for one, and a disagreement"
    with scenarios {
  drawings = """
    ROW A FRONT
      | A1 1000mm      | A2 1000mm       |
    1 | pdu 150mm 5W o | db 900mm 900W ^ |
    ROW A REAR
      | A2              | A1 |
    1 | pdu 150mm 12W o |    |
    """

  expected = """
    ROW A

    Inventory
      Rack  Slots  Device  Rails  Seen    Depth   Heat  Airflow
      A1    U1     pdu     front  both   150 mm   12 W  no fan
      A2    U1     db      front  front  900 mm  900 W  front to rear

    Heat
      A1      12 W     41 BTU/h
      A2     900 W  3,071 BTU/h
      Total  912 W  3,112 BTU/h

    Disagreements between the drawings
      A1 U1: pdu's power is 5 W in the front drawing and 12 W in the rear; using 12 W
      A1 U1: the rear drawing has pdu at A2 U1; using the front's place

    SUMMARY

    2 devices in 2 racks: 912 W, 3,112 BTU/h
    Disagreements: 2
    Collisions: 0
    Devices that blow hot air into the cold aisle: 0
    Other airflow problems: 0
    Blank panels to fit: 0

    """

  expect run_drawings(drawings) == CommandResult { exit_code: 1, stdout: expected }
}

test "two devices of one name at two heights of a rack are taken for one, and a disagreement"
    with scenarios {
  result = run_drawings(
    one_rack("2 | pdu 50mm 5W o |\n1 | db 980mm 500W ^ |", "2 | |\n1 | pdu 50mm 9W o |")
  )
  expect result.stdout.contains("\n  A1 U2: the rear drawing has pdu at A1 U1; using the front's")
  expect result.stdout.contains(": 509 W, 1,737 BTU/h\nDisagreements: 2\nCollisions: 0\n")
}

test "two devices of one name that are back to back are taken for one" with scenarios {
  result = run_drawings(one_rack("1 | sw 600mm 200W ^ |", "1 | sw 600mm 200W v |"))
  expect result.exit_code == 0 and result.stdout.contains("\n1 device in 1 rack: 200 W")
}
