// Worked examples of ducts: those that are fitted, and those that come with panels.
import server/scenarios { CommandResult }
import ../main { one_rack, refused, run_drawings }

// Fitted ducts

test "a rack whose intakes are all ducted passes" with scenarios {
  drawings = """
    ROW A FRONT
    | A1 1070mm |
    4 | ~~~ 620mm |
    3 | ~~~ 400-470mm |
    2 | ~ 470-700mm : ~~~ 470mm |
    1 | ~~~ 870mm : ### |
    ROW A REAR
    | A1 |
    4 | tor 450mm 250W v |
    3 | core 600mm 900W v |
    2 | " |
    1 |  : kvm 200mm 30W v |
    """

  expected = """
    ROW A

    Inventory
      Rack  Slots          Device  Rails  Seen   Depth   Heat  Airflow
      A1    U4             tor     rear   rear  450 mm  250 W  front to rear
      A1    U2-3           core    rear   rear  600 mm  900 W  front to rear
      A1    U1 (left 1/2)  kvm     rear   rear  200 mm   30 W  front to rear

    Heat
      A1     1,180 W  4,026 BTU/h
      Total  1,180 W  4,026 BTU/h

    SUMMARY

    3 devices in 1 rack: 1,180 W, 4,026 BTU/h
    Disagreements: 0
    Collisions: 0
    Devices that blow hot air into the cold aisle: 0
    Other airflow problems: 0
    Blank panels to fit: 0

    """

  expect run_drawings(drawings) == CommandResult { exit_code: 0, stdout: expected }
}

test "a duct that's too short is a hole, and one that's too long collides" with scenarios {
  drawings = """
    ROW A FRONT
    | A1 1000mm |
    4 | ~~~ 400-549mm |
    3 | ~~~ 551-700mm |
    2 | ~~~ 1001mm |
    1 | db 900mm 900W ^ |
    ROW A REAR
    | A1 |
    4 | sw1 450mm 250W v |
    3 | sw2 450mm 250W v |
    2 |  |
    1 | pdu 150mm 5W o |
    """

  expected = """
    ROW A

    Inventory
      Rack  Slots  Device  Rails  Seen    Depth   Heat  Airflow
      A1    U4     sw1     rear   rear   450 mm  250 W  front to rear
      A1    U3     sw2     rear   rear   450 mm  250 W  front to rear
      A1    U1     db      front  front  900 mm  900 W  front to rear
      A1    U1     pdu     rear   rear   150 mm    5 W  no fan

    Heat
      A1     1,405 W  4,794 BTU/h
      Total  1,405 W  4,794 BTU/h

    Collisions
      A1 U1: db (900 mm) and pdu (150 mm) need 1050 mm, but the rack has 1000 mm
      A1 U3: duct (551 mm) and sw2 (450 mm) need 1001 mm, but the rack has 1000 mm
      A1 U2: duct needs 1001 mm, but the rack has 1000 mm

    Airflow problems
      A1 U4: sw1 draws air from inside the rack, and needs a 550 mm duct across its whole face
      A1 U4: duct isn't sealed to an intake
      A1 U2: duct isn't sealed to an intake

    SUMMARY

    4 devices in 1 rack: 1,405 W, 4,794 BTU/h
    Disagreements: 0
    Collisions: 3
    Devices that blow hot air into the cold aisle: 0
    Other airflow problems: 3
    Blank panels to fit: 0

    """

  expect run_drawings(drawings) == CommandResult { exit_code: 1, stdout: expected }
}

test "a duct to anything but an intake is a hole" with scenarios {
  drawings = """
    ROW A FRONT
    | A1 1000mm |
    4 | ~~~ 300mm |
    3 | ~~~ 950mm |
    2 | ~~~ 600mm |
    1 | ~~~ 800mm |
    ROW A REAR
    | A1 |
    4 | sw 400mm 200W ^ |
    3 | patch 50mm 0W |
    2 | router 400mm 250W < |
    1 | kvm 200mm 30W v :  |
    """

  expected = """
    ROW A

    Inventory
      Rack  Slots           Device  Rails  Seen   Depth   Heat  Airflow
      A1    U4              sw      rear   rear  400 mm  200 W  rear to front
      A1    U3              patch   rear   rear   50 mm    0 W  no fan
      A1    U2              router  rear   rear  400 mm  250 W  left to right
      A1    U1 (right 1/2)  kvm     rear   rear  200 mm   30 W  front to rear

    Heat
      A1     480 W  1,638 BTU/h
      Total  480 W  1,638 BTU/h

    Airflow problems
      A1 U4: sw blows hot air into the cold aisle through a duct
      A1 U2: router draws and expels air at the sides of the rack, and not in the aisles
      A1 U4: duct isn't sealed to an intake
      A1 U3: duct isn't sealed to an intake
      A1 U2: duct isn't sealed to an intake
      A1 U1: duct isn't sealed to an intake

    SUMMARY

    4 devices in 1 rack: 480 W, 1,638 BTU/h
    Disagreements: 0
    Collisions: 0
    Devices that blow hot air into the cold aisle: 1
    Other airflow problems: 5
    Blank panels to fit: 0

    """

  expect run_drawings(drawings) == CommandResult { exit_code: 1, stdout: expected }
}

test "a hole is something to mend, though nothing else is wrong" with scenarios {
  expect run_drawings(one_rack("1 | ~~~ 500mm |", "1 | |")).exit_code == 1
}

test "a duct with a backward range, or in a rear drawing, is refused" with scenarios {
  expect run_drawings(
    one_rack("2 | ~~~ 550mm |\n1 | ~~~ 700-500mm |", "2 | sw 450mm 250W v |\n1 | \" |")
  ) == refused("row.txt:4: `700-500mm` is backward: a duct's least length is first")
  expect run_drawings(one_rack("1 | web 500mm 300W ^ |", "1 | ~~~ 500mm |"))
    == refused("row.txt:6: a duct can only be in the front drawing")
}

test "a rack's lines about ducts follow its others, from the top down" with scenarios {
  drawings = """
    ROW A FRONT
      | A1 1000mm              |
    1 | ~~~ 900mm              |
    2 | ~~~ 1001mm : ~~~ 500mm |
    3 |                        |
    4 |                        |
    5 | db 600mm 400W ^        |
    ROW A REAR
      | A1                                |
    1 | pdu 150mm 5W o : kvm 200mm 30W v  |
    2 |                                   |
    3 | sw 1000mm 200W ^ : tor 400mm 9W v |
    4 |                  : "              |
    5 | fan 400mm 20W v                   |
    """

  expected = """
    ROW A

    Inventory
      Rack  Slots            Device  Rails  Seen     Depth   Heat  Airflow
      A1    U5               db      front  front   600 mm  400 W  front to rear
      A1    U5               fan     rear   rear    400 mm   20 W  front to rear
      A1    U3-4 (left 1/2)  tor     rear   rear    400 mm    9 W  front to rear
      A1    U3 (right 1/2)   sw      rear   rear   1000 mm  200 W  rear to front
      A1    U1 (left 1/2)    kvm     rear   rear    200 mm   30 W  front to rear
      A1    U1 (right 1/2)   pdu     rear   rear    150 mm    5 W  no fan

    Heat
      A1     664 W  2,266 BTU/h
      Total  664 W  2,266 BTU/h

    Disagreements between the drawings
      A1 U3 (right 1/2): sw is deep enough to reach the front, but isn't in that drawing

    Collisions
      A1 U2 (left 1/2): duct needs 1001 mm, but the rack has 1000 mm
      A1 U1 (left 1/2): duct (900 mm) and kvm (200 mm) need 1100 mm, but the rack has 1000 mm
      A1 U1 (right 1/2): duct (900 mm) and pdu (150 mm) need 1050 mm, but the rack has 1000 mm

    Airflow problems
      A1 U5: db expels air inside the rack, since the rear is closed
      A1 U5: fan draws in the hot air behind db
      A1 U3-4 (left 1/2): tor draws cold air through an open slot, and needs a duct once that's closed
      A1 U3 (right 1/2): sw draws from the hot aisle and blows hot air into the cold aisle
      A1 U2 (left 1/2): duct isn't sealed to an intake
      A1 U2 (right 1/2): duct isn't sealed to an intake
      A1 U1: duct isn't sealed to an intake

    Blank panels to fit, as seen from the front
      A1  U4  1U  left 1/2   with a 600 mm duct to tor
      A1  U4  1U  right 1/2
      A1  U3  1U  left 1/2   with a 600 mm duct to tor

    SUMMARY

    6 devices in 1 rack: 664 W, 2,266 BTU/h
    Disagreements: 1
    Collisions: 3
    Devices that blow hot air into the cold aisle: 1
    Other airflow problems: 6
    Blank panels to fit: 3
      1 x 1U, 1/2 width
      2 x 1U, 1/2 width, with a 600 mm duct

    """

  expect run_drawings(drawings, options: "--tallest-panel 1")
    == CommandResult { exit_code: 1, stdout: expected }
}

// Ducted panels

test "ducted panels keep to the height limit, and have their own lines in the summary"
    with scenarios {
  drawings = """
    ROW A FRONT
    | A1 1070mm |
    7 |  |
    6 |  |
    5 |  |
    4 |  |
    3 |  |
    2 |  |
    1 | web 750mm 400W ^ |
    ROW A REAR
    | A1 |
    7 | tor 450mm 250W v |
    6 | patch 50mm 0W |
    5 | core 600mm 900W v |
    4 | " |
    3 | " |
    2 |  |
    1 | web v |
    """

  expected = """
    ROW A

    Inventory
      Rack  Slots  Device  Rails  Seen   Depth   Heat  Airflow
      A1    U7     tor     rear   rear  450 mm  250 W  front to rear
      A1    U6     patch   rear   rear   50 mm    0 W  no fan
      A1    U3-5   core    rear   rear  600 mm  900 W  front to rear
      A1    U1     web     front  both  750 mm  400 W  front to rear

    Heat
      A1     1,550 W  5,289 BTU/h
      Total  1,550 W  5,289 BTU/h

    Airflow problems
      A1 U7: tor draws cold air through an open slot, and needs a duct once that's closed
      A1 U3-5: core draws cold air through an open slot, and needs a duct once that's closed

    Blank panels to fit, as seen from the front
      A1  U7    1U  full width  with a 620 mm duct to tor
      A1  U6    1U  full width
      A1  U5    1U  full width  with a 470 mm duct to core
      A1  U3-4  2U  full width  with a 470 mm duct to core
      A1  U2    1U  full width

    SUMMARY

    4 devices in 1 rack: 1,550 W, 5,289 BTU/h
    Disagreements: 0
    Collisions: 0
    Devices that blow hot air into the cold aisle: 0
    Other airflow problems: 2
    Blank panels to fit: 5
      1 x 2U, full width, with a 470 mm duct
      2 x 1U, full width
      1 x 1U, full width, with a 470 mm duct
      1 x 1U, full width, with a 620 mm duct

    """

  expect run_drawings(drawings, options: "--tallest-panel 2")
    == CommandResult { exit_code: 1, stdout: expected }
}

test "an intake that's partly closed gets a ducted panel for the rest" with scenarios {
  drawings = """
    ROW A FRONT
    | A1 1000mm |
    5 | ~~~ 600mm |
    4 | ### |
    3 | ~~~ 500mm :  |
    2 | nuc 200mm 40W ^ :  |
    1 | ### |
    ROW A REAR
    | A1 |
    5 | sw1 400mm 200W v |
    4 | " |
    3 | sw2 500mm 200W v |
    2 | sw3 300mm 100W v |
    1 | sw4 300mm 100W v |
    """

  expected = """
    ROW A

    Inventory
      Rack  Slots          Device  Rails  Seen    Depth   Heat  Airflow
      A1    U4-5           sw1     rear   rear   400 mm  200 W  front to rear
      A1    U3             sw2     rear   rear   500 mm  200 W  front to rear
      A1    U2 (left 1/2)  nuc     front  front  200 mm   40 W  front to rear
      A1    U2             sw3     rear   rear   300 mm  100 W  front to rear
      A1    U1             sw4     rear   rear   300 mm  100 W  front to rear

    Heat
      A1     640 W  2,184 BTU/h
      Total  640 W  2,184 BTU/h

    Airflow problems
      A1 U4-5: sw1 draws air from inside the rack, and needs a 600 mm duct across its whole face
      A1 U3: sw2 draws cold air through an open slot, and needs a duct once that's closed
      A1 U2: sw3 draws in the hot air behind nuc
      A1 U1: sw4 draws air from inside the rack, since the front is closed

    Blank panels to fit, as seen from the front
      A1  U3  1U  right 1/2  with a 500 mm duct to sw2
      A1  U2  1U  right 1/2  with a 700 mm duct to sw3

    SUMMARY

    5 devices in 1 rack: 640 W, 2,184 BTU/h
    Disagreements: 0
    Collisions: 0
    Devices that blow hot air into the cold aisle: 0
    Other airflow problems: 4
    Blank panels to fit: 2
      1 x 1U, 1/2 width, with a 500 mm duct
      1 x 1U, 1/2 width, with a 700 mm duct

    """

  expect run_drawings(drawings) == CommandResult { exit_code: 1, stdout: expected }
}

test "each intake gets its own panel, whose duct goes by the rack's lesser depth" with scenarios {
  drawings = """
    ROW A FRONT
    | A1 1000mm | A2 800mm |
    2 |  |  |
    1 |  | ### |
    ROW A REAR
    | A2 | A1 900mm |
    2 | b 300mm 20W v : a 300mm 20W v |  :  : kvm 200mm 30W v |
    1 |  |  |
    """

  expected = """
    ROW A

    Inventory
      Rack  Slots           Device  Rails  Seen   Depth  Heat  Airflow
      A1    U2 (left 1/3)   kvm     rear   rear  200 mm  30 W  front to rear
      A2    U2 (left 1/2)   a       rear   rear  300 mm  20 W  front to rear
      A2    U2 (right 1/2)  b       rear   rear  300 mm  20 W  front to rear

    Heat
      A1     30 W  102 BTU/h
      A2     40 W  136 BTU/h
      Total  70 W  239 BTU/h

    Disagreements between the drawings
      A1: the rack's depth is 1000 mm in the front drawing and 900 mm in the rear; using 900 mm

    Airflow problems
      A1 U2 (left 1/3): kvm draws cold air through an open slot, and needs a duct once that's closed
      A2 U2 (left 1/2): a draws cold air through an open slot, and needs a duct once that's closed
      A2 U2 (right 1/2): b draws cold air through an open slot, and needs a duct once that's closed

    Blank panels to fit, as seen from the front
      A1  U2  1U  left 1/3    with a 700 mm duct to kvm
      A1  U2  1U  right 2/3
      A1  U1  1U  full width
      A2  U2  1U  left 1/2    with a 500 mm duct to a
      A2  U2  1U  right 1/2   with a 500 mm duct to b

    SUMMARY

    3 devices in 2 racks: 70 W, 239 BTU/h
    Disagreements: 1
    Collisions: 0
    Devices that blow hot air into the cold aisle: 0
    Other airflow problems: 3
    Blank panels to fit: 5
      1 x 1U, full width
      1 x 1U, 2/3 width
      2 x 1U, 1/2 width, with a 500 mm duct
      1 x 1U, 1/3 width, with a 700 mm duct

    """

  expect run_drawings(drawings) == CommandResult { exit_code: 1, stdout: expected }
}
