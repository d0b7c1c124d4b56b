// Worked examples of where a power may be written, and how often.
import server/scenarios { CommandResult }
import ../main { one_rack, refused, run_drawings }

fn refused_for_power(line: Int, name: Str) -> CommandResult {
  advice = "give each device its own name, or write the power once"
  refused("row.txt:{line}: {name} is given a power twice: {advice}")
}

test "a ditto mark or the other drawing may repeat a power, which counts once" with scenarios {
  result = run_drawings(
    one_rack(
      "4 | db 900mm 900W ^ |\n3 | \" 900mm 900W ^ |\n2 | nas 500mm 300W ^ |\n1 | nas 500mm ^ |",
      "4 | db 900W v |\n3 | db v |\n2 | nas v |\n1 | nas 300W |",
    )
  )

  expect (result.exit_code, result.stderr) == (0, "")
  expect result.stdout == """
    ROW A

    Inventory
      Rack  Slots  Device  Rails  Seen   Depth   Heat  Airflow
      A1    U3-4   db      front  both  900 mm  900 W  front to rear
      A1    U1-2   nas     front  both  500 mm  300 W  front to rear

    Heat
      A1     1,200 W  4,095 BTU/h
      Total  1,200 W  4,095 BTU/h

    SUMMARY

    2 devices in 1 rack: 1,200 W, 4,095 BTU/h
    Disagreements: 0
    Collisions: 0
    Devices that blow hot air into the cold aisle: 0
    Other airflow problems: 0
    Blank panels to fit: 0

    """
}

test "two powers in one bay are refused, after a name or a ditto mark" with scenarios {
  expect run_drawings(one_rack("1 | db 700mm 400W 400W ^ |", "1 | db v |"))
    == refused_for_power(3, "db")
  expect run_drawings(one_rack("1 | db 700mm ^ |", "1 | db 0W v 00w |"))
    == refused_for_power(6, "db")
  expect run_drawings(one_rack("2 | db 700mm ^ |\n1 | \" 400W 400W |", "2 | |\n1 | |"))
    == refused_for_power(4, "db")
}

test "two powers after a ditto mark are refused under the device's name" with scenarios {
  drawings = """
    ROW A FRONT
      | A1 1000mm   |
    2 | db 700mm ^  |
    1 | " 400W 400W |
    ROW A REAR
      | A1 |
    2 |    |
    1 |    |
    """

  expect run_drawings(drawings) == refused_for_power(4, "db")
}

test "neighbors that each have one name and a power are refused" with scenarios {
  expect run_drawings(
    one_rack(
      "3 | r640 700mm 400W ^ |\n2 | r640 700mm 400W ^ |\n1 | r640 700mm 400W ^ |",
      "3 | r640 v |\n2 | r640 v |\n1 | r640 v |",
    )
  ) == refused_for_power(4, "r640")
  expect run_drawings(one_rack("1 | nuc 200mm 40W ^ : NUC 200mm 40W ^ |", "1 | nuc v : nuc v |"))
    == refused_for_power(3, "NUC")
  expect run_drawings(one_rack("2 | patch 50mm 0W |\n1 | patch 50mm 0W |", "2 |  |\n1 |  |"))
    == refused_for_power(4, "patch")
  expect run_drawings(
    one_rack("3 | db 700mm ^ |\n2 | \" |\n1 | \" |", "3 | db v |\n2 | \" 900W |\n1 | db 900W |")
  ) == refused_for_power(10, "db")
}

test "a second power is refused within a rack" with scenarios {
  drawings = """
    ROW A FRONT
      | A1 1000mm     | A2 1000mm     |
    2 | patch 50mm 0W | patch 50mm 0W |
    1 | ###           | patch 50mm 0W |
    ROW A REAR
      | A2 | A1 |
    2 |    |    |
    1 |    |    |
    """

  expect run_drawings(drawings) == refused_for_power(4, "patch")
}
