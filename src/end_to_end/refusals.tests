// Worked examples of refusals, and of which mistake is shown. Those about ducts, names and powers
// are in those files.
import server/scenarios
import ../main { refused, run_drawings }

test "a rear drawing with its racks in the front's order is refused" with scenarios {
  drawings = """
    ROW A FRONT
      | A1 1000mm | A2 1000mm |
    1 | ###       | ###       |
    ROW A REAR
      | A1 | A2 |
    1 |    |    |
    """

  expect run_drawings(drawings)
    == refused("row.txt:4: the rear has to show the front's racks in reverse order: A2 | A1")
}

test "of two mistakes in a rear line, the one in the rack on the right is shown" with scenarios {
  drawings = """
    ROW A FRONT
      | A1 1000mm | A2 1000mm |
    1 | ###       | ###       |
    ROW A REAR
      | A2    | A1      |
    1 | x bad | y worse |
    """

  expect run_drawings(drawings)
    == refused("row.txt:6: `worse` isn't a depth (750mm), a power (400W) or an arrow (^ v < > o)")
}

test "a missing side is shown ahead of an earlier row's missing depth" with scenarios {
  drawings = """
    ROW A FRONT
      | A1 1000mm |
    1 | patch 0W  |
    ROW A REAR
      | A1 |
    1 |    |
    ROW B FRONT
      | B1 1000mm |
    1 | ###       |
    """

  expect run_drawings(drawings) == refused("row.txt:7: row B is only drawn from the front")
}
