// Worked examples of devices that don't fit. Those with ducts are in ducts.tests.
import server/scenarios
import ../main { run_drawings, tidy_row_with }

test "a collision is reported, and the exit code is 1" with scenarios {
  result = run_drawings(tidy_row_with("pdu 80mm", "pdu 711mm"))
  expect result.exit_code == 1
  expect result.stdout.contains("\nCollisions\n  A2 U1 (right 1/2): patch (90 mm) and pdu (711 mm)")
  expect result.stdout.contains("\nCollisions: 1\n")
}
