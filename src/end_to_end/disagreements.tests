// Worked examples of drawings that disagree. Those about a name's rack are in names.tests.
import server/scenarios
import ../main { run_drawings, tidy_row_with }

test "a device whose drawings disagree is reported, and still counted once" with scenarios {
  result = run_drawings(tidy_row_with("web 400W", "web 450W"))
  expect result.exit_code == 1
  expect result.stdout.contains("\nDisagreements between the drawings\n  A1 U1-2: web's power is")
  expect result.stdout.contains("\n3 devices in 2 racks: 455 W, 1,553 BTU/h\nDisagreements: 1\n")
}
