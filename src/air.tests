import ./inventory { match_views }
import ./panels { close_front }
import ./sketches { sketch }

// The fault of the device called x, in a rack with one slot.
fn fault(front: Str, rear: Str) -> Fault? {
  row = match_views(sketch("R 900mm / {front}", "R / {rear}"))
  (rack, devices) = (row.racks[0], row.devices_in(0))
  openings = close_front(rack, devices, row.rack_face(), 4).map(panel => panel.area)
  problems = find_air_problems(rack, devices, openings)
  problems.first_where(problem => problem.device.name == "x")?.fault
}

test "a device on the front rails is judged by its arrow, in either drawing" {
  expect fault("x 500mm 9W ^", "x v") == none
  expect fault("x 500mm 9W o", "") == none
  expect fault("x 500mm 9W v", "") == :heats_cold_aisle
  expect fault("x 500mm 9W", "x ^") == :heats_cold_aisle
  expect fault("x 500mm 9W {each("<", ">")}", "") == :blows_sideways
}

test "a front device's back is closed by blanks, and by devices that just touch it" {
  closed = each("##", "a 400mm 0W", "a 400mm 9W v", "## : a 400mm 0W : b 400mm 0W")
  expect fault("x 500mm 9W ^", closed) == :blows_at_closed_rear
  expect fault("x {each(900, 901)}mm 9W ^", "##") == :blows_at_closed_rear
  expect fault("x 500mm 9W ^ :", ": ##") == :blows_at_closed_rear
}

test "an opening, any room or a collision leaves a front device's back unclosed" {
  rear = each("## :", "## : x", "a 399mm 0W", "a 401mm 0W", "## : a 401mm 0W")
  expect fault("x 500mm 9W ^", rear) == none
  expect fault("x 500mm 9W ^ :", "## :") == none
}

test "a closed back only matters to a device that blows toward it" {
  expect fault("x 500mm 9W o", "##") == none
  expect fault("x 500mm 9W v", "##") == :heats_cold_aisle
  expect fault("x 500mm 9W >", "##") == :blows_sideways
}

test "hot air from the rear rails reaches the cold aisle unless the front is closed" {
  expect fault("", "x 900mm 9W ^") == :heats_cold_aisle
  expect fault("", "x 300mm 9W ^") == :heats_cold_aisle_through_opening
  expect fault("## :", "x 300mm 9W ^") == :heats_cold_aisle_through_opening
  expect fault("## :", ": x 300mm 9W ^") == :blows_forward
  expect fault("a 100mm 0W", "x 300mm 9W ^") == :blows_forward
}

test "a short device on the rear rails draws whatever is in front of it" {
  expect fault("", "x 900mm 9W v") == none
  expect fault("", "x 300mm 9W v") == :draws_through_opening
  expect fault("##", "x 300mm 9W v") == :draws_from_inside
  expect fault("a 100mm 0W", "x 300mm 9W v") == :draws_from_inside
  expect fault("a 500mm 9W ^ :", "x 300mm 9W v") == :draws_exhaust("a")
  expect fault("a 500mm 9W ^ :", "x 300mm 9W v :") == :draws_through_opening
}

test "an intake passes if ducts reach all of it, to the millimeter" {
  expect fault(each("~ 600mm", "~ 1-600mm", "~ 601mm", "~ 600mm : ~ 500-700mm"), "x 300mm 9W v")
    == none
  expect fault("~ 600mm : a 500mm 9W ^", ": x 300mm 9W v") == none
  expect fault(each("~ 599mm", "~ 600mm : ~ 1-599mm", "~ 600mm : ##"), "x 300mm 9W v")
    == :needs_duct(600)
  expect fault("~ 600mm : ##", "x 300mm 9W v :") == :draws_from_inside
}

test "hot air and an open slot come before a duct that falls short" {
  expect fault("~ 600mm : : a 500mm 9W ^", "x 300mm 9W v") == :draws_exhaust("a")
  expect fault("~ 600mm :", "x 300mm 9W v") == :draws_through_opening
}

test "a duct of any length lets hot air into the cold aisle" {
  expect fault("~ 1mm : ##", "x 300mm 9W ^") == :heats_cold_aisle_through_duct
  expect fault("~ 1mm : ##", "x 300mm 9W ^ :") == :blows_forward
  expect fault("~ 1mm :", "x 300mm 9W ^") == :heats_cold_aisle_through_opening
  expect fault("~ 1mm", "x 900mm 9W ^") == :heats_cold_aisle
}

fn holes(front: Str, rear: Str) -> List<Text> {
  row = match_views(sketch("R 900mm / {front}", "R / {rear}"))
  find_holes(row.racks[0], row.devices_in(0)).map(duct => duct.area.describe())
}

test "a duct is a hole unless every point of it reaches an intake" {
  expect holes("~ 600mm", "x 300mm 9W v").is_empty()
  expect holes("~ 500-600mm", "x 300mm 9W v : y 400mm 9W v").is_empty()
  expect holes("~ 600mm", "x 300mm 9W v : y 299mm 9W v") == ["U1"]
  expect holes("~ 600mm", each("", "##", "x 300mm 9W v :", "x 300mm 9W o", "x 900mm 9W v"))
    == ["U1"]
  expect holes("~ 600mm : ~ 600mm", "x 300mm 9W v :") == ["U1 (left 1/2)"]
}
