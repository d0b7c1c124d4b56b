import ./geometry { bay_span, whole_span }
import ./inventory { match_views }
import ./sketches { sketch }

fn listed(top: Number, closed: [Area], tallest: Height = 4) -> Text {
  lay_out_panels(Area { bottom: 1, top, span: whole_span }, closed, tallest)
    .map(panel => panel.describe())
    .join("; ")
}

fn bay(slot: Number, index: Int, count: Int) -> Area {
  Area { bottom: slot, top: slot, span: bay_span(index, count) }
}

test "a tall opening takes the tallest panels that are allowed" {
  expect listed(9, []) == "U1-4; U5-8; U9"
  expect listed(3, [], tallest: 1) == "U1; U2; U3"
  expect listed(42, [], tallest: 100) == "U1-42"
}

test "a full rack needs no panels" {
  expect listed(4, [Area { bottom: 1, top: 4, span: whole_span }]) == ""
}

test "panels go around small devices" {
  expect listed(3, [bay(2, 1, 3)]) == "U1; U2 (left 1/3); U2 (right 1/3); U3"
  expect listed(2, [bay(2, 0, 2), bay(1, 0, 2)]) == "U1-2 (right 1/2)"
}

test "neighboring empty bays take one panel" { expect listed(1, [bay(1, 3, 4)]) == "U1 (left 3/4)" }

test "closed areas may overlap" {
  expect listed(1, [bay(1, 0, 2), bay(1, 1, 3), bay(1, 0, 2)]) == "U1 (right 1/3)"
}

fn needed(front: Str, rear: Str) -> List<Text> {
  row = match_views(sketch("R 900mm / {front}", "R / {rear}"))
  close_front(row.racks[0], row.devices_in(0), row.rack_face(), 4).map(panel => {
    panel.area.describe() + (panel.feed.map(it => " {it.length} mm to {it.device.name}") else "")
  })
}

test "a fitted blank closes the front only if it's in the front" {
  expect needed("## / ## :", "/") == ["U1 (right 1/2)"]
  expect needed("", "##") == ["U1"]
}

test "a fitted duct gets no panel, whatever is behind it" {
  expect needed("~ 1mm / : ~ 5-9mm", "/") == ["U1 (left 1/2)"]
}

test "a device on the rear rails closes the front only if it comes through" {
  expect needed("", "a 899mm 0W :") == ["U1"]
  expect needed("", "a 900mm 0W :") == ["U1 (left 1/2)"]
}

test "what's open in front of an intake gets a ducted panel, which serves one device" {
  expect needed("/", "a 899mm 9W v / b 899mm 9W v") == ["U2 1 mm to a", "U1 1 mm to b"]
  expect needed("/ / ## : :", "/ a 300mm 9W v / a")
    == ["U1 (right 2/3) 600 mm to a", "U2 600 mm to a", "U3"]
  expect needed("", ": a 300mm 9W v :")
    == ["U1 (middle 1/3) 600 mm to a", "U1 (left 1/3)", "U1 (right 1/3)"]
}

test "a short device on the rear rails gets a plain panel if it has no intake" {
  expect needed("/", "a 300mm 9W {each("^", "<", ">", "o")} /") == ["U1-2"]
}
