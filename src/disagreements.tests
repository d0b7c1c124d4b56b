import ./inventory { match_views }
import ./sketches { sketch }

// The disagreements about the first rack.
fn found(front: Str, rear: Str) -> List<Text> {
  views = sketch(front, rear)
  row = match_views(views)
  find_disagreements(views, 0, row.racks[0], row.devices_in(0))
}

test "drawings agree if one repeats or leaves out what the other says" {
  expect found("R 900mm / a 900mm 5W ^", each("R 900mm / a 900mm 5W v", "R / a")).is_empty()
}

test "each figure that differs is reported, with the one that's used" {
  expect found("R 900mm / a 700mm 6W ^", "R 800mm / a 750mm 5W ^") == [
    "R: the rack's depth is 900 mm in the front drawing and 800 mm in the rear; using 800 mm",
    "R U1: a's depth is 700 mm in the front drawing and 750 mm in the rear; using 750 mm",
    "R U1: a's power is 6 W in the front drawing and 5 W in the rear; using 6 W",
    "R U1: a's airflow is front to rear in the front drawing and rear to front in the rear; using rear to front",
  ]
}

test "a device is drawn in another slot, bay or rack" {
  expect found("R 900mm / a 9mm 0W /", "R / / a")
    == ["R U2: the rear drawing has a at R U1; using the front's place"]
  expect found("R 900mm / a 9mm 0W :", "R / a :")
    == ["R U1 (left 1/2): the rear drawing has a at R U1 (right 1/2); using the front's place"]
  expect found("R 900mm | S 900mm / a 9mm 0W |", "S | R / a |")
    == ["R U1: the rear drawing has a at S U1; using the front's place"]
}

test "part of a device may be hidden from the rear, but not missing" {
  front = "R 900mm / a 9mm 0W / a"
  expect found(front, each("R / a / b 9mm 0W", "R / a / a : ##")).is_empty()
  expect found(front, "R / a /")
    == ["R U1-2: the rear drawing leaves U1 empty behind a; using the front's size"]
}

test "a rear blank can't hide part of a device that reaches the rear" {
  expect found("R 900mm / a 900mm 0W / a", "R / a / ##") == [
    "R U1-2: a is deep enough to reach the rear, but that drawing has a blank at U1; using the front's size",
  ]
}

test "a device that fills the rack's depth has to be in both drawings" {
  expect found("R 900mm / a 899mm 0W /", "R / / b 899mm 0W").is_empty()
  expect found("R 900mm / a 900mm 0W /", "R / / b 900mm 0W") == [
    "R U2: a is deep enough to reach the rear, but isn't in that drawing",
    "R U1: b is deep enough to reach the front, but isn't in that drawing",
  ]
}
