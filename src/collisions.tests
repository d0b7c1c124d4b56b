import ./inventory { match_views }
import ./sketches { sketch }

fn collisions(front: Str, rear: Str) -> List<Text> {
  row = match_views(sketch("R 1000mm / {front}", "R / {rear}"))
  (rack, devices) = (row.racks[0], row.devices_in(0))
  find_collisions(rack, devices).map(collision => collision.describe(rack, devices))
}

test "two devices share a slot if their depths allow it, to the millimeter" {
  expect collisions("a 700mm 0W", "b 300mm 0W").is_empty()
  expect collisions("a 700mm 0W", "b 301mm 0W")
    == ["R U1: a (700 mm) and b (301 mm) need 1001 mm, but the rack has 1000 mm"]
}

test "two devices share a slot if their widths allow it" {
  // Each is drawn on the left of its own drawing, so they're on opposite sides of the rack.
  expect collisions("a 700mm 0W :", "b 700mm 0W :").is_empty()
  expect collisions("a 700mm 0W :", ": b 700mm 0W")
    == ["R U1 (left 1/2): a (700 mm) and b (700 mm) need 1400 mm, but the rack has 1000 mm"]
}

test "a device that's seen from both sides doesn't collide with itself" {
  expect collisions("a 1000mm 0W", "a 1000mm").is_empty()
}

test "a tall device collides only where the other is" {
  expect collisions("a 800mm 0W / a / b 900mm 0W", "a / c 300mm 0W / c") == [
    "R U2: a (800 mm) and c (300 mm) need 1100 mm, but the rack has 1000 mm",
    "R U1: c (300 mm) and b (900 mm) need 1200 mm, but the rack has 1000 mm",
  ]
}

test "a device may be too deep by itself" {
  expect collisions("a 1001mm 0W", "a") == ["R U1: a needs 1001 mm, but the rack has 1000 mm"]
}

test "a duct collides by its least length, to the millimeter" {
  expect collisions("~ 550-2000mm", "b 450mm 0W").is_empty()
  expect collisions("~ 1000mm :", "b 450mm 0W :").is_empty()
  expect collisions("~ 551-700mm", "b 450mm 0W :")
    == ["R U1 (right 1/2): duct (551 mm) and b (450 mm) need 1001 mm, but the rack has 1000 mm"]
}

test "a duct that's too long for the rack also collides with what's behind it" {
  expect collisions("~ 1001mm", "b 1mm 0W") == [
    "R U1: duct (1001 mm) and b (1 mm) need 1002 mm, but the rack has 1000 mm",
    "R U1: duct needs 1001 mm, but the rack has 1000 mm",
  ]
}

test "ducts come last, from the top down and then from left to right" {
  lines =
    collisions("~ 1001mm : / ~ 900mm / a 1001mm 0W", "tall 200mm 0W : / tall : low 200mm 0W / a")

  expect lines.map(line => line.cut(':').0)
    == ["R U1", "R U3 (left 1/2)", "R U2 (left 1/2)", "R U2 (right 1/2)"]
}
