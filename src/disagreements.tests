import random
import ./drawing { read_drawings }
import ./halls { Cell, Plan, random_plan }
import ./inventory { match_views }
import ./sketches { sketch }
import ./views { pair_up }

// The disagreements about the first rack.
fn found(front: Str, rear: Str) -> List<Text> {
  views = sketch(front, rear)
  row = match_views(views)
  find_disagreements(views, 0, row.racks[0], row.devices_in(0))
}

test "drawings agree if one repeats or leaves out what the other says" {
  expect found("R 900mm / a 900mm 5W ^", each("R 900mm / a 900mm 5W v", "R / a")).is_empty()
}

test "each figure that differs is reported, with the one that's used" {
  expect found("R 900mm / a 700mm 6W ^", "R 800mm / a 750mm 5W ^") == [
    "R: the rack's depth is 900 mm in the front drawing and 800 mm in the rear; using 800 mm",
    "R U1: a's depth is 700 mm in the front drawing and 750 mm in the rear; using 750 mm",
    "R U1: a's power is 6 W in the front drawing and 5 W in the rear; using 6 W",
    "R U1: a's airflow is front to rear in the front drawing and rear to front in the rear; using rear to front",
  ]
}

test "a device is drawn in another slot, bay or rack" {
  expect found("R 900mm / a 9mm 0W /", "R / / a")
    == ["R U2: the rear drawing has a at R U1; using the front's place"]
  expect found("R 900mm / a 9mm 0W :", "R / a :")
    == ["R U1 (left 1/2): the rear drawing has a at R U1 (right 1/2); using the front's place"]
  expect found("R 900mm | S 900mm / a 9mm 0W |", "S | R / a |")
    == ["R U1: the rear drawing has a at S U1; using the front's place"]
}

test "part of a device may be hidden from the rear, but not missing" {
  front = "R 900mm / a 9mm 0W / a"
  expect found(front, each("R / a / b 9mm 0W", "R / a / a : ##")).is_empty()
  expect found(front, "R / a /")
    == ["R U1-2: the rear drawing leaves U1 empty behind a; using the front's size"]
}

test "a rear blank can't hide part of a device that reaches the rear" {
  expect found("R 900mm / a 900mm 0W / a", "R / a / ##") == [
    "R U1-2: a is deep enough to reach the rear, but that drawing has a blank at U1; using the front's size",
  ]
}

test "a device that fills the rack's depth has to be in both drawings" {
  expect found("R 900mm / a 899mm 0W /", "R / / b 899mm 0W").is_empty()
  expect found("R 900mm / a 900mm 0W /", "R / / b 900mm 0W") == [
    "R U2: a is deep enough to reach the rear, but isn't in that drawing",
    "R U1: b is deep enough to reach the front, but isn't in that drawing",
  ]
}

test "a possible double count names the leftmost rack, and not the first that's drawn" {
  front = "R 900mm | S 900mm | T 900mm / | | a 9mm 0W / | a 9mm 0W |"
  expect found(front, "t | s | r / | | A 9mm 0W / | |") == [
    "R U2: A is only in the rear drawing here, and only in the front drawing in S; counting both",
  ]
}

// Whether the rear drawing could be right about a cell, if the device `id` is where the front
// drawing has it. Another device in its way is a matter for the collisions.
fn could_be_seen(plan: Plan, cell: Cell, id: Int, reaches_rear: Bool) -> Bool {
  is_here = plan.front.at(cell) == :device(id)
  match plan.rear.at(cell) {
    :open => not is_here
    :blank => not (is_here and reaches_rear)
    :duct(_, _) => panic("no rear drawing has a duct")
    :device(seen) => seen != id or is_here
  }
}

test "a device's places disagree just when some cell can't be as both sides draw it" (seed: u64) {
  var rng = random.new(seed)
  plan = random_plan(edit rng, "A")
  views = pair_up(read_drawings("f", (plan.front.lines + plan.rear.lines).join("\n")))[0]
  row = match_views(views)
  cells = plan.front.cells.keys() + plan.rear.cells.keys()
  for id in plan.front.figures.keys().filter(it => plan.rear.figures.has(it)) {
    device = row.devices.first_where(
      it => it.name == plan.front.name_of(id) and it.key.rack == plan.front.rack_of(id)
    ) else panic("it's in the inventory")

    rack = row.racks[device.key.rack]
    lines = find_disagreements(views, device.key.rack, rack, [device])
    expect lines.any(line => line.contains("; using the front's "))
      == cells.any(cell => not could_be_seen(plan, cell, id, device.depth >= rack.depth))
  }
}
