// Builds a row of real boxes, draws it from both aisles, and compares the audit of those drawings
// with what a cell-by-cell look at the boxes finds. The model uses nothing of the program's.
import ./drawing { read_drawings }
import ./geometry { full_width }
import ./sketches { sketch }
import ./views { pair_up }

// The row has two racks, each four slots high, six columns wide and four steps of 250 mm deep.
type RackIndex = Int where 0 <= it < 2
type Slot = Int where 1 <= it <= 4
type Column = Int where 0 <= it < 6
type Steps = Int where 1 <= it <= 4
type Fan = backward | forward | off

data Unit {
  rack: RackIndex,
  slots: (Slot, Slot),
  columns: (Column, Column),
  steps: Steps,
  on_front: Bool,
  is_drawn_from_behind: Bool,
  watts: u8,
  fan: Fan,
}

data Cell { rack: Int, slot: Int, column: Int }

fn all_cells() -> List<Cell> {
  List.filled_by(48, n => Cell { rack: n / 24, slot: n / 6 % 4 + 1, column: n % 6 })
}

fn is_between(n: Int, a: Int, b: Int) -> Bool { a <= n <= b or b <= n <= a }

fn Unit.is_at(self, cell: Cell) -> Bool {
  @rack == cell.rack
    and is_between(cell.slot, @slots.0, @slots.1)
    and is_between(cell.column, @columns.0, @columns.1)
}

fn Unit.fills(self, cell: Cell, step: Int) -> Bool {
  @is_at(cell) and if @on_front { step < @steps } else { step >= 4 - @steps }
}

// A drawing can't show two devices in one place on the same rails.
fn mountable(wanted: [Unit]) -> List<Unit> {
  var units = List<Unit>()
  for unit in wanted {
    is_taken = units.any(other => {
      other.on_front == unit.on_front
        and all_cells().any(cell => unit.is_at(cell) and other.is_at(cell))
    })

    if not is_taken { units.push(unit) }
  }

  units
}

fn label_at(units: [Unit], cell: Cell, from_front: Bool) -> Text {
  near = units.find_where(unit => unit.is_at(cell) and unit.on_front == from_front)
  far = units.find_where(unit => unit.is_at(cell) and unit.is_drawn_from_behind and not from_front)
  index = near else far else return ""
  unit = units[index]
  arrow = if unit.fan is :off {
    "o"
  } else if (unit.fan is :backward) == from_front {
    "^"
  } else {
    "v"
  }

  "d{index} {unit.steps * 250}mm {arrow} {unit.watts}W"
}

// Divides the slot into as few bays as it can, so that a device's lines are divided differently.
// `written` has the labels that this drawing has used, whose powers can't be written again.
fn slot_text(labels: [Text], edit written: Set<Text>) -> Text {
  width =
    [6, 3, 2].first_where(n => labels.chunks(n).all(bay => bay.all(it => it == bay[0]))) else 1
  var bays = List<Str>()
  for bay in labels.chunks(width) {
    bays.push(if written.add(bay[0]) { bay[0] } else { bay[0].cut_last(' ').0 })
  }

  bays.join(" : ")
}

fn draw(units: [Unit], from_front: Bool) -> Text {
  var text = if from_front {
    "ROW A FRONT\n| R0 1000mm | R1 |\n"
  } else {
    "ROW A REAR\n| R1 1000mm | R0 |\n"
  }

  var written = Set<Text>()
  for slot in reverse 1..5 {
    var labels =
      all_cells().filter(cell => cell.slot == slot).map(cell => label_at(units, cell, from_front))
    if not from_front { labels.reverse() }
    left = slot_text(labels[..6], edit written)
    right = slot_text(labels[6..], edit written)
    text.add("{slot} | {left} | {right} |\n")
  }

  text
}

fn check(units: [Unit], tallest: Slot) {
  found = audit(pair_up(read_drawings("f", draw(units, true) + draw(units, false)))[0], tallest)
  cells = all_cells()
  expect found.watts == units.sum(unit => Int(unit.watts))
  for index, rack in found.racks {
    expect rack.watts == units.filter(unit => unit.rack == index).sum(unit => Int(unit.watts))
  }

  open = cells.filter(cell => not units.any(unit => unit.fills(cell, 0)))
  for cell in cells {
    for x in [cell.column * (full_width / 6), (cell.column + 1) * (full_width / 6) - 1] {
      layers = found.racks[cell.rack].panels.map(it => it.area).count(panel => {
        panel.bottom <= cell.slot <= panel.top and panel.span.left <= x < panel.span.right
      })

      expect layers == Int(open.has(cell))
    }
  }

  for i, unit in units {
    rack = found.racks[unit.rack]
    collisions = rack.collisions.map(it => it.describe(rack.rack, rack.devices))
    for j in 0..i {
      collides = cells.any(
        cell => [0, 1, 2, 3].any(step => unit.fills(cell, step) and units[j].fills(cell, step))
      )
      expect collisions.count(line => line.contains(" d{i} ") and line.contains(" d{j} "))
        == Int(collides)
    }

    is_exposed = cells.any(cell => unit.fills(cell, 0) or (unit.is_at(cell) and open.has(cell)))
    fault = rack.air_problems.first_where(problem => problem.device.name == "d{i}")?.fault
    expect (fault?.reaches_cold_aisle() else false) == (unit.fan is :forward and is_exposed)
    if unit.fan is :forward { expect fault is not none }
  }

  // The drawings are true, so all that they can disagree on is a deep device that one leaves out.
  expect found.racks.all(
    rack => rack.disagreements.all(line => line.contains("isn't in that drawing"))
  )
}

type Units = List<Unit> where it.size <= 12

test "the audit of two true drawings matches the boxes that they show" (
  wanted: Units,
  tallest: Slot,
) {
  check(mountable(wanted), tallest)
}

// One cell for each of four racks, with a shelf in those whose bit is set.
fn shelves(bits: Int) -> List<Str> {
  [1, 2, 4, 8].map(bit => if (bits & bit) == 0 { "" } else { "shelf 300mm 40W o" })
}

test "with no disagreement, there are only as many devices of a name as one drawing shows" {
  (front, rear) = (shelves(each(0..16)), shelves(each(0..16)))
  views = sketch(
    "P 900mm | Q 900mm | R 900mm | S 900mm / {front.join(" | ")}",
    "S | R | Q | P / {rear.join(" | ")}",
  )

  found = audit(views, 4)
  if found.racks.all(rack => rack.disagreements.is_empty()) {
    expect found.watts == 40 * max(front.count(it => it != ""), rear.count(it => it != ""))
  }
}
