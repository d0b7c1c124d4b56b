// Builds a row of real machines, draws it from both aisles, and compares the audit of those
// drawings with what a cell-by-cell look at the machines finds. That look uses nothing of the
// program's.
//
// halls.tests can't stand in for this. It makes up the drawings, which needn't show any real row,
// and its model reads them by the same written rules as the program. Here the machines come first.
// So this catches a rule that gives the wrong answer about a real rack, and a false disagreement
// between two true drawings.
import ./drawing { read_drawings }
import ./geometry { full_width }
import ./halls { Cell }
import ./sketches { sketch }
import ./views { pair_up }

// The row has two racks, each four slots high, six columns wide and four steps of 250 mm deep.
type RackIndex = Int where 0 <= it < 2
type Slot = Int where 1 <= it <= 4
type Column = Int where 0 <= it < 6
type Steps = Int where 1 <= it <= 4
type Fan = backward | forward | off

data Machine {
  rack: RackIndex,
  slots: (Slot, Slot),
  columns: (Column, Column),
  steps: Steps,
  on_front: Bool,
  is_drawn_from_behind: Bool,
  watts: u8,
  fan: Fan,
}

fn all_cells() -> List<Cell> {
  List.filled_by(48, n => Cell { rack: n / 24, slot: n / 6 % 4 + 1, column: n % 6 })
}

fn is_between(n: Int, a: Int, b: Int) -> Bool { a <= n <= b or b <= n <= a }

fn Machine.is_at(self, cell: Cell) -> Bool {
  @rack == cell.rack
    and is_between(cell.slot, @slots.0, @slots.1)
    and is_between(cell.column, @columns.0, @columns.1)
}

fn Machine.fills(self, cell: Cell, step: Int) -> Bool {
  @is_at(cell) and if @on_front { step < @steps } else { step >= 4 - @steps }
}

// A drawing can't show two devices in one place on the same rails.
fn mountable(wanted: [Machine]) -> List<Machine> {
  var machines = List<Machine>()
  for machine in wanted {
    is_taken = machines.any(other => {
      other.on_front == machine.on_front
        and all_cells().any(cell => machine.is_at(cell) and other.is_at(cell))
    })

    if not is_taken { machines.push(machine) }
  }

  machines
}

// The index of the machine that's drawn in this cell, from one aisle.
fn seen_at(machines: [Machine], cell: Cell, from_front: Bool) -> Int? {
  near = machines.find_where(machine => machine.is_at(cell) and machine.on_front == from_front)
  far = machines.find_where(
    machine => machine.is_at(cell) and machine.is_drawn_from_behind and not from_front
  )
  near else far
}

fn Machine.arrow(self, from_front: Bool) -> Str {
  if @fan is :off { "o" } else if (@fan is :backward) == from_front { "^" } else { "v" }
}

// What's in each bay of one slot, given what's in each column. It makes as few bays as it can, so
// that a machine's lines are divided differently.
fn divide(seen: [Int?]) -> List<Int?> {
  width = [6, 3, 2].first_where(n => seen.chunks(n).all(bay => bay.all(it => it == bay[0]))) else 1
  seen.chunks(width).map(bay => bay[0])
}

// A drawing may give a name a power only once, so `powered` has the machines that already have one.
fn slot_text(machines: [Machine], seen: [Int?], from_front: Bool, edit powered: Set<Int>) -> Text {
  labels = divide(seen).map(bay => {
    index = bay else return ""
    machine = machines[index]
    power = if powered.add(index) { " {machine.watts}W" } else { "" }
    "d{index} {machine.steps * 250}mm {machine.arrow(from_front)}{power}"
  })

  labels.join(" : ")
}

fn draw(machines: [Machine], from_front: Bool) -> Text {
  var text = if from_front {
    "ROW A FRONT\n| R0 1000mm | R1 |\n"
  } else {
    "ROW A REAR\n| R1 1000mm | R0 |\n"
  }

  var powered = Set<Int>()
  for slot in reverse 1..5 {
    var seen =
      all_cells().filter(cell => cell.slot == slot).map(cell => seen_at(machines, cell, from_front))
    if not from_front { seen.reverse() }
    left = slot_text(machines, seen[..6], from_front, edit powered)
    right = slot_text(machines, seen[6..], from_front, edit powered)
    text.add("{slot} | {left} | {right} |\n")
  }

  text
}

fn check(machines: [Machine], tallest: Slot) {
  found =
    audit(pair_up(read_drawings("f", draw(machines, true) + draw(machines, false)))[0], tallest)
  cells = all_cells()
  expect found.watts == machines.sum(machine => Int(machine.watts))
  for index, rack in found.racks {
    expect rack.watts
      == machines.filter(machine => machine.rack == index).sum(machine => Int(machine.watts))
  }

  open = cells.filter(cell => not machines.any(machine => machine.fills(cell, 0)))
  for cell in cells {
    for x in [cell.column * (full_width / 6), (cell.column + 1) * (full_width / 6) - 1] {
      layers = found.racks[cell.rack].panels.map(it => it.area).count(panel => {
        panel.bottom <= cell.slot <= panel.top and panel.span.left <= x < panel.span.right
      })

      expect layers == Int(open.has(cell))
    }
  }

  for i, machine in machines {
    rack = found.racks[machine.rack]
    collisions = rack.collisions.map(it => it.describe(rack.rack, rack.devices))
    for j in 0..i {
      collides = cells.any(
        cell => [0, 1, 2, 3].any(
          step => machine.fills(cell, step) and machines[j].fills(cell, step)
        )
      )
      expect collisions.count(line => line.contains(" d{i} ") and line.contains(" d{j} "))
        == Int(collides)
    }

    is_exposed =
      cells.any(cell => machine.fills(cell, 0) or (machine.is_at(cell) and open.has(cell)))
    fault = rack.air_problems.first_where(problem => problem.device.name == "d{i}")?.fault
    expect (fault?.reaches_cold_aisle() else false) == (machine.fan is :forward and is_exposed)
    if machine.fan is :forward { expect fault is not none }
  }

  // The drawings are true, so all that they can disagree on is a deep device that one leaves out.
  expect found.racks.all(
    rack => rack.disagreements.all(line => line.contains("isn't in that drawing"))
  )
}

type Machines = List<Machine> where it.size <= 12

test "the audit of two true drawings matches the machines that they show" (
  wanted: Machines,
  tallest: Slot,
) {
  check(mountable(wanted), tallest)
}

// One cell for each of four racks, with a shelf in those whose bit is set.
fn shelves(bits: Int) -> List<Str> {
  [1, 2, 4, 8].map(bit => if (bits & bit) == 0 { "" } else { "shelf 300mm 40W o" })
}

test "with no disagreement, there are only as many devices of a name as one drawing shows" {
  (front, rear) = (shelves(each(0..16)), shelves(each(0..16)))
  views = sketch(
    "P 900mm | Q 900mm | R 900mm | S 900mm / {front.join(" | ")}",
    "S | R | Q | P / {rear.join(" | ")}",
  )

  found = audit(views, 4)
  if found.racks.all(rack => rack.disagreements.is_empty()) {
    expect found.watts == 40 * max(front.count(it => it != ""), rear.count(it => it != ""))
  }
}
