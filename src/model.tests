// Works out a whole report cell by cell, from the rules in README.md and NOTES.md. It uses nothing
// of the program's, so that one slip can't be in both. It doesn't line up the columns.
import ./halls { Air, Cell, Figures, Patch, Plan, columns }

data Unit { id: Int, name: Text, on_front: Bool, place: Patch, depth: Int, watts: Int, air: Air }

data ModelDuct { place: Patch, least: Int, greatest: Int }

data ModelRack { name: Text, index: Int, depth: Int, units: List<Unit>, ducts: List<ModelDuct> }

fn around(cells: [Cell]) -> Patch? {
  Patch {
    rack: (try cells.first()).rack,
    bottom: try cells.map(cell => cell.slot).min(),
    top: try cells.map(cell => cell.slot).max(),
    left: try cells.map(cell => cell.column).min(),
    right: (try cells.map(cell => cell.column).max()) + 1,
  }
}

fn shared_part(a: Patch, b: Patch) -> Patch? { around(a.cells().filter(it => b.cells().has(it))) }

fn unit_of(plan: Plan, id: Int) -> Unit {
  on_front = plan.front.figures.has(id)
  sheet = if on_front { plan.front } else { plan.rear }
  cells = sheet.cells.keys().filter(cell => sheet.at(cell) == :device(id))
  readings = [plan.front, plan.rear].filter_map(it => it.figures.get(id).map(found => copy found))
  Unit {
    id,
    name: sheet.name_of(id),
    on_front,
    place: around(cells) else panic("a device with figures is drawn"),
    depth: readings.filter_map(it => it.depth).max() else panic("every device has a depth"),
    watts: readings.filter_map(it => it.watts).max() else panic("every device has a power"),
    air: readings.filter_map(it => it.air).sorted_by(air => -air.danger).first() else :still,
  }
}

// From the top down, and then from left to right.
fn ducts_of(plan: Plan) -> List<ModelDuct> {
  var ducts = List<ModelDuct>()
  for bay in plan.front.bays {
    if bay.content is :duct(least, greatest) {
      ducts.push(ModelDuct { place: bay.place, least, greatest })
    }
  }

  ducts.sorted_by(duct => (-duct.place.top, duct.place.left))
}

fn racks_of(plan: Plan) -> List<ModelRack> {
  units = Set.of(plan.front.figures.keys() + plan.rear.figures.keys())
    .map(id => unit_of(plan, id))
    .sorted_by(unit => (-unit.place.top, unit.place.left, not unit.on_front))
  List.filled_by(plan.racks, index => ModelRack {
    name: "R{index}",
    index,
    depth: plan.rack_depth(index),
    units: units.filter(unit => unit.place.rack == index),
    ducts: ducts_of(plan).filter(duct => duct.place.rack == index),
  })
}

const sixths = ["0", "1/6", "1/3", "1/2", "2/3", "5/6", "full"]

fn slots_text(it: Patch) -> Text {
  if it.bottom == it.top { "U{it.top}" } else { "U{it.bottom}-{it.top}" }
}

fn width_text(it: Patch) -> Text {
  width = sixths[it.right - it.left]
  match (it.left, columns - it.right) {
    (0, 0) => "full width"
    (0, _) => "left {width}"
    (_, 0) => "right {width}"
    (left, right) if left == right => "middle {width}"
    (left, _) => "{width} wide, {sixths[left]} from the left"
  }
}

fn place_text(it: Patch) -> Text {
  slots_text(it) + if it.right - it.left == columns { "" } else { " ({width_text(it)})" }
}

fn Unit.about(self, text: Str) -> Text { "R{@place.rack} {place_text(@place)}: {text}" }

fn differences(what: Str, front: Text?, rear: Text?, kept: Str) -> List<Text> {
  (some(a), some(b)) = (front, rear) else return []
  if a == b {
    []
  } else {
    ["{what} is {a} in the front drawing and {b} in the rear; using {kept}"]
  }
}

fn mm(depth: Int?) -> Text? { "{try depth} mm" }

fn Unit.disagreements(self, plan: Plan, rack: ModelRack) -> List<Text> {
  (some(front), some(rear)) = (plan.front.figures.get(@id), plan.rear.figures.get(@id)) else {
    far = if @on_front { "rear" } else { "front" }
    if @depth < rack.depth { return [] }
    return ["{@name} is deep enough to reach the {far}, but isn't in that drawing"]
  }

  var found = differences("{@name}'s depth", mm(front.depth), mm(rear.depth), "{@depth} mm")
  found += differences(
    "{@name}'s power",
    front.watts.map(it => "{it} W"),
    rear.watts.map(it => "{it} W"),
    "{@watts} W",
  )

  found += differences(
    "{@name}'s airflow",
    front.air.map(it => "{it.text}"),
    rear.air.map(it => "{it.text}"),
    @air.text,
  )

  misplaced = plan.rear.bays.first_where(
    bay => bay.content == :device(@id) and shared_part(bay.place, @place) != bay.place
  )

  empty = plan.rear.bays.first_where(
    bay => bay.content is :open and shared_part(bay.place, @place) is not none
  )

  blank = plan.rear.bays.first_where(
    bay => bay.content is :blank and shared_part(bay.place, @place) is not none
  )

  if misplaced is some(bay) {
    place = "R{bay.place.rack} {place_text(bay.place)}"
    found.push("the rear drawing has {@name} at {place}; using the front's place")
  } else if empty is some(bay) {
    place = place_text(bay.place)
    found.push("the rear drawing leaves {place} empty behind {@name}; using the front's size")
  } else if blank is some(bay) and rack.extent(self).1 >= rack.depth {
    found.push(
      "{@name} is deep enough to reach the rear, but that drawing has a blank at "
        + "{place_text(bay.place)}; using the front's size"
    )
  }

  found
}

fn Unit.double_count(self, plan: Plan) -> List<Text> {
  if @on_front { return [] }
  racks = plan.front.figures.keys()
    .filter(id => not plan.rear.figures.has(id))
    .filter(id => plan.front.name_of(id).lower_ascii() == @name.lower_ascii())
    .filter_map(id => plan.front.rack_of(id))
  leftmost = racks.min() else return []
  [
    "{@name} is only in the rear drawing here, and only in the front drawing in R{leftmost}; "
      + "counting both",
  ]
}

fn ModelRack.disagreements(self, plan: Plan) -> List<Text> {
  (front, rear) = (plan.front.rack_depths[@index], plan.rear.rack_depths[@index])
  differences("{@name}: the rack's depth", mm(front), mm(rear), "{@depth} mm")
    + @units.flat_map(unit => {
      (unit.disagreements(plan, self) + unit.double_count(plan)).map(text => unit.about(text))
    })
}

// Where a device begins and ends, in millimeters behind the front rails.
fn ModelRack.extent(self, unit: Unit) -> (Int, Int) {
  if unit.on_front { (0, unit.depth) } else { (@depth - unit.depth, @depth) }
}

fn ModelRack.collisions(self) -> List<Text> {
  var found = List<Text>()
  for at, b in @units {
    for a in @units[..at] {
      both = shared_part(a.place, b.place) else continue
      if @extent(a).0 < @extent(b).1 and @extent(b).0 < @extent(a).1 {
        found.push(
          "{@name} {place_text(both)}: {a.name} ({a.depth} mm) and {b.name} ({b.depth} mm) "
            + "need {a.depth + b.depth} mm, but the rack has {@depth} mm"
        )
      }
    }
  }

  found + @units
    .filter(unit => unit.depth > @depth)
    .map(unit => unit.about("{unit.name} needs {unit.depth} mm, but the rack has {@depth} mm"))
}

fn ModelRack.duct_collisions(self, duct: ModelDuct) -> List<Text> {
  var found = List<Text>()
  for cell in duct.place.cells() {
    for unit in @units {
      both = shared_part(duct.place, unit.place) else continue
      if both.left == cell.column and duct.least > @extent(unit).0 {
        found.push(
          "{@name} {place_text(both)}: duct ({duct.least} mm) and {unit.name} ({unit.depth} mm) "
            + "need {duct.least + unit.depth} mm, but the rack has {@depth} mm"
        )
      }
    }

    if cell.column == duct.place.left and duct.least > @depth {
      found.push(
        "{@name} {place_text(duct.place)}: duct needs {duct.least} mm, but the rack has {@depth} mm"
      )
    }
  }

  found
}

fn ModelRack.is_open(self, plan: Plan, cell: Cell) -> Bool {
  plan.front.at(cell) is :open
    and not @units.any(unit => unit.place.cells().has(cell) and @extent(unit).0 <= 0)
}

// `serves` is the device whose intake is behind it.
pub data ModelPanel { place: Patch, serves: Text?, length: Int? }

fn ModelRack.panel_for(self, cell: Cell) -> ModelPanel {
  intake = @units.first_where(unit => @has_intake(unit) and unit.place.cells().has(cell))
  ModelPanel {
    place: around([cell]) else panic("there's a cell"),
    serves: intake?.name,
    length: intake.map(unit => @extent(unit).0),
  }
}

fn ModelRack.panels(self, plan: Plan, tallest: Int) -> List<ModelPanel> {
  var panels = List<ModelPanel>()
  for slot in plan.bottom..=plan.top {
    var runs = List<ModelPanel>()
    for column in 0..columns {
      cell = Cell { rack: @index, slot, column }
      if not @is_open(plan, cell) { continue }
      panel = @panel_for(cell)
      beside = runs.find_where(it => it.place.right == column and it.serves == panel.serves)
      if beside is some(at) { runs[at].place.right += 1 } else { runs.push(panel) }
    }

    for run in runs {
      below = panels.find_where(it => {
        (it.place.top + 1, it.place.left, it.place.right) == (slot, run.place.left, run.place.right)
          and it.serves == run.serves
          and slot - it.place.bottom < tallest
      })

      if below is some(at) { panels[at].place.top = slot } else { panels.push(run) }
    }
  }

  panels.sorted_by(it => (-it.place.top, it.place.left))
}

fn ModelPanel.line(self) -> Text {
  it = @place
  plain = "R{it.rack} {slots_text(it)} {it.top - it.bottom + 1}U {width_text(it)}"
  (some(name), some(length)) = (@serves, @length) else return plain
  "{plain} with a {length} mm duct to {name}"
}

fn ModelRack.has_intake(self, unit: Unit) -> Bool {
  not unit.on_front and unit.air is :backward and unit.depth < @depth
}

// Whether a duct in this cell comes as far back as an intake that's in it too.
fn ModelRack.feeds(self, duct: ModelDuct, unit: Unit, cell: Cell) -> Bool {
  @has_intake(unit)
    and unit.place.cells().has(cell)
    and duct.place.cells().has(cell)
    and duct.greatest >= @extent(unit).0
}

// Whether this cell has a blank in the rear drawing, or a rear device that begins where `unit`
// ends.
fn ModelRack.is_closed_behind(self, plan: Plan, unit: Unit, cell: Cell) -> Bool {
  plan.rear.at(cell) is :blank
    or @units.any(
      it => not it.on_front and it.place.cells().has(cell) and @extent(it).0 == @extent(unit).1
    )
}

fn ModelRack.air_problem(self, plan: Plan, unit: Unit) -> Text? {
  is_at_front = @extent(unit).0 <= 0
  is_behind_opening = unit.place.cells().any(cell => @is_open(plan, cell))
  is_behind_duct = unit.place.cells().any(cell => plan.front.at(cell) is :duct(_, _))
  is_ducted = unit.place.cells().all(cell => @ducts.any(duct => @feeds(duct, unit, cell)))
  is_blocked = unit.on_front and unit.place.cells().all(cell => @is_closed_behind(plan, unit, cell))
  heater = @units.first_where(it => {
    it.on_front
      and it.watts > 0
      and it.air is :backward | :still
      and shared_part(it.place, unit.place) is not none
  })

  problem: Text = match unit.air {
    :still => return none
    :leftward | :rightward => "draws and expels air at the sides of the rack, and not in the aisles"
    :forward if is_at_front => "draws from the hot aisle and blows hot air into the cold aisle"
    :forward if is_behind_opening => "blows hot air into the cold aisle through an open slot"
    :forward if is_behind_duct => "blows hot air into the cold aisle through a duct"
    :forward => "blows hot air toward the cold aisle, from behind a closed part of the front"
    :backward if is_blocked => "expels air inside the rack, since the rear is closed"
    :backward if is_at_front or is_ducted => return none
    :backward if heater is some(it) => "draws in the hot air behind {it.name}"
    :backward if is_behind_opening =>
      "draws cold air through an open slot, and needs a duct once that's closed"
    :backward if is_behind_duct =>
      "draws air from inside the rack, and needs a {@extent(unit).0} mm duct across its whole face"
    :backward => "draws air from inside the rack, since the front is closed"
  }

  unit.about("{unit.name} {problem}")
}

fn ModelRack.holes(self) -> List<Text> {
  @ducts
    .filter(
      duct => duct.place.cells().any(cell => not @units.any(unit => @feeds(duct, unit, cell)))
    )
    .map(duct => "{@name} {place_text(duct.place)}: duct isn't sealed to an intake")
}

fn Unit.inventory_line(self, plan: Plan) -> Text {
  rails = if @on_front { "front" } else { "rear" }
  seen = if @on_front and plan.rear.figures.has(@id) { "both" } else { rails }
  "R{@place.rack} {place_text(@place)} {@name} {rails} {seen} {@depth} mm "
    + "{@watts.with_commas()} W {@air.text}"
}

fn heat_text(units: [Unit], between: Str) -> Text {
  watts = units.sum(unit => unit.watts)
  btu = (watts * 3_412_142 + 500_000) / 1_000_000
  "{watts.with_commas()} W{between}{btu.with_commas()} BTU/h"
}

// All that's found in one row, or in several.
data Findings {
  racks: List<ModelRack> = [],
  disagreements: List<Text> = [],
  collisions: List<Text> = [],
  air: List<Text> = [],
  panels: List<ModelPanel> = [],
}

fn findings_of(plans: [Plan], tallest: Int) -> Findings {
  var found = Findings {}
  for plan in plans {
    for rack in racks_of(plan) {
      found.racks.push(rack)
      found.disagreements += rack.disagreements(plan)
      found.collisions += rack.collisions()
        + rack.ducts.flat_map(duct => rack.duct_collisions(duct))
      found.air += rack.units.filter_map(unit => rack.air_problem(plan, unit)) + rack.holes()
      found.panels += rack.panels(plan, tallest)
    }
  }

  found
}

fn section(title: Str, lines: [Text]) -> List<Text> {
  var all: List<Text> = ["", title]
  if lines.is_empty() { [] } else { all + lines }
}

fn row_lines(plan: Plan, tallest: Int) -> List<Text> {
  found = findings_of([plan], tallest)
  units = found.racks.flat_map(rack => rack.units)
  var inventory: List<Text> = [
    if units.is_empty() { "No devices" } else { "Rack Slots Device Rails Seen Depth Heat Airflow" },
  ]
  inventory += units.map(unit => unit.inventory_line(plan))
  var heat = found.racks.map(rack => "{rack.name} {heat_text(rack.units, " ")}")
  heat.push("Total {heat_text(units, " ")}")
  panels = found.panels.map(panel => panel.line())

  var lines: List<Text> = ["ROW {plan.name}"]
  lines += section("Inventory", inventory) + section("Heat", heat)
  lines += section("Disagreements between the drawings", found.disagreements)
  lines += section("Collisions", found.collisions) + section("Airflow problems", found.air)
  lines += section("Blank panels to fit, as seen from the front", panels)
  lines + [""]
}

pub data Expected { lines: List<Text>, exit_code: Int, panels: List<ModelPanel> }

pub fn expected_report(plans: [Plan], tallest: Int) -> Expected {
  found = findings_of(plans, tallest)
  units = found.racks.flat_map(rack => rack.units)
  hot = found.air.count(line => line.contains("into the cold aisle"))
  var lines = plans.flat_map(plan => row_lines(plan, tallest)) + [
    "SUMMARY",
    "",
    "{units.size.with_noun("device", "devices")} in "
      + "{found.racks.size.with_noun("rack", "racks")}: {heat_text(units, ", ")}",
    "Disagreements: {found.disagreements.size}",
    "Collisions: {found.collisions.size}",
    "Devices that blow hot air into the cold aisle: {hot}",
    "Other airflow problems: {found.air.size - hot}",
    "Blank panels to fit: {found.panels.size}",
  ]

  for width in reverse 1..=columns {
    for height in reverse 1..=tallest {
      alike = found.panels.filter(it => {
        (it.place.right - it.place.left, it.place.top - it.place.bottom + 1) == (width, height)
      })

      size = "{height}U, {sixths[width]} width"
      plain = alike.count(it => it.length is none)
      if plain > 0 { lines.push("{plain} x {size}") }
      for length in Set.of(alike.filter_map(it => it.length).sorted()) {
        lines.push("{alike.count(it => it.length == length)} x {size}, with a {length} mm duct")
      }
    }
  }

  work = found.disagreements.size + found.collisions.size + found.air.size + found.panels.size
  Expected { lines, exit_code: Int(work > 0), panels: found.panels }
}

// The racks and names of the devices whose intakes have nothing in front of them.
pub fn open_intakes(plan: Plan) -> List<(Int, Text)> {
  var intakes = List<(Int, Text)>()
  for id, figures in plan.rear.figures {
    if plan.front.figures.has(id) or figures.air != :backward { continue }
    face = plan.rear.cells.keys().filter(cell => plan.rear.at(cell) == :device(id))
    is_short = figures.depth is some(depth) and depth < plan.rack_depth(face[0].rack)
    if is_short and face.all(cell => plan.front.at(cell) is :open) {
      intakes.push((face[0].rack, plan.rear.name_of(id)))
    }
  }

  intakes
}
