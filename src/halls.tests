// Makes up rows of racks for tests, and draws them in all the ways that README.md allows. The two
// drawings of a row may disagree, but can always be understood. Nothing here uses the program.
import random { Rng }
import unicode

// A slot is divided into at most six columns, which are counted from the left of the front.
pub const columns = 6

pub table Air | text: Str       | danger: Int {
  backward    | "front to rear" | 1
  forward     | "rear to front" | 3
  rightward   | "left to right" | 2
  leftward    | "right to left" | 2
  still       | "no fan"        | 0
}

// What one drawing says about a device.
pub data Figures { depth: Int? = none, watts: Int? = none, air: Air? = none }

// A rectangle in one rack, which includes its top slot but not its right column.
pub data Patch { rack: Int, bottom: Int, top: Int, left: Int, right: Int }

pub data Cell { rack: Int, slot: Int, column: Int }

pub fn Patch.cells(self) -> List<Cell> {
  var cells = List<Cell>()
  for slot in @bottom..=@top {
    for column in @left..@right { cells.push(Cell { rack: @rack, slot, column }) }
  }

  cells
}

pub type Content = open | blank | duct(least: Int, greatest: Int) | device(Int)

pub data Bay { place: Patch, content: Content }

// One drawing.
pub data Sheet {
  is_front: Bool,
  rack_depths: List<Int?> = [],
  cells: Map<Cell, Content> = Map(),
  figures: Map<Int, Figures> = Map(),    // for each device that shows
  shared_names: Map<Int, Text> = Map(),  // for those whose name is in other racks too
  bays: List<Bay> = [],                  // by line, then by rack, and then as they're written
  labels: List<Text> = [],               // what's written in each of those bays
  lines: List<Text> = [],
}

pub fn Sheet.at(self, cell: Cell) -> Content { @cells.get(cell) else :open }

// Unless it shares a name, the device with the id 3 is `d3` in the front, and `D3` in the rear.
pub fn Sheet.name_of(self, id: Int) -> Text {
  @shared_names.get(id) else if @is_front { "d{id}" } else { "D{id}" }
}

pub fn Sheet.rack_of(self, id: Int) -> Int? {
  @cells.keys().first_where(cell => @at(cell) == :device(id))?.rack
}

// Its racks are called `R0`, `R1` and so on.
pub data Plan { name: Text, racks: Int, bottom: Int, top: Int, front: Sheet, rear: Sheet }

pub fn Plan.rack_depth(self, rack: Int) -> Int {
  [@front, @rear].filter_map(it => it.rack_depths[rack]).min() else panic("every rack has a depth")
}

pub fn pick<T: Copy>(edit rng: Rng, choices: [T]) -> T { choices[rng.below(choices.size)] }

// Any character of this Unicode property or category. Each range is as likely as the others.
pub fn random_char(edit rng: Rng, property: Str) -> Char {
  ranges = unicode.property_ranges(property) else panic("Unicode has this property")
  at = 2 * rng.below(ranges.size / 2)
  Char.of(u32(rng.between(ranges[at], ranges[at + 1]))) else panic("it isn't a surrogate")
}

fn random_patch(edit rng: Rng, plan: Plan) -> Patch {
  bottom = rng.between(plan.bottom, plan.top)
  top = min(bottom + pick(edit rng, [0, 0, 1, 2]), plan.top)
  left = if rng.chance(0.5) { 0 } else { rng.below(columns) }
  right = if rng.chance(0.5) { columns } else { rng.between(left + 1, columns) }
  Patch { rack: rng.below(plan.racks), bottom, top, left, right }
}

fn Sheet.paint(edit self, patch: Patch, content: Content) {
  for cell in patch.cells() { @cells[cell] = content }
}

// Whether the patch is clear of the devices whose ids start at `first_id`.
fn Sheet.has_room(self, patch: Patch, first_id: Int) -> Bool {
  not patch.cells().any(cell => @at(cell) is :device(id) and id >= first_id)
}

// A figure as two drawings give it: in one, in the other, or in both, where they may differ.
fn two_readings<T: Copy>(edit rng: Rng, choices: [T]) -> (T?, T?) {
  (value, other) = (pick(edit rng, choices), pick(edit rng, choices))
  match rng.below(4) {
    0 => (value, none)
    1 => (none, value)
    2 => (value, value)
    else => (value, other)
  }
}

// These often add up to a rack's depth exactly, or to a millimeter more.
const device_depths = [100, 200, 400, 401, 600, 799, 800, 1000, 1001]

fn Plan.give_figures(edit self, edit rng: Rng, id: Int) {
  depth = two_readings(edit rng, device_depths)
  watts = two_readings(edit rng, [0, 5, 40, 1200])
  needs_arrow = (watts.0 else 0) + (watts.1 else 0) > 0 or rng.chance(0.5)
  air: (Air?, Air?) = if needs_arrow { two_readings(edit rng, Air.all) } else { (none, none) }
  in_front = @front.cells.values().has(:device(id))
  in_rear = @rear.cells.values().has(:device(id))
  if in_front and in_rear {
    @front.figures[id] = Figures { depth: depth.0, watts: watts.0, air: air.0 }
    @rear.figures[id] = Figures { depth: depth.1, watts: watts.1, air: air.1 }
  } else if in_front or in_rear {
    edit sheet = if in_front { @front } else { @rear }
    sheet.figures[id] = Figures {
      depth: depth.0 else depth.1,
      watts: watts.0 else watts.1,
      air: air.0 else air.1,
    }
  }
}

// Devices on the front rails have the lowest ids, and those on the rear rails the next. The last
// are for the covers that `close_backs` adds.
const first_rear_id = 6
const max_rear_devices = 4
const first_cover_id = first_rear_id + max_rear_devices

fn Plan.furnish(edit self, edit rng: Rng) {
  for _ in 0..rng.below(3) { @front.paint(random_patch(edit rng, self), :blank) }
  for id in 0..rng.between(0, first_rear_id) {
    patch = random_patch(edit rng, self)
    if not @front.has_room(patch, 0) { continue }
    @front.paint(patch, :device(id))
    match rng.below(6) {
      0 => {}
      1 => @rear.paint(random_patch(edit rng, self), :device(id))
      2 => @rear.paint(Patch { ..patch, top: patch.bottom }, :device(id))
      else => @rear.paint(patch, :device(id))
    }
  }

  for _ in 0..rng.below(2) { @rear.paint(random_patch(edit rng, self), :blank) }
  for id in first_rear_id..first_rear_id + rng.between(0, max_rear_devices) {
    patch = random_patch(edit rng, self)
    if @rear.has_room(patch, first_rear_id) { @rear.paint(patch, :device(id)) }
  }

  for id in 0..first_cover_id { @give_figures(edit rng, id) }
}

// Nothing, a blank, or a new device that often fills this room exactly, or is out by a millimeter.
fn Sheet.random_cover(edit self, edit rng: Rng, room: Int) -> Content {
  if rng.chance(0.3) {
    return if rng.chance(0.5) { :open } else { :blank }
  }

  id = first_cover_id + @figures.size
  @figures[id] = Figures { depth: max(room + pick(edit rng, [0, 0, 0, 0, -1, 1]), 1), watts: 0 }
  :device(id)
}

// Closes all or part of the backs of some devices that the rear drawing doesn't show.
fn Plan.close_backs(edit self, edit rng: Rng) {
  for id in 0..first_rear_id {
    if not @front.figures.has(id) or @rear.figures.has(id) { continue }
    back = @front.cells.keys().filter(cell => @front.at(cell) == :device(id))
    if back.any(cell => @rear.at(cell) is :device(_)) { continue }
    edit figures = @front.figures[id]
    if rng.chance(0.7) { figures.air = :backward }
    depth = figures.depth else panic("its only drawing gives its depth")
    room = @rack_depth(back[0].rack) - depth
    var content = Content.blank
    for column in Set.of(back.map(cell => cell.column).sorted()) {
      if rng.chance(0.3) { content = @rear.random_cover(edit rng, room) }
      for cell in back.filter(it => it.column == column) { @rear.cells[cell] = content }
    }
  }
}

// Gives one name to a device in each of several racks, each on either rails. They're only separate
// devices if one drawing shows two of them, and each is in the same rack from both sides.
fn Plan.share_name(edit self, edit rng: Rng, spellings: [Str]) {
  var ids = List<Int>()
  for rack in 0..@racks {
    choices = (@front.figures.keys() + @rear.figures.keys()).filter(id => {
      [@front, @rear].all(it => it.rack_of(id) is none or it.rack_of(id) == rack)
        and not @front.shared_names.has(id)
    })

    if choices.size > 0 and rng.chance(0.9) { ids.push(pick(edit rng, choices)) }
  }

  if [@front, @rear].all(sheet => ids.count(id => sheet.figures.has(id)) < 2) { return }
  for id in ids {
    @front.shared_names[id] = pick(edit rng, spellings)
    @rear.shared_names[id] = pick(edit rng, spellings)
  }
}

// A duct that's often just long enough for this room, or out by a millimeter.
fn random_duct(edit rng: Rng, room: Int) -> Content {
  ends = List.filled_by(2, _ => max(room + pick(edit rng, [0, 0, 0, 0, -1, 1, -150, 450]), 1))
  :duct(min(ends[0], ends[1]), max(ends[0], ends[1]))
}

// Turns some devices on the rear rails to draw from the front, and fits ducts in front of all or
// part of some, and elsewhere.
fn Plan.fit_ducts(edit self, edit rng: Rng) {
  for id in first_rear_id..first_cover_id {
    edit figures = @rear.figures.get(id) else continue
    if rng.chance(0.6) { figures.air = :backward }
    if rng.chance(0.3) { continue }
    depth = figures.depth else panic("its only drawing gives its depth")
    face = @rear.cells.keys().filter(cell => @rear.at(cell) == :device(id))
    room = @rack_depth(face[0].rack) - depth
    var duct = random_duct(edit rng, room)
    for cell in face {
      if rng.chance(0.1) {
        duct = if rng.chance(0.3) { :open } else { random_duct(edit rng, room) }
      }

      if @front.at(cell) is not :device(_) { @front.cells[cell] = duct }
    }
  }

  for _ in 0..rng.below(3) {
    patch = random_patch(edit rng, self)
    duct = random_duct(edit rng, pick(edit rng, device_depths))
    if @front.has_room(patch, 0) { @front.paint(patch, duct) }
  }
}

// Divides one slot of one rack into equal bays, and lists them from the viewer's left.
fn Sheet.divide(self, edit rng: Rng, rack: Int, slot: Int) -> List<Bay> {
  contents = List.filled_by(columns, column => @at(Cell { rack, slot, column }))
  widths = [1, 2, 3, 6].filter(n => contents.chunks(n).all(bay => bay.all(it => it == bay[0])))
  width = if rng.chance(0.6) { widths[widths.size - 1] } else { pick(edit rng, widths) }
  bays = List.filled_by(columns / width, n => Bay {
    place: Patch { rack, bottom: slot, top: slot, left: n * width, right: (n + 1) * width },
    content: contents[n * width],
  })

  if @is_front { bays } else { bays.reversed() }
}

table arrows(air: Air, is_front: Bool) -> [Str; 2] {
  :backward  | true  => ["^", "↑"]
  :backward  | false => ["v", "↓"]
  :forward   | true  => ["v", "↓"]
  :forward   | false => ["^", "↑"]
  :rightward | true  => [">", "→"]
  :rightward | false => ["<", "←"]
  :leftward  | true  => ["<", "←"]
  :leftward  | false => [">", "→"]
  :still     | _     => ["o", "o"]
}

fn duct_label(edit rng: Rng, least: Int, greatest: Int) -> Text {
  start = if least == greatest and rng.chance(0.8) { "" } else { "{least}-" }
  "{"~".repeat(rng.between(1, 4))} {start}{greatest}mm"
}

// What's written in each bay. `step` leads from a line's slot to the next line's.
fn Sheet.random_labels(self, edit rng: Rng, step: Int) -> List<Text> {
  var labels = List<Text>()
  for bay in @bays {
    above = Patch { ..bay.place, bottom: bay.place.bottom - step, top: bay.place.top - step }
    goes_on = above.cells().all(cell => @at(cell) == bay.content)
    labels.push(match bay.content {
      :open => ""
      :blank => "#".repeat(rng.between(1, 4))
      :duct(least, greatest) => duct_label(edit rng, least, greatest)
      :device(_) if goes_on and rng.chance(0.6) => `"`
      :device(id) => @name_of(id)
    })
  }

  // Each figure goes in any one of its device's bays.
  for id, figures in @figures {
    var words = List<Text>()
    if figures.depth is some(depth) { words.push("{depth}mm") }
    if figures.watts is some(watts) { words.push("{watts}W") }
    if figures.air is some(air) { words.push(pick(edit rng, arrows(air, @is_front))) }
    rng.shuffle(edit words)
    own = List.filled_by(@bays.size, at => at).filter(at => @bays[at].content == :device(id))
    for word in words { labels[pick(edit rng, own)].add(" {word}") }
  }

  labels
}

// Writes each device's figures again in some of its bays, beside its name or after a ditto mark.
pub fn Sheet.repeat_figures(edit self, edit rng: Rng) {
  for at, bay in @bays {
    :device(id) = bay.content else continue
    figures = @figures[id]
    if figures.depth is some(depth) and rng.chance(0.3) { @labels[at].add(" {depth}mm") }
    if figures.watts is some(watts) and rng.chance(0.15) { @labels[at].add(" {watts}W") }
  }
}

// The first bay that has two powers, or that writes out a name and a power after an earlier one
// gave that name a power.
pub fn Sheet.second_power(self) -> Int? {
  var powered = List<Content>()
  for at, label in @labels {
    if not label.has('W') { continue }
    if label.count("W") > 1 { return at }
    if not label.starts_with(`"`) and powered.has(@bays[at].content) { return at }
    powered.push(@bays[at].content)
  }

  none
}

// Joins one text for each rack, in the order in which the viewer sees them.
fn Sheet.across(self, racks: [Text]) -> Text {
  "| {(if @is_front { copy racks } else { racks.reversed() }).join(" | ")} |"
}

// Writes the sheet's lines from its bays and their labels.
pub fn Sheet.write(edit self, edit rng: Rng, row: Str) {
  names = List.filled_by(@rack_depths.size, rack => {
    "R{rack} {@rack_depths[rack].map(depth => "{depth}mm") else ""}"
  })

  @lines = ["ROW {row} {if @is_front { "FRONT" } else { "REAR" }}", @across(names)]
  for slot in Set.of(@bays.map(bay => bay.place.top)) {
    var cells = List.filled(names.size, List<Text>())
    for at, bay in @bays {
      if bay.place.top == slot { cells[bay.place.rack].push(@labels[at]) }
    }

    @lines.push("{pick(edit rng, ["", "U"])}{slot} {@across(cells.map(it => it.join(" : ")))}")
  }
}

fn draw_sheet(edit rng: Rng, plan: Plan, take blank_sheet: Sheet) -> Sheet {
  var sheet = blank_sheet
  (first, step) = if rng.chance(0.7) { (plan.top, -1) } else { (plan.bottom, 1) }
  slots = List.filled_by(plan.top - plan.bottom + 1, n => first + n * step)
  for slot in slots {
    for rack in 0..plan.racks { sheet.bays.append(sheet.divide(edit rng, rack, slot)) }
  }

  sheet.labels = sheet.random_labels(edit rng, step)
  sheet.write(edit rng, plan.name)
  sheet
}

// Draws the front again, with these things fitted in it.
pub fn Plan.refit(edit self, edit rng: Rng, fitted: [(Patch, Content)]) {
  for (patch, content) in fitted { @front.paint(patch, content) }
  @front = draw_sheet(edit rng, self, Sheet { ..@front, bays: [] })
}

pub fn random_plan(edit rng: Rng, name: Str) -> Plan {
  bottom = pick(edit rng, [1, 1, 0, 8])
  var plan = Plan {
    name,
    racks: rng.between(1, 3),
    bottom,
    top: bottom + rng.below(5),
    front: Sheet { is_front: true },
    rear: Sheet { is_front: false },
  }

  for _ in 0..plan.racks {
    (front, rear) = two_readings(edit rng, [600, 800, 1000])
    plan.front.rack_depths.push(front)
    plan.rear.rack_depths.push(rear)
  }

  plan.furnish(edit rng)
  if rng.chance(0.6) { plan.fit_ducts(edit rng) }
  if rng.chance(0.6) { plan.close_backs(edit rng) }
  for spellings in [["pdu", "PDU"], ["tor", "ToR"]] {
    if rng.chance(0.8) { plan.share_name(edit rng, spellings) }
  }

  plan.front = draw_sheet(edit rng, plan, plan.front)
  plan.rear = draw_sheet(edit rng, plan, plan.rear)
  plan
}

// One or two rows, whose drawings are spread over one or two files in any order.
pub data Hall {
  plans: List<Plan>,        // in the order in which each is first drawn
  files: List<List<Text>>,  // the lines of each
}

pub fn random_hall(edit rng: Rng) -> Hall {
  plans = ["A", "Hall 2"].first_items(rng.between(1, 2)).map(name => random_plan(edit rng, name))
  var sides = plans.flat_map(plan => [(plan, plan.front), (plan, plan.rear)])
  rng.shuffle(edit sides)
  second_file_at = rng.between(1, sides.size)
  var hall = Hall { plans: [], files: [] }
  for at, (plan, sheet) in sides {
    if not hall.plans.any(it => it.name == plan.name) { hall.plans.push(plan) }
    if at == 0 or at == second_file_at { hall.files.push([]) }
    edit file = hall.files[hall.files.size - 1]
    for line in sheet.lines {
      if rng.chance(0.2) {
        file.push(pick(edit rng, ["", "// 1 | a |", "+---+", "| --- | === |"]))
      }

      file.push(line)
    }
  }

  hall
}
