// Lays out the report.
import unicode
import ./air { describe_hole }
import ./audit { Audit }
import ./geometry { fraction, full_width }
import ./heat
import ./panels { Panel }

// A section with no lines is left out.
fn section(title: Str, lines: [Text]) -> Text {
  if lines.is_empty() { "" } else { "\n{title}\n" + lines.map(line => "  {line}\n").join("") }
}

fn columns(rows: [List<Text>], alignments: [unicode.Align] = []) -> List<Text> {
  unicode.format_table(rows, alignments).lines().map(line => "{line}")
}

fn inventory_lines(audit: Audit) -> List<Text> {
  var rows: List<List<Text>> = [
    ["Rack", "Slots", "Device", "Rails", "Seen", "Depth", "Heat", "Airflow"],
  ]
  for each_rack in audit.racks {
    for device in each_rack.devices {
      rows.push([
        each_rack.rack.name,
        device.area.describe(),
        device.name,
        device.rails.name,
        if device.is_seen_twice { "both" } else { device.rails.name },
        "{device.depth} mm",
        "{device.watts.with_commas()} W",
        device.airflow.text,
      ])
    }
  }

  if rows.size == 1 { return ["No devices"] }
  columns(rows, [:left, :left, :left, :left, :left, :right, :right])
}

fn heat_cells(name: Str, watts: Int) -> List<Text> {
  [name, "{watts.with_commas()} W", "{heat.btu_per_hour(watts).with_commas()} BTU/h"]
}

fn heat_lines(audit: Audit) -> List<Text> {
  racks = audit.racks.map(it => heat_cells(it.rack.name, it.watts))
  columns(racks + [heat_cells("Total", audit.watts)], [:left, :right, :right])
}

fn collision_lines(audit: Audit) -> List<Text> {
  audit.racks.flat_map(it => it.collisions.map(found => found.describe(it.rack, it.devices)))
}

fn air_lines(audit: Audit) -> List<Text> {
  audit.racks.flat_map(it => {
    it.air_problems.map(problem => problem.describe(it.rack))
      + it.holes.map(duct => describe_hole(duct, it.rack))
  })
}

fn panel_lines(audit: Audit) -> List<Text> {
  var rows = List<List<Text>>()
  for each_rack in audit.racks {
    for panel in each_rack.panels {
      area = panel.area
      var row: List<Text> = [
        each_rack.rack.name,
        area.describe_slots(),
        "{area.height()}U",
        area.span.describe(),
      ]
      if panel.feed is some(feed) {
        row.push("with a {feed.length} mm duct to {feed.device.name}")
      }

      rows.push(row)
    }
  }

  columns(rows)
}

// How many panels there are of each size, widest and tallest first. Of one size, the plain ones
// come first, and then those with the shortest duct.
fn shopping_list(panels: [Panel]) -> Text {
  var counts = Map<(Int, Int, Int?), Int>()
  for panel in panels.sorted_by(
    it => (-it.area.width(), -it.area.height(), it.feed?.length else 0)
  ) {
    counts.increment((panel.area.width(), panel.area.height(), panel.feed?.length))
  }

  counts
    .map(((width, height, duct), count) => {
      size = "{height}U, {if width == full_width { "full" } else { fraction(width) }} width"
      "  {count} x {size}{if duct is some(length) { ", with a {length} mm duct" } else { "" }}\n"
    })
    .join("")
}

fn row_report(audit: Audit) -> Text {
  "ROW {audit.row}\n"
    + section("Inventory", inventory_lines(audit))
    + section("Heat", heat_lines(audit))
    + section("Disagreements between the drawings", audit.racks.flat_map(it => it.disagreements))
    + section("Collisions", collision_lines(audit))
    + section("Airflow problems", air_lines(audit))
    + section("Blank panels to fit, as seen from the front", panel_lines(audit))
}

fn summary(audits: [Audit]) -> Text {
  racks = audits.flat_map(audit => audit.racks)
  devices = racks.sum(it => it.devices.size).with_noun("device", "devices")
  watts = audits.sum(audit => audit.watts)
  faults = racks.flat_map(it => it.air_problems.map(problem => problem.fault))
  into_cold_aisle = faults.count(fault => fault.reaches_cold_aisle())
  holes = racks.sum(it => it.holes.size)
  panels = racks.flat_map(it => it.panels)
  "SUMMARY\n\n{devices} in {racks.size.with_noun("rack", "racks")}: "
    + "{watts.with_commas()} W, {heat.btu_per_hour(watts).with_commas()} BTU/h\n"
    + "Disagreements: {racks.sum(it => it.disagreements.size)}\n"
    + "Collisions: {racks.sum(it => it.collisions.size)}\n"
    + "Devices that blow hot air into the cold aisle: {into_cold_aisle}\n"
    + "Other airflow problems: {faults.size - into_cold_aisle + holes}\n"
    + "Blank panels to fit: {panels.size}\n{shopping_list(panels)}"
}

pub fn report(audits: [Audit]) -> Text {
  audits.map(audit => row_report(audit) + "\n").join("") + summary(audits)
}
