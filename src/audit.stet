// Everything that's found out about one row.
import ./air { AirProblem, find_air_problems }
import ./collisions { find_collisions }
import ./geometry { Area }
import ./heat
import ./inventory { Device, Rack, match_views }
import ./panels { Height, close_front }
import ./views { Views }

pub data RackAudit {
  rack: Rack,
  devices: List<Device>,
  watts: Int,
  collisions: List<Text>,
  panels: List<Area>,
  air_problems: List<AirProblem>,
}

pub data Audit { row: Text, watts: Int, racks: List<RackAudit> }

pub fn Audit.needs_work(self) -> Bool {
  @racks.any(it => it.collisions.size + it.panels.size + it.air_problems.size > 0)
}

pub fn audit(views: Views, tallest_panel: Height) -> Audit {
  row = match_views(views)
  watts = heat.watts_by_rack(row)
  var racks = List<RackAudit>()
  for index, rack in row.racks {
    devices = row.devices_in(index)
    collisions = find_collisions(rack, devices)
    panels = close_front(row, index, tallest_panel)
    air_problems = find_air_problems(rack, devices, gaps: panels)
    racks.push(RackAudit { rack, devices, watts: watts[index], collisions, panels, air_problems })
  }

  Audit { row: row.name, watts: watts.sum(), racks }
}
