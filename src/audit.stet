// Everything that's found out about one row.
import ./air { AirProblem, find_air_problems }
import ./collisions { Collision, find_collisions }
import ./disagreements { find_disagreements }
import ./geometry { Area }
import ./heat
import ./inventory { Device, Rack, match_views }
import ./panels { Height, close_front }
import ./views { Views }

pub data RackAudit {
  rack: Rack,
  devices: List<Device>,
  watts: Int,
  disagreements: List<Text>,
  collisions: List<Collision>,
  panels: List<Area>,
  air_problems: List<AirProblem>,
}

pub data Audit { row: Text, watts: Int, racks: List<RackAudit> }

fn RackAudit.needs_work(self) -> Bool {
  @disagreements.size + @collisions.size + @air_problems.size + @panels.size > 0
}

pub fn Audit.needs_work(self) -> Bool { @racks.any(rack => rack.needs_work()) }

pub fn audit(views: Views, tallest_panel: Height) -> Audit {
  row = match_views(views)
  watts = heat.watts_by_rack(row)
  var racks = List<RackAudit>()
  for index, rack in row.racks {
    devices = row.devices_in(index)
    panels = close_front(row, index, tallest_panel)
    racks.push(RackAudit {
      rack,
      devices,
      watts: watts[index],
      disagreements: find_disagreements(views, index, rack, devices),
      collisions: find_collisions(rack, devices),
      panels,
      air_problems: find_air_problems(rack, devices, gaps: panels),
    })
  }

  Audit { row: row.name, watts: watts.sum(), racks }
}
