// Everything that's found out about one row.
import ./collisions { find_collisions }
import ./heat
import ./inventory { Device, Rack, match_views }
import ./views { Views }

pub data RackAudit { rack: Rack, devices: List<Device>, watts: Int, collisions: List<Text> }

pub data Audit { row: Text, watts: Int, racks: List<RackAudit> }

pub fn Audit.needs_work(self) -> Bool { @racks.any(it => not it.collisions.is_empty()) }

pub fn audit(views: Views) -> Audit {
  row = match_views(views)
  watts = heat.watts_by_rack(row)
  var racks = List<RackAudit>()
  for index, rack in row.racks {
    devices = row.devices_in(index)
    collisions = find_collisions(rack, devices)
    racks.push(RackAudit { rack, devices, watts: watts[index], collisions })
  }

  Audit { row: row.name, watts: watts.sum(), racks }
}
