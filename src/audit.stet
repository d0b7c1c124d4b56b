// Everything that's found out about one row.
import ./heat
import ./inventory { Device, Rack, match_views }
import ./views { Views }

pub data RackAudit { rack: Rack, devices: List<Device>, watts: Int }

pub data Audit { row: Text, watts: Int, racks: List<RackAudit> }

pub fn audit(views: Views) -> Audit {
  row = match_views(views)
  watts = heat.watts_by_rack(row)
  var racks = List<RackAudit>()
  for index, rack in row.racks {
    devices = row.devices_in(index)
    racks.push(RackAudit { rack, devices, watts: watts[index] })
  }

  Audit { row: row.name, watts: watts.sum(), racks }
}
