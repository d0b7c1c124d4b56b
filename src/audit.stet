// Everything that's found out about one row.
import ./air { AirProblem, find_air_problems }
import ./collisions { Collision, find_collisions }
import ./disagreements { find_disagreements }
import ./drawn
import ./geometry { Area }
import ./heat
import ./inventory {
  Device, Rack, Row, is_as_drawn, is_inventory_of, is_rack_as_drawn, match_views,
}
import ./panels { Height, close_front }
import ./views { Views }

pub data RackAudit {
  rack: Rack,
  devices: List<Device>,
  watts: Int,
  disagreements: List<Text>,
  collisions: List<Collision>,
  panels: List<Area>,
  air_problems: List<AirProblem>,
}

pub data Audit { row: Text, watts: Int, racks: List<RackAudit> }

fn RackAudit.needs_work(self) -> Bool {
  @disagreements.size + @collisions.size + @air_problems.size + @panels.size > 0
}

pub fn Audit.needs_work(self) -> Bool { @racks.any(rack => rack.needs_work()) }

// The rack has each device that's drawn in it exactly once, just as it's drawn, and no others.
spec fn has_its_devices(found: RackAudit, views: Views, rack: Int) -> Bool {
  is_rack_as_drawn(found.rack, views, rack)
    and (every device in found.devices { is_as_drawn(device, views) })
    and every key: Text {
      found.devices.count(device => device.key == key) == Int(drawn.is_in_rack(views, key, rack))
    }
}

spec fn has_its_heat(found: RackAudit, views: Views) -> Bool {
  found.watts == found.devices.sum(device => drawn.watts(views, device.key))
}

spec fn is_right(found: RackAudit, views: Views, rack: Int) -> Bool {
  has_its_devices(found, views, rack) and has_its_heat(found, views)
}

fn audit_rack(views: Views, row: Row, index: Size, watts: Int, tallest_panel: Height) -> RackAudit {
  proved require is_inventory_of(row, views)
  proved require watts
    == row.devices.sum(device => if device.rack == index { Int(device.watts) } else { 0 })
  claim has_its_devices(result, views, index)
  claim has_its_heat(result, views)
  claim result.watts == watts

  rack = row.racks[index]
  devices = row.devices_in(index)
  proof sum_same(devices, it => Int(it.watts), it => drawn.watts(views, it.key))
  panels = close_front(row, index, tallest_panel)
  RackAudit {
    rack,
    devices,
    watts,
    disagreements: find_disagreements(views, index, rack, devices),
    collisions: find_collisions(rack, devices),
    panels,
    air_problems: find_air_problems(rack, devices, gaps: panels),
  }
}

pub fn audit(views: Views, tallest_panel: Height) -> Audit {
  claim if succeeds {
    result.racks.size == views.front.racks.size
      and every index, found in result.racks { is_right(found, views, index) }
  }

  // No device is left out: the rack that it's drawn in is one of these.
  claim if succeeds {
    every key: Text, rack: Size {
      if drawn.is_in_rack(views, key, rack) { rack < result.racks.size }
    }
  }

  claim if succeeds { result.watts == drawn.total_watts(views) }
  claim if succeeds { result.watts == result.racks.sum(found => found.watts) }

  row = match_views(views)
  watts = heat.watts_by_rack(row)
  var racks = List<RackAudit>()
  for index in 0..row.racks.size {
    racks.push(audit_rack(views, row, index, watts[index], tallest_panel))
  }

  Audit { row: row.name, watts: watts.sum(), racks }
}
