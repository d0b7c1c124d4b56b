// Everything that's found out about one row.
part proofs/audit, proofs/refit

import ./air { AirProblem, find_air_problems, find_holes }
import ./collisions { Collision, find_collisions, lists_devices, lists_ducts }
import ./disagreements { find_disagreements }
import ./drawing { Duct, Key }
import ./drawn
import ./geometry { Area, covers }
import ./heat
import ./inventory {
  Device, Rack, Row, is_as_drawn, is_inventory_of, is_rack_as_drawn, match_views,
}
import ./labels { Airflow, Lengths }
import ./panels { Height, Panel, close_front, has_equipment, intakes_in, suits }
import ./views { Views }

// Each list is already in the order in which the report shows it.
pub data RackAudit {
  rack: Rack,
  devices: List<Device>,
  watts: Int,
  disagreements: List<Text>,
  collisions: List<Collision>,
  panels: List<Panel>,
  air_problems: List<AirProblem>,
  holes: List<Duct>,  // the ducts that aren't sealed to intakes
}

pub data Audit { row: Text, watts: Int, racks: List<RackAudit> }

fn RackAudit.needs_work(self) -> Bool {
  @disagreements.size + @collisions.size + @air_problems.size + @holes.size + @panels.size > 0
}

pub fn Audit.needs_work(self) -> Bool {
  claim result == not every it in @racks {
    it.disagreements.is_empty()
      and it.collisions.is_empty()
      and it.air_problems.is_empty()
      and it.holes.is_empty()
      and it.panels.is_empty()
  }

  @racks.any(rack => rack.needs_work())
}

// The rack has each device that's drawn in it exactly once, just as it's drawn, and no others.
spec fn is_filled_as_drawn(rack: Rack, devices: [Device], views: Views, index: Int) -> Bool {
  is_rack_as_drawn(rack, views, index)
    and (every device in devices { is_as_drawn(device, views) })
    and every key: Key {
      devices.count(device => device.key == key) == Int(drawn.is_in_rack(views, key, index))
    }
}

spec fn has_its_devices(found: RackAudit, views: Views, rack: Int) -> Bool {
  is_filled_as_drawn(found.rack, found.devices, views, rack)
}

// The same count, from just the names that each drawing has in each rack.
spec fn has_its_names(found: RackAudit, views: Views, rack: Int) -> Bool {
  every key: Key {
    found.devices.count(device => device.key == key)
      == Int(key.rack == rack and drawn.is_a_device(views, key))
  }
}

// Each of a device's figures is one that a drawing gives its name in this very rack.
spec fn has_own_figures(device: Device, views: Views) -> Bool {
  (front, rear) =
    (views.front.sightings.get(device.key)?.facts, views.rear.sightings.get(device.key)?.facts)
  (front?.depth == device.depth or rear?.depth == device.depth)
    and (front?.watts == device.watts or rear?.watts == device.watts)
    and (front?.airflow == device.airflow
      or rear?.airflow == device.airflow
      or (front?.airflow is none
        and rear?.airflow is none
        and device.watts == 0
        and device.airflow is :no_fan))
}

// Devices that one drawing shows under one name in different racks never take each other's depth,
// power or arrow.
spec fn borrows_nothing(found: RackAudit, views: Views, rack: Int) -> Bool {
  every device in found.devices {
    device.key.rack == rack
      and if drawn.is_repeated(views, device.key.name) { has_own_figures(device, views) }
  }
}

// A device that may have been counted twice never goes without a disagreement.
spec fn warns_of_double_counts(found: RackAudit, views: Views, rack: Int) -> Bool {
  every in_front: Key, in_rear: Key {
    if in_rear.rack == rack and drawn.may_be_one_device(views, in_front, in_rear) {
      not found.disagreements.is_empty()
    }
  }
}

spec fn has_its_heat(found: RackAudit, views: Views) -> Bool {
  found.watts == found.devices.sum(device => drawn.watts(views, device.key))
}

// Every pair that doesn't fit is listed once, and no pair that does. So is a device that's too
// deep.
spec fn has_its_collisions(found: RackAudit, views: Views, rack: Int) -> Bool {
  devices = found.devices
  pairs = every i: Size, j: Size {
    found.collisions.count_of(:between(i, j)) == Int(
      i < j < devices.size and drawn.share_a_point(views, devices[i].key, devices[j].key, rack)
    )
  }

  pairs and every i: Size {
    found.collisions.count_of(:too_deep(i)) == Int(
      i < devices.size and drawn.depth(views, devices[i].key) > drawn.rack_depth(views, rack)
    )
  }
}

// So is every duct that has no room in front of a device, or in the rack.
spec fn has_its_duct_collisions(found: RackAudit, views: Views, rack: Int) -> Bool {
  (ducts, devices) = (drawn.ducts(views, rack), found.devices)
  pairs = every i: Size, j: Size {
    found.collisions.count_of(:with_duct(i, j)) == Int(
      i < ducts.size and j < devices.size and drawn.runs_into(views, ducts[i], devices[j].key, rack)
    )
  }

  pairs and every i: Size {
    found.collisions.count_of(:too_long(i))
      == Int(i < ducts.size and ducts[i].lengths.least > drawn.rack_depth(views, rack))
  }
}

// Each open point of the front is behind exactly one panel, and no other point is behind any.
spec fn has_its_panels(found: RackAudit, views: Views, rack: Int) -> Bool {
  every slot: Int, x: Int {
    found.panels.count(panel => panel.area.has(slot, x)) == Int(drawn.is_open(views, rack, slot, x))
  }
}

// A ducted panel is all in front of one intake, and its duct fills the depth that the device
// leaves. A plain panel closes no part of an intake.
spec fn suits_its_place(panel: Panel, views: Views, rack: Int) -> Bool {
  if panel.feed is some(feed) {
    key = feed.device.key
    is_as_drawn(feed.device, views)
      and drawn.has_intake(views, key, rack)
      and feed.length == drawn.rack_depth(views, rack) - drawn.depth(views, key)
      and every slot: Int, x: Int {
        if panel.area.has(slot, x) { drawn.is_at(views, key, slot, x) }
      }
  } else {
    every key: Key, slot: Int, x: Int {
      if drawn.has_intake(views, key, rack) and drawn.is_at(views, key, slot, x) {
        not panel.area.has(slot, x)
      }
    }
  }
}

// Whatever its depth, no device that the front drawing shows is behind a panel.
spec fn hides_no_device(found: RackAudit, views: Views, rack: Int) -> Bool {
  every key: Key, slot: Int, x: Int {
    if views.front.sightings.get(key) is some(seen)
        and key.rack == rack
        and covers(seen.bays, slot, x) {
      found.panels.count(panel => panel.area.has(slot, x)) == 0
    }
  }
}

// Each device with a wrong fan or a blocked exhaust is listed once, and no other is.
spec fn has_its_air_problems(found: RackAudit, views: Views, rack: Int) -> Bool {
  found.air_problems.map(problem => problem.device)
    == found.devices.filter(device => drawn.is_air_problem(views, device.key, rack))
}

spec fn has_its_hot_air(found: RackAudit, views: Views, rack: Int) -> Bool {
  every problem in found.air_problems {
    problem.fault.reaches_cold_aisle() == drawn.heats_cold_aisle(views, problem.device.key, rack)
  }
}

// Each duct with a point that reaches no intake is listed once, and no other is.
spec fn has_its_holes(found: RackAudit, views: Views, rack: Int) -> Bool {
  found.holes
    == drawn.ducts(views, rack)
      .filter(duct => not drawn.is_sealed(views, duct, rack))
      .sorted_by(duct => duct.area.reading_order())
}

spec fn is_right(found: RackAudit, views: Views, rack: Int) -> Bool {
  has_its_devices(found, views, rack)
    and has_its_names(found, views, rack)
    and borrows_nothing(found, views, rack)
    and warns_of_double_counts(found, views, rack)
    and has_its_heat(found, views)
    and has_its_collisions(found, views, rack)
    and has_its_duct_collisions(found, views, rack)
    and has_its_panels(found, views, rack)
    and (every panel in found.panels { suits_its_place(panel, views, rack) })
    and hides_no_device(found, views, rack)
    and has_its_air_problems(found, views, rack)
    and has_its_hot_air(found, views, rack)
    and has_its_holes(found, views, rack)
}

fn audit_rack(views: Views, row: Row, index: Size, watts: Int, tallest_panel: Height) -> RackAudit {
  proved require is_inventory_of(row, views)
  proved require watts
    == row.devices.sum(device => if device.key.rack == index { Int(device.watts) } else { 0 })
  claim has_its_devices(result, views, index)
  claim has_its_names(result, views, index)
  claim borrows_nothing(result, views, index)
  claim warns_of_double_counts(result, views, index)
  claim has_its_heat(result, views)
  claim has_its_collisions(result, views, index)
  claim has_its_duct_collisions(result, views, index)
  claim has_its_panels(result, views, index)
  claim every panel in result.panels { suits_its_place(panel, views, index) }
  claim hides_no_device(result, views, index)
  claim has_its_air_problems(result, views, index)
  claim has_its_hot_air(result, views, index)
  claim has_its_holes(result, views, index)
  claim result.panels.all(panel => panel.area.top - panel.area.bottom < tallest_panel)
  claim result.watts == watts

  rack = row.racks[index]
  devices = row.devices_in(index)
  proof sum_same(devices, it => Int(it.watts), it => drawn.watts(views, it.key))
  proof equipment_is_as_drawn(rack, devices, views, index)
  var panels = close_front(rack, devices, row.rack_face(), tallest_panel)

  // The panels aren't fitted yet, and they cover just what's open. So their areas are the openings.
  // They're taken before the sort, since an intake's opening is found sooner in that order.
  openings = panels.map(panel => panel.area)
  panels.sort_by(panel => panel.area.reading_order())
  found = RackAudit {
    rack,
    devices,
    watts,
    disagreements: find_disagreements(views, index, rack, devices),
    collisions: find_collisions(rack, devices),
    panels,
    air_problems: find_air_problems(rack, devices, openings),
    holes: find_holes(rack, devices),
  }

  proof names_are_as_drawn(found, views, index)

  // Without this step, the claim about double counts takes a long search.
  proof double_counts_are_as_drawn(found, views, index)
  proof collisions_are_as_drawn(found, views, index)
  proof air_is_as_drawn(found, openings, views, index)
  proof holes_are_as_drawn(found, views, index)
  proof panels_suit_drawing(found, views, index)
  found
}

pub fn audit(views: Views, tallest_panel: Height) -> Audit {
  claim if succeeds {
    result.racks.size == views.front.racks.size
      and every index, found in result.racks { is_right(found, views, index) }
  }

  // No device is left out: the rack that it's drawn in is one of these.
  claim if succeeds {
    every key: Key, rack: Size {
      if drawn.is_in_rack(views, key, rack) { rack < result.racks.size }
    }
  }

  claim if succeeds { result.watts == drawn.total_watts(views) }
  claim if succeeds { result.watts == result.racks.sum(found => found.watts) }

  claim if succeeds {
    every found in result.racks {
      found.panels.all(panel => panel.area.top - panel.area.bottom < tallest_panel)
    }
  }

  row = match_views(views)
  watts = heat.watts_by_rack(row)
  var racks = List<RackAudit>()
  for index in 0..row.racks.size {
    racks.push(audit_rack(views, row, index, watts[index], tallest_panel))
  }

  Audit { row: row.name, watts: watts.sum(), racks }
}
