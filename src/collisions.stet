// Finds equipment that doesn't fit in its rack.
import ./drawing { Duct }
import ./geometry { Area }
import ./inventory { Device, Rack }
import ./labels { Depth }

// Each number is an index into the rack's devices, or into its ducts.
pub type Collision =
  | between(Size, Size)
  | too_deep(Size)
  | with_duct(duct: Size, device: Size)
  | too_long(duct: Size)

// How far behind the front rails a device begins, in millimeters.
spec fn front_edge(device: Device, rack_depth: Int) -> Int {
  if device.rails is :front { 0 } else { rack_depth - device.depth }
}

// Whether a device fills a point that's `z` millimeters behind the front rails.
spec fn fills(device: Device, rack_depth: Int, slot: Int, x: Int, z: Int) -> Bool {
  device.area.has(slot, x) and 0 <= z - front_edge(device, rack_depth) < device.depth
}

spec fn share_a_point(a: Device, b: Device, rack_depth: Int) -> Bool {
  any slot: Int, x: Int, z: Int {
    fills(a, rack_depth, slot, x, z) and fills(b, rack_depth, slot, x, z)
  }
}

fn collide(a: Device, b: Device, rack_depth: Depth) -> Bool {
  claim result == share_a_point(a, b, rack_depth)

  both = a.area.overlap(b.area) else return false
  is_too_deep = a.rails == b.rails or a.depth + b.depth > rack_depth

  // If they collide, then both fill this point.
  spec z = max(front_edge(a, rack_depth), front_edge(b, rack_depth))
  prove if is_too_deep {
    fills(a, rack_depth, both.bottom, both.span.left, z)
      and fills(b, rack_depth, both.bottom, both.span.left, z)
  }

  is_too_deep
}

// A pair is listed once if the two would have to be in the same place, and otherwise not at all. So
// is a device that's deeper than the rack.
pub spec fn lists_devices(found: [Collision], rack: Rack, devices: [Device]) -> Bool {
  pairs = every i: Size, j: Size {
    found.count_of(:between(i, j))
      == Int(i < j < devices.size and share_a_point(devices[i], devices[j], rack.depth))
  }

  pairs and every i: Size {
    found.count_of(:too_deep(i)) == Int(i < devices.size and devices[i].depth > rack.depth)
  }
}

fn device_collisions(rack: Rack, devices: [Device]) -> List<Collision> {
  claim lists_devices(result, rack, devices)
  claim every it in result { it is :between(_, _) | :too_deep(_) }

  var found = List<Collision>()
  for second in 0..devices.size {
    for first in 0..second {
      invariant every i: Size, j: Size {
        found.count_of(:between(i, j)) == Int(
          (i < j < second or (j == second and i < first))
            and share_a_point(devices[i], devices[j], rack.depth)
        )
      }

      if collide(devices[first], devices[second], rack.depth) {
        found.push(:between(first, second))
      }
    }
  }

  for index, device in devices {
    if device.depth > rack.depth { found.push(:too_deep(index)) }
  }

  found
}

// Whether a duct and a device overlap, and need more than the rack's depth between them.
spec fn runs_into(duct: Duct, device: Device, rack_depth: Int) -> Bool {
  duct.area.overlaps(device.area) and duct.lengths.least + device.depth > rack_depth
}

// Each such pair is listed once, and no other is. So is a duct that's longer than the rack.
pub spec fn lists_ducts(found: [Collision], rack: Rack, devices: [Device]) -> Bool {
  ducts = rack.ducts
  pairs = every i: Size, j: Size {
    found.count_of(:with_duct(i, j))
      == Int(i < ducts.size and j < devices.size and runs_into(ducts[i], devices[j], rack.depth))
  }

  pairs and every i: Size {
    found.count_of(:too_long(i)) == Int(i < ducts.size and ducts[i].lengths.least > rack.depth)
  }
}

// Returns them in reading order.
fn duct_collisions(rack: Rack, devices: [Device]) -> List<Collision> {
  claim lists_ducts(result, rack, devices)
  claim every it in result { it is :with_duct(_, _) | :too_long(_) }

  var found = List<Collision>()
  for at, duct in rack.ducts {
    // The ducts before this one are listed, and no others.
    invariant every i: Size, j: Size {
      found.count_of(:with_duct(i, j))
        == Int(i < at and j < devices.size and runs_into(rack.ducts[i], devices[j], rack.depth))
    }

    invariant every i: Size {
      found.count_of(:too_long(i)) == Int(i < at and rack.ducts[i].lengths.least > rack.depth)
    }

    for index, device in devices {
      invariant every i: Size, j: Size {
        found.count_of(:with_duct(i, j)) == Int(
          ((i < at and j < devices.size) or (i == at and j < index))
            and runs_into(rack.ducts[i], devices[j], rack.depth)
        )
      }

      if duct.area.overlaps(device.area) and duct.lengths.least + device.depth > rack.depth {
        found.push(:with_duct(at, index))
      }
    }

    if duct.lengths.least > rack.depth { found.push(:too_long(at)) }
  }

  found.sorted_by(it => it.area(rack, devices).reading_order())
}

pub fn find_collisions(rack: Rack, devices: [Device]) -> List<Collision> {
  claim lists_devices(result, rack, devices)
  claim lists_ducts(result, rack, devices)

  device_collisions(rack, devices) + duct_collisions(rack, devices)
}

// A device or a duct, as a collision's line describes it.
data Part { name: Str, area: Area, depth: Depth }

fn device_part(device: Device) -> Part {
  Part { name: device.name, area: device.area, depth: device.depth }
}

fn duct_part(duct: Duct) -> Part {
  Part { name: "duct", area: duct.area, depth: duct.lengths.least }
}

// What doesn't fit, and what it runs into, if anything.
fn Collision.parts(self, rack: Rack, devices: [Device]) -> (Part, Part?) {
  match self {
    :between(first, second) => (device_part(devices[first]), device_part(devices[second]))
    :too_deep(device) => (device_part(devices[device]), none)
    :with_duct(duct, device) => (duct_part(rack.ducts[duct]), device_part(devices[device]))
    :too_long(duct) => (duct_part(rack.ducts[duct]), none)
  }
}

fn Collision.area(self, rack: Rack, devices: [Device]) -> Area {
  (a, other) = @parts(rack, devices)
  b = other else return a.area
  a.area.overlap(b.area) else panic("things that collide overlap")
}

pub fn Collision.describe(self, rack: Rack, devices: [Device]) -> Text {
  (a, other) = @parts(rack, devices)
  need = if other is some(b) {
    "{a.name} ({a.depth} mm) and {b.name} ({b.depth} mm) need {a.depth + b.depth} mm"
  } else {
    "{a.name} needs {a.depth} mm"
  }

  "{rack.name} {@area(rack, devices).describe()}: {need}, but the rack has {rack.depth} mm"
}
