// Finds equipment that doesn't fit in its rack.
import ./inventory { Device, Rack }
import ./labels { Depth }

// Each number is an index into the rack's devices.
pub type Collision = between(Size, Size) | too_deep(Size)

// How far behind the front rails a device begins, in millimeters.
spec fn front_edge(device: Device, rack_depth: Int) -> Int {
  if device.rails is :front { 0 } else { rack_depth - device.depth }
}

// Whether a device fills a point that's `z` millimeters behind the front rails.
spec fn fills(device: Device, rack_depth: Int, slot: Int, x: Int, z: Int) -> Bool {
  device.area.has(slot, x) and 0 <= z - front_edge(device, rack_depth) < device.depth
}

spec fn share_a_point(a: Device, b: Device, rack_depth: Int) -> Bool {
  any slot: Int, x: Int, z: Int {
    fills(a, rack_depth, slot, x, z) and fills(b, rack_depth, slot, x, z)
  }
}

fn collide(a: Device, b: Device, rack_depth: Depth) -> Bool {
  claim result == share_a_point(a, b, rack_depth)

  both = a.area.overlap(b.area) else return false
  is_too_deep = a.rails == b.rails or a.depth + b.depth > rack_depth

  // If they collide, then both fill this point.
  spec z = max(front_edge(a, rack_depth), front_edge(b, rack_depth))
  prove if is_too_deep {
    fills(a, rack_depth, both.bottom, both.span.left, z)
      and fills(b, rack_depth, both.bottom, both.span.left, z)
  }

  is_too_deep
}

pub fn find_collisions(rack: Rack, devices: [Device]) -> List<Collision> {
  // A pair is listed once if the two would have to be in the same place, and otherwise not at all.
  claim every i: Size, j: Size {
    result.count_of(:between(i, j))
      == Int(i < j < devices.size and share_a_point(devices[i], devices[j], rack.depth))
  }

  // So is a device that's deeper than the rack.
  claim every i: Size {
    result.count_of(:too_deep(i)) == Int(i < devices.size and devices[i].depth > rack.depth)
  }

  var found = List<Collision>()
  for second in 0..devices.size {
    for first in 0..second {
      invariant every i: Size, j: Size {
        found.count_of(:between(i, j)) == Int(
          (i < j < second or (j == second and i < first))
            and share_a_point(devices[i], devices[j], rack.depth)
        )
      }

      if collide(devices[first], devices[second], rack.depth) {
        found.push(:between(first, second))
      }
    }
  }

  for index, device in devices {
    if device.depth > rack.depth { found.push(:too_deep(index)) }
  }

  found
}

pub fn Collision.describe(self, rack: Rack, devices: [Device]) -> Text {
  match self {
    :between(first, second) => {
      (a, b) = (devices[first], devices[second])
      area = a.area.overlap(b.area) else panic("devices that collide overlap")
      "{rack.name} {area.describe()}: {a.name} ({a.depth} mm) and {b.name} ({b.depth} mm) "
        + "need {a.depth + b.depth} mm, but the rack has {rack.depth} mm"
    }
    :too_deep(index) => {
      device = devices[index]
      "{rack.name} {device.area.describe()}: {device.name} needs {device.depth} mm, "
        + "but the rack has {rack.depth} mm"
    }
  }
}
