// Matches the two views of a row into one inventory. Where they disagree, it keeps the reading that
// hides no danger: the deeper device, the shallower rack, the higher power and the worse airflow.
import ./drawing { Sighting }
import ./geometry { Area, Number, Side, outline }
import ./labels { Airflow, Depth }
import ./views { Views }

pub data Device {
  key: Text,
  name: Text,
  rack: Size,   // an index into the row's racks
  rails: Side,  // the side that its depth is measured from
  is_seen_twice: Bool,
  area: Area,
  depth: Depth,
  watts: Number,
  airflow: Airflow,
}

// Whether the device comes as far as the rails on this side of its rack.
pub fn Device.reaches(self, side: Side, rack: Rack) -> Bool {
  @rails == side or @depth >= rack.depth
}

pub data Rack { name: Text, depth: Depth, front_blanks: List<Area> }

pub data Row { name: Text, bottom: Number, top: Number, racks: List<Rack>, devices: List<Device> }

fn larger(first: Number?, second: Number?) -> Number? {
  if first is some(a) and second is some(b) { max(a, b) } else { first else second }
}

table risk(airflow: Airflow) -> Int {
  :no_fan                          => 0
  :front_to_rear                   => 1
  :left_to_right or :right_to_left => 2
  :rear_to_front                   => 3
}

fn worse(first: Airflow?, second: Airflow?) -> Airflow? {
  if first is some(a) and second is some(b) and risk(b) > risk(a) { b } else { first else second }
}

// `near` is the device as seen from its rails, and `far` as seen from the other side.
fn merge(key: Str, rails: Side, near: Sighting, far: Sighting?) -> Device {
  // Nothing can hide a device from the side that it's mounted on, so there it has to be a
  // rectangle.
  area = outline(near.bays) else fail near.source.mistake(
    "{near.name} isn't one rectangle: give each device in a row its own name"
  )

  depth = larger(near.facts.depth, far?.facts.depth)
    else fail near.source.mistake("neither drawing gives the depth of {near.name}, such as 750mm")

  watts = larger(near.facts.watts, far?.facts.watts) else fail near.source.mistake(
    "neither drawing gives the power of {near.name}, such as 400W or 0W"
  )

  arrow = worse(near.facts.airflow, far?.facts.airflow)
  if arrow is none and watts > 0 {
    fail near.source.mistake("neither drawing gives {near.name} an arrow, or `o` for no fan")
  }

  Device {
    key,
    name: near.name,
    rack: near.rack,
    rails,
    is_seen_twice: far is not none,
    area,
    depth,
    watts,
    airflow: arrow else :no_fan,
  }
}

spec fn drawn_watts(drawn: Map<Text, Sighting>, key: Text) -> Int {
  drawn.get(key)?.facts.watts else 0
}

spec fn is_drawn_reversed(drawn: Map<Text, Sighting>, key: Text) -> Bool {
  drawn.get(key)?.facts.airflow is some(:rear_to_front)
}

fn match_devices(front: Map<Text, Sighting>, rear: Map<Text, Sighting>) -> List<Device> {
  // A name that's in either drawing, or in both, is exactly one device, and there are no others.
  claim if succeeds {
    every key: Text {
      result.count(device => device.key == key) == Int(front.has(key) or rear.has(key))
    }
  }

  // Its power is the higher of its two figures, and never their sum.
  claim if succeeds {
    every device in result {
      device.watts == max(drawn_watts(front, device.key), drawn_watts(rear, device.key))
    }
  }

  // One drawing's arrow toward the cold aisle is never overruled by the other's.
  claim if succeeds {
    every device in result {
      (device.airflow is :rear_to_front)
        == (is_drawn_reversed(front, device.key) or is_drawn_reversed(rear, device.key))
    }
  }

  var devices = List<Device>()
  for key, seen in front {
    invariant every any_key: Text {
      devices.count(device => device.key == any_key)
        == Int(front.has(any_key) and not _rest.has(any_key))
    }

    devices.push(merge(key, :front, seen, rear.get(key)))
  }

  for key, seen in rear {
    invariant every any_key: Text {
      devices.count(device => device.key == any_key)
        == Int(front.has(any_key) or (rear.has(any_key) and not _rest.has(any_key)))
    }

    if not front.has(key) { devices.push(merge(key, :rear, seen, none)) }
  }

  devices
}

fn match_rack(views: Views, index: Size) -> Rack {
  front = views.front.racks[index]
  rear = views.rear.racks[index]
  depth = front.depth
    else rear.depth
    else fail views.front.source.mistake(
      "neither drawing gives the depth of rack {front.name}, such as `{front.name} 1000mm`"
    )

  Rack { name: front.name, depth: min(depth, rear.depth else depth), front_blanks: front.blanks }
}

pub fn match_views(views: Views) -> Row {
  front = views.front
  Row {
    name: front.row,
    bottom: front.bottom,
    top: front.top,
    racks: List.filled_by(front.racks.size, index => match_rack(views, index)),
    devices: match_devices(front.sightings, views.rear.sightings),
  }
}

// A rack's devices from the top down, and then from left to right.
pub fn Row.devices_in(self, rack: Size) -> List<Device> {
  @devices
    .filter(device => device.rack == rack)
    .sorted_by(device => (-device.area.top, device.area.span.left))
}
