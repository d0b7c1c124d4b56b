// Matches the two views of a row into one inventory. Where they disagree, it keeps the reading that
// hides no danger: the deeper device, the shallower rack, the higher power and the worse airflow.
import ./drawing { Duct, Key, Sighting }
import ./drawn
import ./geometry { Area, Number, Side, outline, whole_span }
import ./labels { Airflow, Depth }
import ./views { Views }

pub data Device {
  key: Key,
  name: Text,
  rails: Side,  // the side that its depth is measured from
  is_seen_twice: Bool,
  area: Area,
  depth: Depth,
  watts: Number,
  airflow: Airflow,
}

// Whether the device comes as far as the rails on this side of its rack.
pub fn Device.reaches(self, side: Side, rack: Rack) -> Bool {
  @rails == side or @depth >= rack.depth
}

// Whether its face is an intake: it draws air from the front, but stops short of it.
pub fn Device.has_intake(self, rack: Rack) -> Bool {
  @airflow is :front_to_rear and not @reaches(:front, rack)
}

// The length of duct that would just reach a device on the rear rails.
pub fn Device.duct_length(self, rack: Rack) -> Int { rack.depth - @depth }

pub data Rack {
  name: Text,
  depth: Depth,
  front_blanks: List<Area>,
  rear_blanks: List<Area>,
  ducts: List<Duct>,
}

pub data Row { name: Text, bottom: Number, top: Number, racks: List<Rack>, devices: List<Device> }

// All the slots of any one of the row's racks.
pub fn Row.rack_face(self) -> Area { Area { bottom: @bottom, top: @top, span: whole_span } }

fn larger(first: Number?, second: Number?) -> Number? {
  if first is some(a) and second is some(b) { max(a, b) } else { first else second }
}

table risk(airflow: Airflow) -> Int {
  :no_fan                          => 0
  :front_to_rear                   => 1
  :left_to_right or :right_to_left => 2
  :rear_to_front                   => 3
}

fn worse(first: Airflow?, second: Airflow?) -> Airflow? {
  if first is some(a) and second is some(b) and risk(b) > risk(a) { b } else { first else second }
}

// `near` is the device as seen from its rails.
fn merge(views: Views, key: Key, rails: Side, near: Sighting) -> Device {
  proved require (rails is :front) == drawn.is_in_front(views, key)
  proved require drawn.placing(views, key) == near
  claim if succeeds { result.key == key and is_as_drawn(result, views) }

  far = if rails is :front { views.rear.sightings.get(views.across(key)) } else { none }

  // Nothing can hide a device from the side that it's mounted on, so there it has to be a
  // rectangle.
  area = outline(near.bays) else fail near.source.mistake(
    "{near.name} isn't one rectangle: give each device in a rack its own name"
  )

  depth = larger(near.facts.depth, far?.facts.depth)
    else fail near.source.mistake("neither drawing gives the depth of {near.name}, such as 750mm")

  watts = larger(near.facts.watts, far?.facts.watts) else fail near.source.mistake(
    "neither drawing gives the power of {near.name}, such as 400W or 0W"
  )

  arrow = worse(near.facts.airflow, far?.facts.airflow)
  if arrow is none and watts > 0 {
    fail near.source.mistake("neither drawing gives {near.name} an arrow, or `o` for no fan")
  }

  Device {
    key,
    name: near.name,
    rails,
    is_seen_twice: far is not none,
    area,
    depth,
    watts,
    airflow: arrow else :no_fan,
  }
}

// Whether all that the inventory says of a device is what the drawings say.
pub spec fn is_as_drawn(device: Device, views: Views) -> Bool {
  key = device.key
  drawn.is_called(views, key, device.name)
    and drawn.is_in_rack(views, key, device.key.rack)
    and (device.rails is :front) == drawn.is_in_front(views, key)
    and device.is_seen_twice == (drawn.is_in_front(views, key) and drawn.is_in_rear(views, key))
    and device.depth == drawn.depth(views, key)
    and drawn.has_power(views, key)
    and device.watts == drawn.watts(views, key)
    and is_airflow_as_drawn(device, views)
    and every slot: Int, x: Int { device.area.has(slot, x) == drawn.is_at(views, key, slot, x) }
}

// No arrow is made up, and a dangerous one is never overruled by the other drawing.
spec fn is_airflow_as_drawn(device: Device, views: Views) -> Bool {
  key = device.key
  is_sideways =
    drawn.has_arrow(views, key, :left_to_right) or drawn.has_arrow(views, key, :right_to_left)
  if drawn.has_arrow(views, key, :rear_to_front) {
    device.airflow is :rear_to_front
  } else if is_sideways {
    device.airflow is :left_to_right | :right_to_left
      and drawn.has_arrow(views, key, device.airflow)
  } else if drawn.has_arrow(views, key, :front_to_rear) {
    device.airflow is :front_to_rear
  } else {
    device.airflow is :no_fan and (drawn.has_arrow(views, key, :no_fan) or device.watts == 0)
  }
}

// What's in either drawing, or in both, is exactly one device, and there are no others.
spec fn are_the_drawn_devices(devices: [Device], views: Views) -> Bool {
  (every device in devices { is_as_drawn(device, views) }) and every key: Key {
    devices.count(device => device.key == key) == Int(drawn.is_drawn(views, key))
  }
}

fn match_devices(views: Views) -> List<Device> {
  claim if succeeds { are_the_drawn_devices(result, views) }
  claim if succeeds {
    result.sum(device => Int(device.watts)) == drawn.total_watts(views)
  }

  front = views.front.sightings
  rear = views.rear.sightings
  var devices = List<Device>()
  for key, seen in front {
    invariant every any_key: Key {
      devices.count(device => device.key == any_key)
        == Int(front.has(any_key) and not _rest.has(any_key))
    }

    devices.push(merge(views, key, :front, seen))
  }

  for key, seen in rear {
    invariant every any_key: Key {
      devices.count(device => device.key == any_key) == Int(
        front.has(any_key)
          or (rear.has(views.across(any_key)) and not _rest.has(views.across(any_key)))
      )
    }

    if not front.has(views.across(key)) { devices.push(merge(views, key, :rear, seen)) }
  }

  devices
}

pub spec fn is_rack_as_drawn(rack: Rack, views: Views, index: Int) -> Bool {
  views.front.racks.get(index) is some(seen)
    and rack.name == seen.name
    and rack.front_blanks == seen.blanks
    and views.rear.racks.get(index)?.blanks == rack.rear_blanks
    and rack.ducts == seen.ducts
    and rack.depth == drawn.rack_depth(views, index)
}

fn match_rack(views: Views, index: Size) -> Rack {
  claim if succeeds { is_rack_as_drawn(result, views, index) }

  front = views.front.racks[index]
  rear = views.rear.racks[index]
  depth = front.depth
    else rear.depth
    else fail views.front.source.mistake(
      "neither drawing gives the depth of rack {front.name}, such as `{front.name} 1000mm`"
    )

  Rack {
    name: front.name,
    depth: min(depth, rear.depth else depth),
    front_blanks: front.blanks,
    rear_blanks: rear.blanks,
    ducts: front.ducts,
  }
}

pub spec fn is_inventory_of(row: Row, views: Views) -> Bool {
  (row.name, row.bottom, row.top) == (views.front.row, views.front.bottom, views.front.top)
    and row.racks.size == views.front.racks.size
    and (every index, rack in row.racks { is_rack_as_drawn(rack, views, index) })
    and are_the_drawn_devices(row.devices, views)
}

pub fn match_views(views: Views) -> Row {
  claim if succeeds { is_inventory_of(result, views) }
  claim if succeeds {
    result.devices.sum(device => Int(device.watts)) == drawn.total_watts(views)
  }

  front = views.front
  Row {
    name: front.row,
    bottom: front.bottom,
    top: front.top,
    racks: List.filled_by(front.racks.size, index => match_rack(views, index)),
    devices: match_devices(views),
  }
}

// A rack's devices, in reading order.
pub fn Row.devices_in(self, rack: Size) -> List<Device> {
  claim is_permutation(result, @devices.filter(device => device.key.rack == rack))

  // So they have the heat of those devices.
  claim result.sum(device => Int(device.watts))
    == @devices.sum(device => if device.key.rack == rack { Int(device.watts) } else { 0 })

  @devices
    .filter(device => device.key.rack == rack)
    .sorted_by(device => device.area.reading_order())
}
