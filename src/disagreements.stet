// Finds where a row's two drawings contradict each other, and says which reading the inventory
// kept.
import ./drawing { Sighting }
import ./inventory { Device, Rack }
import ./labels { Facts }
import ./views { Views }

// `what` begins the sentence, and `show` writes one of its values.
fn compare<T: Equal>(what: Str, front: T?, rear: T?, kept: T, show: fn(T) -> Text) -> Text? {
  (in_front, in_rear) = (try front, try rear)
  if in_front == in_rear { return none }
  "{what} is {show(in_front)} in the front drawing and {show(in_rear)} in the rear; using {show(kept)}"
}

fn compare_facts(device: Device, front: Facts, rear: Facts) -> List<Text?> {
  name = device.name
  [
    compare("{name}'s depth", front.depth, rear.depth, device.depth, it => "{it} mm"),
    compare("{name}'s power", front.watts, rear.watts, device.watts, it => "{it} W"),
    compare("{name}'s airflow", front.airflow, rear.airflow, device.airflow, it => "{it.text}"),
  ]
}

// Other equipment may hide any part of a device from the rear. But what does show has to be inside
// its outline, and none of its outline can be drawn as empty. A blank can only hide a device that
// stops short of the rear.
fn compare_places(views: Views, rack: Rack, device: Device, rear: Sighting) -> Text? {
  seen_in = views.across(device.key).rack
  rear_rack = views.rear.racks[seen_in]
  misplaced =
    rear.bays.first_where(bay => seen_in != device.key.rack or not device.area.contains(bay))
  if misplaced is some(bay) {
    return "the rear drawing has {device.name} at {rear_rack.name} {bay.describe()}; using the front's place"
  }

  if rear_rack.empty_bays.first_where(bay => bay.overlaps(device.area)) is some(empty) {
    return "the rear drawing leaves {empty.describe()} empty behind {device.name}; using the front's size"
  }

  if not device.reaches(:rear, rack) { return none }
  blank = try rear_rack.blanks.first_where(bay => bay.overlaps(device.area))
  "{device.name} is deep enough to reach the rear, "
    + "but that drawing has a blank at {blank.describe()}; using the front's size"
}

// A short device needn't be drawn from the far side, but one that fills the rack's depth must be.
fn check_unseen(device: Device, rack: Rack) -> Text? {
  if device.depth < rack.depth { return none }
  far = if device.rails is :front { "rear" } else { "front" }
  "{device.name} is deep enough to reach the {far}, but isn't in that drawing"
}

// A device on the rear rails may really be one from the front, which a drawing has in the wrong
// rack.
fn check_double_count(views: Views, device: Device) -> Text? {
  if device.rails is :front { return none }
  other = views.front.racks[try views.front_only.get(device.key.name)]
  "{device.name} is only in the rear drawing here, "
    + "and only in the front drawing in {other.name}; counting both"
}

fn about_device(views: Views, rack: Rack, device: Device) -> List<Text?> {
  if not device.is_seen_twice {
    return [check_unseen(device, rack), check_double_count(views, device)]
  }

  front = views.front.sightings[device.key]
  rear = views.rear.sightings[views.across(device.key)]
  compare_facts(device, front.facts, rear.facts) + [compare_places(views, rack, device, rear)]
}

// `index` is the rack's position in the row, and `devices` are those in it.
pub fn find_disagreements(views: Views, index: Size, rack: Rack, devices: [Device]) -> List<Text> {
  claim every device in devices {
    if device.rails is :rear
        and not device.is_seen_twice
        and views.front_only.has(device.key.name) {
      not result.is_empty()
    }
  }

  var found = List<Text>()
  (front, rear) = (views.front.racks[index].depth, views.rear.racks[index].depth)
  if compare("the rack's depth", front, rear, rack.depth, it => "{it} mm") is some(text) {
    found.push("{rack.name}: {text}")
  }

  for device in devices {
    for finding in about_device(views, rack, device) {
      if finding is some(text) { found.push("{rack.name} {device.area.describe()}: {text}") }
    }
  }

  found
}
