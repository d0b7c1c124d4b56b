// What a row's two drawings say, in the terms that claims use. None of this is ever built. It's
// kept apart from the inventory, so that the claims are about what was drawn, and not about what
// the program made of it. A device goes by its key in the front drawing, or else in the rear,
// and a rack by its index.
import ./drawing { Drawing, Duct, Key, Sighting }
import ./geometry { covers, full_width }
import ./labels { Airflow }
import ./views { Views }

spec fn from_rear(views: Views, key: Key) -> Sighting? {
  views.rear.sightings.get(views.across(key))
}

pub spec fn is_in_front(views: Views, key: Key) -> Bool { views.front.sightings.has(key) }

pub spec fn is_in_rear(views: Views, key: Key) -> Bool { from_rear(views, key) is not none }

pub spec fn is_drawn(views: Views, key: Key) -> Bool {
  is_in_front(views, key) or is_in_rear(views, key)
}

spec fn has_name(drawing: Drawing, name: Text) -> Bool {
  any key: Key { key.name == name and drawing.sightings.has(key) }
}

spec fn repeats(drawing: Drawing, name: Text) -> Bool {
  any a: Key, b: Key {
    a.name == name
      and b.name == name
      and a.rack != b.rack
      and drawing.sightings.has(a)
      and drawing.sightings.has(b)
  }
}

// Whether either drawing shows this name in several racks.
pub spec fn is_repeated(views: Views, name: Text) -> Bool {
  repeats(views.front, name) or repeats(views.rear, name)
}

// A repeated name is a device in each rack where either drawing has it. Any other name is one
// device, even if the rear drawing has it in another rack.
pub spec fn is_a_device(views: Views, key: Key) -> Bool {
  views.front.sightings.has(key)
    or (views.rear.sightings.has(key)
      and (is_repeated(views, key.name) or not has_name(views.front, key.name)))
}

// Whether these are two devices of one name, each in a rack where just one drawing has that name.
// They'd be one device, if either drawing had it in the wrong rack.
pub spec fn may_be_one_device(views: Views, in_front: Key, in_rear: Key) -> Bool {
  in_front.name == in_rear.name
    and is_a_device(views, in_front)
    and is_a_device(views, in_rear)
    and not views.rear.sightings.has(in_front)
    and not views.front.sightings.has(in_rear)
}

// A device is where the front drawing has it, or else where the rear drawing does.
pub spec fn placing(views: Views, key: Key) -> Sighting? {
  views.front.sightings.get(key) else from_rear(views, key)
}

pub spec fn is_called(views: Views, key: Key, name: Text) -> Bool {
  placing(views, key) is some(seen) and seen.name == name
}

pub spec fn is_in_rack(views: Views, key: Key, rack: Int) -> Bool {
  is_drawn(views, key) and key.rack == rack
}

pub spec fn is_at(views: Views, key: Key, slot: Int, x: Int) -> Bool {
  placing(views, key) is some(seen) and covers(seen.bays, slot, x)
}

// The greater of a device's two depths.
pub spec fn depth(views: Views, key: Key) -> Int {
  max(views.front.sightings.get(key)?.facts.depth else 0, from_rear(views, key)?.facts.depth else 0)
}

pub spec fn has_power(views: Views, key: Key) -> Bool {
  views.front.sightings.get(key)?.facts.watts is not none
    or from_rear(views, key)?.facts.watts is not none
}

// The higher of a device's two powers, and never their sum.
pub spec fn watts(views: Views, key: Key) -> Int {
  max(views.front.sightings.get(key)?.facts.watts else 0, from_rear(views, key)?.facts.watts else 0)
}

// The heat of a row has every device in the front drawing, and the rear's other devices.
pub spec fn total_watts(views: Views) -> Int {
  views.front.sightings.keys().sum(key => watts(views, key))
    + views.rear.sightings.keys()
      .sum(key => if is_in_front(views, views.across(key)) { 0 } else { watts(views, key) })
}

// Whether either drawing gives a device this airflow.
pub spec fn has_arrow(views: Views, key: Key, airflow: Airflow) -> Bool {
  views.front.sightings.get(key)?.facts.airflow == airflow
    or from_rear(views, key)?.facts.airflow == airflow
}

spec fn depth_in(drawing: Drawing, rack: Int) -> Int? {
  Int(try (try drawing.racks.get(rack)).depth)
}

// The lesser of a rack's two depths.
pub spec fn rack_depth(views: Views, rack: Int) -> Int {
  (front, rear) = (depth_in(views.front, rack), depth_in(views.rear, rack))
  if front is some(a) and rear is some(b) { min(a, b) } else { front else rear else 0 }
}

// Whether a device fills a point that's `z` millimeters behind the front rails of a rack.
pub spec fn fills(views: Views, key: Key, rack: Int, slot: Int, x: Int, z: Int) -> Bool {
  start = if is_in_front(views, key) { 0 } else { rack_depth(views, rack) - depth(views, key) }
  is_in_rack(views, key, rack) and is_at(views, key, slot, x) and 0 <= z - start < depth(views, key)
}

pub spec fn share_a_point(views: Views, a: Key, b: Key, rack: Int) -> Bool {
  any slot: Int, x: Int, z: Int {
    fills(views, a, rack, slot, x, z) and fills(views, b, rack, slot, x, z)
  }
}

// Whether equipment comes as far as this point of a rack's front, from either rails.
pub spec fn has_equipment(views: Views, rack: Int, slot: Int, x: Int) -> Bool {
  any key: Key { fills(views, key, rack, slot, x, 0) }
}

pub spec fn ducts(views: Views, rack: Int) -> [Duct] {
  if views.front.racks.get(rack) is some(seen) { seen.ducts } else { [] }
}

spec fn has_duct(views: Views, rack: Int, slot: Int, x: Int) -> Bool {
  any duct in ducts(views, rack) { duct.area.has(slot, x) }
}

pub spec fn is_behind(views: Views, key: Key, duct: Duct) -> Bool {
  any slot: Int, x: Int { duct.area.has(slot, x) and is_at(views, key, slot, x) }
}

// Whether a duct has no room in front of a device, even at its least length.
pub spec fn runs_into(views: Views, duct: Duct, key: Key, rack: Int) -> Bool {
  is_behind(views, key, duct) and duct.lengths.least + depth(views, key) > rack_depth(views, rack)
}

// Whether a point of a rack's front has no equipment, fitted blank or fitted duct.
pub spec fn is_open(views: Views, rack: Int, slot: Int, x: Int) -> Bool {
  views.front.bottom <= slot <= views.front.top
    and 0 <= x < full_width
    and views.front.racks.get(rack) is some(seen)
    and not covers(seen.blanks, slot, x)
    and not has_duct(views, rack, slot, x)
    and not has_equipment(views, rack, slot, x)
}

spec fn reaches_front(views: Views, key: Key, rack: Int) -> Bool {
  is_in_front(views, key) or depth(views, key) >= rack_depth(views, rack)
}

// Whether a duct is at this point of the front, and is long enough for the device.
pub spec fn reaches_at(views: Views, duct: Duct, key: Key, rack: Int, slot: Int, x: Int) -> Bool {
  duct.area.has(slot, x) and duct.lengths.greatest + depth(views, key) >= rack_depth(views, rack)
}

// Whether every point of a device's face is behind a duct that reaches it.
pub spec fn is_ducted(views: Views, key: Key, rack: Int) -> Bool {
  every slot: Int, x: Int {
    if is_at(views, key, slot, x) {
      any duct in ducts(views, rack) { reaches_at(views, duct, key, rack, slot, x) }
    }
  }
}

// Whether a device is on this rack's rear rails, blows front to rear and stops short of the front.
pub spec fn has_intake(views: Views, key: Key, rack: Int) -> Bool {
  is_in_rack(views, key, rack)
    and not reaches_front(views, key, rack)
    and has_arrow(views, key, :front_to_rear)
}

// Whether every point of a duct reaches an intake.
pub spec fn is_sealed(views: Views, duct: Duct, rack: Int) -> Bool {
  every slot: Int, x: Int {
    if duct.area.has(slot, x) {
      any key: Key {
        has_intake(views, key, rack)
          and is_at(views, key, slot, x)
          and reaches_at(views, duct, key, rack, slot, x)
      }
    }
  }
}

// Whether either drawing gives a device a fan that doesn't draw from the cold aisle, straight or
// through ducts.
spec fn has_wrong_fan(views: Views, key: Key, rack: Int) -> Bool {
  has_arrow(views, key, :rear_to_front)
    or has_arrow(views, key, :left_to_right)
    or has_arrow(views, key, :right_to_left)
    or (has_arrow(views, key, :front_to_rear)
      and not reaches_front(views, key, rack)
      and not is_ducted(views, key, rack))
}

// Whether a point of a device's back has a rear blank behind it, or a rear device right against it.
spec fn is_closed_behind(views: Views, key: Key, rack: Int, slot: Int, x: Int) -> Bool {
  (views.rear.racks.get(rack) is some(seen) and covers(seen.blanks, slot, x)) or any other: Key {
    is_in_rack(views, other, rack)
      and not is_in_front(views, other)
      and is_at(views, other, slot, x)
      and depth(views, key) + depth(views, other) == rack_depth(views, rack)
  }
}

pub spec fn has_closed_back(views: Views, key: Key, rack: Int) -> Bool {
  every slot: Int, x: Int {
    if is_at(views, key, slot, x) { is_closed_behind(views, key, rack, slot, x) }
  }
}

// Whether a device on the front rails blows front to rear, and every point of its back is closed.
spec fn has_blocked_exhaust(views: Views, key: Key, rack: Int) -> Bool {
  is_in_front(views, key)
    and has_arrow(views, key, :front_to_rear)
    and has_closed_back(views, key, rack)
}

pub spec fn is_air_problem(views: Views, key: Key, rack: Int) -> Bool {
  has_wrong_fan(views, key, rack) or has_blocked_exhaust(views, key, rack)
}

pub spec fn is_behind_opening(views: Views, key: Key, rack: Int) -> Bool {
  any slot: Int, x: Int { is_at(views, key, slot, x) and is_open(views, rack, slot, x) }
}

// Whether a device blows toward the cold aisle, with nothing in the way of at least some of it.
pub spec fn heats_cold_aisle(views: Views, key: Key, rack: Int) -> Bool {
  has_arrow(views, key, :rear_to_front)
    and (reaches_front(views, key, rack)
      or is_behind_opening(views, key, rack)
      or any duct in ducts(views, rack) { is_behind(views, key, duct) })
}
