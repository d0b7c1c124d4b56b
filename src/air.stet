// Checks where each device draws and expels air. The front faces the cold aisle.
import ./drawing { Duct }
import ./geometry { Area, covers }
import ./inventory { Device, Rack }

pub type Fault =
  | heats_cold_aisle
  | heats_cold_aisle_through_opening
  | heats_cold_aisle_through_duct
  | blows_forward  // at a closed part of the front, though the air may get out another way
  | draws_exhaust(from: Text)
  | draws_through_opening
  | draws_from_inside
  | needs_duct(length: Int)  // the ducts in front of it are too short, or leave part of it out
  | blows_sideways
  | blows_at_closed_rear

pub data AirProblem { device: Device, fault: Fault }

pub fn Fault.reaches_cold_aisle(self) -> Bool {
  self is :heats_cold_aisle | :heats_cold_aisle_through_opening | :heats_cold_aisle_through_duct
}

fn Fault.describe(self) -> Text {
  match self {
    :heats_cold_aisle => "draws from the hot aisle and blows hot air into the cold aisle"
    :heats_cold_aisle_through_opening => "blows hot air into the cold aisle through an open slot"
    :heats_cold_aisle_through_duct => "blows hot air into the cold aisle through a duct"
    :blows_forward => "blows hot air toward the cold aisle, from behind a closed part of the front"
    :draws_exhaust(from) => "draws in the hot air behind {from}"
    :draws_through_opening =>
      "draws cold air through an open slot, and needs a duct once that's closed"
    :draws_from_inside => "draws air from inside the rack, since the front is closed"
    :needs_duct(length) =>
      "draws air from inside the rack, and needs a {length} mm duct across its whole face"
    :blows_sideways => "draws and expels air at the sides of the rack, and not in the aisles"
    :blows_at_closed_rear => "expels air inside the rack, since the rear is closed"
  }
}

pub fn AirProblem.describe(self, rack: Rack) -> Text {
  "{rack.name} {@device.area.describe()}: {@device.name} {@fault.describe()}"
}

// Whether a duct is long enough for a device that's behind it.
fn reaches(duct: Duct, device: Device, rack: Rack) -> Bool {
  duct.lengths.greatest >= device.duct_length(rack)
}

pub spec fn has_ducts_all_over(device: Device, rack: Rack) -> Bool {
  every slot: Int, x: Int {
    if device.area.has(slot, x) {
      any duct in rack.ducts {
        duct.area.has(slot, x) and duct.lengths.greatest + device.depth >= rack.depth
      }
    }
  }
}

fn is_ducted(device: Device, rack: Rack) -> Bool {
  claim result == has_ducts_all_over(device, rack)

  device.area.is_covered_by(
    rack.ducts.filter(duct => reaches(duct, device, rack)).map(duct => duct.area)
  )
}

pub spec fn is_closed_all_over(device: Device, rack: Rack, devices: [Device]) -> Bool {
  every slot: Int, x: Int {
    if device.area.has(slot, x) {
      covers(rack.rear_blanks, slot, x) or any other in devices {
        other.area.has(slot, x)
          and other.rails is :rear
          and device.depth + other.depth == rack.depth
      }
    }
  }
}

// Whether rear blanks, and rear devices right against it, close all of a front device's back.
fn has_closed_back(device: Device, rack: Rack, devices: [Device]) -> Bool {
  claim result == is_closed_all_over(device, rack, devices)

  blanks = rack.rear_blanks.filter(blank => blank.overlaps(device.area))
  touching = devices
    .filter(
      other => other.rails is :rear
        and device.depth + other.depth == rack.depth
        and other.area.overlaps(device.area)
    )
    .map(other => other.area)
  device.area.is_covered_by(blanks + touching)
}

// `devices` are all of those in the rack, and `openings` are the open parts of its front.
fn fault_of(device: Device, rack: Rack, devices: [Device], openings: [Area]) -> Fault? {
  // A fan is only right if it draws from the cold aisle, straight or through ducts, and its air can
  // get out.
  claim (result is none)
    == (device.airflow is :no_fan
      or (device.airflow is :front_to_rear
        and (device.reaches(:front, rack) or has_ducts_all_over(device, rack))
        and not has_blocked_exhaust(device, rack, devices)))

  is_at_front = device.reaches(:front, rack)
  is_behind_opening = openings.any(opening => opening.overlaps(device.area))
  is_behind_duct = rack.ducts.any(duct => duct.area.overlaps(device.area))
  match device.airflow {
    :no_fan => none
    :left_to_right | :right_to_left => :blows_sideways
    :rear_to_front if is_at_front => :heats_cold_aisle
    :rear_to_front if is_behind_opening => :heats_cold_aisle_through_opening
    :rear_to_front if is_behind_duct => :heats_cold_aisle_through_duct
    :rear_to_front => :blows_forward
    :front_to_rear if device.rails is :front and has_closed_back(device, rack, devices) =>
      :blows_at_closed_rear
    :front_to_rear if is_at_front or is_ducted(device, rack) => none
    :front_to_rear => {
      ahead =
        devices.first_where(other => warms_air_behind(other) and other.area.overlaps(device.area))
      if ahead is some(other) { return :draws_exhaust(other.name) }
      if is_behind_opening { return :draws_through_opening }
      if is_behind_duct { :needs_duct(device.duct_length(rack)) } else { :draws_from_inside }
    }
  }
}

// Whether a device is on the front rails and warms the air behind it, with a fan or without one.
fn warms_air_behind(device: Device) -> Bool {
  device.rails is :front and device.watts > 0 and device.airflow is :front_to_rear | :no_fan
}

pub spec fn has_wrong_fan(device: Device, rack: Rack) -> Bool {
  match device.airflow {
    :no_fan => false
    :front_to_rear =>
      device.rails is :rear and device.depth < rack.depth and not has_ducts_all_over(device, rack)
    :rear_to_front | :left_to_right | :right_to_left => true
  }
}

pub spec fn has_blocked_exhaust(device: Device, rack: Rack, devices: [Device]) -> Bool {
  device.rails is :front
    and device.airflow is :front_to_rear
    and is_closed_all_over(device, rack, devices)
}

pub spec fn is_problem(device: Device, rack: Rack, devices: [Device]) -> Bool {
  has_wrong_fan(device, rack) or has_blocked_exhaust(device, rack, devices)
}

pub spec fn is_exposed(device: Device, rack: Rack, openings: [Area]) -> Bool {
  device.rails is :front
    or device.depth >= rack.depth
    or (any opening in openings { opening.overlaps(device.area) })
    or any duct in rack.ducts { duct.area.overlaps(device.area) }
}

pub fn find_air_problems(rack: Rack, devices: [Device], openings: [Area]) -> List<AirProblem> {
  // Every device that blows toward the cold aisle is listed, wherever it's mounted. This follows
  // from the next claim today. It stays because it's the harm that matters most, and doesn't go
  // through `is_problem`, so it would catch an exception that's added there by mistake.
  claim every device in devices {
    if device.airflow is :rear_to_front { result.any(problem => problem.device == device) }
  }

  // So is any other fan that doesn't draw from there or is blocked, each once, and nothing else.
  claim result.map(problem => problem.device)
    == devices.filter(device => is_problem(device, rack, devices))

  // A device is said to heat the cold aisle just when it blows forward with nothing in the way.
  claim every problem in result {
    problem.fault.reaches_cold_aisle()
      == (problem.device.airflow is :rear_to_front and is_exposed(problem.device, rack, openings))
  }

  var problems = List<AirProblem>()
  for device in devices {
    if fault_of(device, rack, devices, openings) is some(fault) {
      problems.push(AirProblem { device, fault })
    }
  }

  problems
}

pub spec fn is_sealed_all_over(duct: Duct, rack: Rack, devices: [Device]) -> Bool {
  every slot: Int, x: Int {
    if duct.area.has(slot, x) {
      any device in devices {
        device.area.has(slot, x)
          and device.has_intake(rack)
          and duct.lengths.greatest + device.depth >= rack.depth
      }
    }
  }
}

fn is_sealed(duct: Duct, rack: Rack, devices: [Device]) -> Bool {
  claim result == is_sealed_all_over(duct, rack, devices)

  intakes = devices
    .filter(
      device => device.area.overlaps(duct.area)
        and device.has_intake(rack)
        and reaches(duct, device, rack)
    )
    .map(device => device.area)
  duct.area.is_covered_by(intakes)
}

// The ducts that are holes in the front, since some point of each reaches no intake. They're in
// reading order.
pub fn find_holes(rack: Rack, devices: [Device]) -> List<Duct> {
  claim result == rack.ducts
    .filter(duct => not is_sealed_all_over(duct, rack, devices))
    .sorted_by(duct => duct.area.reading_order())

  rack.ducts
    .filter(duct => not is_sealed(duct, rack, devices))
    .sorted_by(duct => duct.area.reading_order())
}

pub fn describe_hole(duct: Duct, rack: Rack) -> Text {
  "{rack.name} {duct.area.describe()}: duct isn't sealed to an intake"
}
