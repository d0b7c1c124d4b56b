// Lemmas that carry what's proved of the inventory over to the drawings.
part of audit

// The panels that are still to be fitted stand for the openings.
proof fn panels_are_openings(panels: [Area], device: Device, views: Views, rack: Int) {
  require is_as_drawn(device, views)
  require every slot: Int, x: Int {
    panels.count(panel => panel.has(slot, x)) == Int(drawn.is_open(views, rack, slot, x))
  }

  claim (any panel in panels { panel.overlaps(device.area) })
    == drawn.is_behind_opening(views, device.key, rack)

  if panels.first_where(panel => panel.overlaps(device.area)) is some(panel) {
    (slot, x) = (max(panel.bottom, device.area.bottom), max(panel.span.left, device.area.span.left))
    prove panel.has(slot, x) and device.area.has(slot, x)
  }
}

proof fn ducting_is_as_drawn(device: Device, rack: Rack, views: Views, index: Int) {
  require is_as_drawn(device, views), is_rack_as_drawn(rack, views, index)
  claim air.has_ducts_all_over(device, rack) == drawn.is_ducted(views, device.key, index)
}

proof fn overlap_is_as_drawn(duct: Duct, device: Device, views: Views) {
  require is_as_drawn(device, views)
  claim duct.area.overlaps(device.area) == drawn.is_behind(views, device.key, duct)

  if duct.area.overlap(device.area) is some(both) {
    prove duct.area.has(both.bottom, both.span.left)
      and device.area.has(both.bottom, both.span.left)
  }
}

proof fn seal_is_as_drawn(duct: Duct, rack: Rack, devices: [Device], views: Views, index: Int) {
  require is_filled_as_drawn(rack, devices, views, index)
  claim air.is_sealed_all_over(duct, rack, devices) == drawn.is_sealed(views, duct, index)

  prove every device in devices {
    device.has_intake(rack) == drawn.has_intake(views, device.key, index)
  }
}

proof fn back_is_as_drawn(device: Device, found: RackAudit, views: Views, index: Int) {
  require has_its_devices(found, views, index), is_as_drawn(device, views)
  claim air.is_closed_all_over(device, found.rack, found.devices)
    == drawn.has_closed_back(views, device.key, index)

  prove every key: Key {
    if drawn.is_in_rack(views, key, index) {
      any other in found.devices { other.key == key }
    }
  }
}

proof fn equipment_is_as_drawn(rack: Rack, devices: [Device], views: Views, index: Int) {
  require is_filled_as_drawn(rack, devices, views, index)
  claim every slot: Int, x: Int {
    has_equipment(rack, devices, slot, x) == drawn.has_equipment(views, index, slot, x)
  }

  // Whatever its depth, a device in the front drawing is in the way.
  claim every key: Key, slot: Int, x: Int {
    if drawn.is_in_front(views, key)
        and drawn.is_in_rack(views, key, index)
        and drawn.is_at(views, key, slot, x) {
      has_equipment(rack, devices, slot, x)
    }
  }

  prove every key: Key {
    if drawn.is_in_rack(views, key, index) {
      any device in devices { device.key == key }
    }
  }
}

proof fn panel_suits_drawing(panel: Panel, found: RackAudit, views: Views, index: Int) {
  require has_its_devices(found, views, index)
  require suits(panel, found.rack, intakes_in(found.rack, found.devices))
  claim suits_its_place(panel, views, index)

  prove every key: Key {
    if drawn.has_intake(views, key, index) {
      any device in intakes_in(found.rack, found.devices) { device.key == key }
    }
  }
}

proof fn panels_suit_drawing(found: RackAudit, views: Views, index: Int) {
  require has_its_devices(found, views, index)
  require every panel in found.panels {
    suits(panel, found.rack, intakes_in(found.rack, found.devices))
  }

  claim every panel in found.panels { suits_its_place(panel, views, index) } by {
    panel_suits_drawing(panel, found, views, index)
  }
}

proof fn names_are_as_drawn(found: RackAudit, views: Views, index: Int) {
  require has_its_devices(found, views, index)
  claim has_its_names(found, views, index)
  claim borrows_nothing(found, views, index)
}

proof fn double_counts_are_as_drawn(found: RackAudit, views: Views, index: Int) {
  require has_its_devices(found, views, index)
  require every device in found.devices {
    if device.rails is :rear
        and not device.is_seen_twice
        and views.front_only.has(device.key.name) {
      not found.disagreements.is_empty()
    }
  }

  claim warns_of_double_counts(found, views, index)

  prove every key: Key {
    if drawn.is_in_rack(views, key, index) {
      any device in found.devices { device.key == key }
    }
  }
}

proof fn collisions_are_as_drawn(found: RackAudit, views: Views, index: Int) {
  require has_its_devices(found, views, index)
  require lists_devices(found.collisions, found.rack, found.devices)
  require lists_ducts(found.collisions, found.rack, found.devices)
  claim has_its_collisions(found, views, index)
  claim has_its_duct_collisions(found, views, index)

  prove every device in found.devices { device.key.rack == index }
  prove every duct in found.rack.ducts, device in found.devices {
    duct.area.overlaps(device.area) == drawn.is_behind(views, device.key, duct)
  } by {
    overlap_is_as_drawn(duct, device, views)
  }
}

proof fn air_is_as_drawn(found: RackAudit, openings: [Area], views: Views, index: Int) {
  require has_its_devices(found, views, index)
  require every slot: Int, x: Int {
    openings.count(area => area.has(slot, x)) == Int(drawn.is_open(views, index, slot, x))
  }

  require found.air_problems.map(problem => problem.device)
    == found.devices.filter(device => air.is_problem(device, found.rack, found.devices))
  require every problem in found.air_problems {
    problem.fault.reaches_cold_aisle()
      == (problem.device.airflow is :rear_to_front
        and air.is_exposed(problem.device, found.rack, openings))
  }

  claim has_its_air_problems(found, views, index)
  claim has_its_hot_air(found, views, index)

  prove every device in found.devices {
    (any opening in openings { opening.overlaps(device.area) })
      == drawn.is_behind_opening(views, device.key, index)
  } by {
    panels_are_openings(openings, device, views, index)
  }

  prove every device in found.devices {
    air.has_ducts_all_over(device, found.rack) == drawn.is_ducted(views, device.key, index)
  } by {
    ducting_is_as_drawn(device, found.rack, views, index)
  }

  prove every device in found.devices {
    air.is_closed_all_over(device, found.rack, found.devices)
      == drawn.has_closed_back(views, device.key, index)
  } by {
    back_is_as_drawn(device, found, views, index)
  }

  prove every duct in found.rack.ducts, device in found.devices {
    duct.area.overlaps(device.area) == drawn.is_behind(views, device.key, duct)
  } by {
    overlap_is_as_drawn(duct, device, views)
  }
}

proof fn holes_are_as_drawn(found: RackAudit, views: Views, index: Int) {
  require has_its_devices(found, views, index)
  require found.holes
    == found.rack.ducts
      .filter(duct => not air.is_sealed_all_over(duct, found.rack, found.devices))
      .sorted_by(duct => duct.area.reading_order())
  claim has_its_holes(found, views, index)

  prove every duct in found.rack.ducts {
    air.is_sealed_all_over(duct, found.rack, found.devices) == drawn.is_sealed(views, duct, index)
  } by {
    seal_is_as_drawn(duct, found.rack, found.devices, views, index)
  }
}
