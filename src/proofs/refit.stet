// Proves that the listed panels do their job, by comparing a rack's audits before and after they're
// fitted. None of this is ever built.
part of audit

spec fn has_blank(views: Views, rack: Int, slot: Int, x: Int) -> Bool {
  views.front.racks.get(rack) is some(seen) and covers(seen.blanks, slot, x)
}

spec fn has_duct_of(views: Views, rack: Int, lengths: Lengths, slot: Int, x: Int) -> Bool {
  any duct in drawn.ducts(views, rack) { duct.area.has(slot, x) and duct.lengths == lengths }
}

spec fn comes_with(panel: Panel, lengths: Lengths) -> Bool {
  panel.feed is some(feed) and lengths.least == feed.length and lengths.greatest == feed.length
}

// Whether `after` has the devices that `before` has, however their slots are divided into bays.
spec fn has_same_devices(before: Views, after: Views, rack: Int) -> Bool {
  (every key: Key {
    drawn.is_in_rack(after, key, rack) == drawn.is_in_rack(before, key, rack)
      and drawn.is_in_front(after, key) == drawn.is_in_front(before, key)
      and drawn.depth(after, key) == drawn.depth(before, key)
  })
    and (every key: Key, airflow: Airflow {
      drawn.has_arrow(after, key, airflow) == drawn.has_arrow(before, key, airflow)
    })
    and every key: Key, slot: Int, x: Int {
      drawn.is_at(after, key, slot, x) == drawn.is_at(before, key, slot, x)
    }
}

// Whether `after` is `before` with each plain panel drawn as blanks, and each other as ducts.
spec fn is_refitted(before: Views, after: Views, rack: Int, panels: [Panel]) -> Bool {
  (after.front.bottom, after.front.top) == (before.front.bottom, before.front.top)
    and drawn.rack_depth(after, rack) == drawn.rack_depth(before, rack)
    and has_same_devices(before, after, rack)
    and (every slot: Int, x: Int {
      has_blank(after, rack, slot, x)
        == (has_blank(before, rack, slot, x)
          or any panel in panels { panel.area.has(slot, x) and panel.feed is none })
    })
    and every lengths: Lengths, slot: Int, x: Int {
      has_duct_of(after, rack, lengths, slot, x)
        == (has_duct_of(before, rack, lengths, slot, x)
          or any panel in panels { panel.area.has(slot, x) and comes_with(panel, lengths) })
    }
}

// A bay has one label, so this holds of any drawings that were read. That's only tested.
spec fn has_one_rear_device_at_each_point(views: Views, rack: Int) -> Bool {
  every a: Key, b: Key, slot: Int, x: Int {
    if drawn.is_in_rack(views, a, rack)
        and not drawn.is_in_front(views, a)
        and drawn.is_at(views, a, slot, x)
        and drawn.is_in_rack(views, b, rack)
        and not drawn.is_in_front(views, b)
        and drawn.is_at(views, b, slot, x) {
      a == b
    }
  }
}

// The panels of `found` are right for `before`, as `audit` claims, and `after` has them fitted.
spec fn follows_report(before: Views, after: Views, rack: Int, found: RackAudit) -> Bool {
  has_its_panels(found, before, rack)
    and (every panel in found.panels { suits_its_place(panel, before, rack) })
    and before.front.racks.get(rack) is not none
    and is_refitted(before, after, rack, found.panels)
}

proof fn point_is_closed(
  before: Views,
  after: Views,
  rack: Int,
  found: RackAudit,
  slot: Int,
  x: Int,
) {
  require follows_report(before, after, rack, found)
  claim not drawn.is_open(after, rack, slot, x)

  if drawn.ducts(before, rack).first_where(duct => duct.area.has(slot, x)) is some(duct) {
    // A duct that was fitted before is still there.
    prove has_duct_of(after, rack, duct.lengths, slot, x)
  } else if found.panels.first_where(panel => panel.area.has(slot, x)) is some(panel) {
    if panel.feed is some(feed) {
      prove has_duct_of(after, rack, Lengths { least: feed.length, greatest: feed.length }, slot, x)
    }
  }
}

// Nothing is open, so the next report has no panel.
pub proof fn refit_leaves_no_opening(before: Views, after: Views, rack: Int, found: RackAudit) {
  require follows_report(before, after, rack, found)
  claim every slot: Int, x: Int { not drawn.is_open(after, rack, slot, x) } by {
    point_is_closed(before, after, rack, found, slot, x)
  }
}

// Wherever a duct has no room for its length, that duct was there before.
pub proof fn refit_adds_no_collision(
  before: Views,
  after: Views,
  rack: Int,
  found: RackAudit,
  lengths: Lengths,
  slot: Int,
  x: Int,
) {
  require follows_report(before, after, rack, found),
    has_one_rear_device_at_each_point(before, rack)
  require has_duct_of(after, rack, lengths, slot, x),
    not has_duct_of(before, rack, lengths, slot, x)
  claim lengths.least <= drawn.rack_depth(after, rack)
  claim every key: Key {
    if drawn.is_in_rack(after, key, rack) and drawn.is_at(after, key, slot, x) {
      lengths.least + drawn.depth(after, key) <= drawn.rack_depth(after, rack)
    }
  }

  prove any panel in found.panels { panel.area.has(slot, x) and comes_with(panel, lengths) }
  prove drawn.is_open(before, rack, slot, x)
}

proof fn point_is_fed(
  before: Views,
  after: Views,
  rack: Int,
  found: RackAudit,
  key: Key,
  slot: Int,
  x: Int,
) {
  require follows_report(before, after, rack, found),
    has_one_rear_device_at_each_point(before, rack)
  require drawn.has_intake(before, key, rack),
    drawn.is_at(before, key, slot, x),
    drawn.is_open(before, rack, slot, x)
  claim any duct in drawn.ducts(after, rack) { drawn.reaches_at(after, duct, key, rack, slot, x) }

  prove found.panels.count(panel => panel.area.has(slot, x)) == 1
  prove any panel in found.panels { panel.area.has(slot, x) }

  if found.panels.first_where(panel => panel.area.has(slot, x)) is some(panel)
      and panel.feed is some(feed) {
    // Only one intake is at this point, so the panel serves this one.
    prove feed.device.key == key
    prove has_duct_of(after, rack, Lengths { least: feed.length, greatest: feed.length }, slot, x)
  }
}

// An intake that was wholly open is no longer a problem.
pub proof fn refit_feeds_open_intakes(
  before: Views,
  after: Views,
  rack: Int,
  found: RackAudit,
  key: Key,
) {
  require follows_report(before, after, rack, found),
    has_one_rear_device_at_each_point(before, rack)
  require drawn.has_intake(before, key, rack)
  require every slot: Int, x: Int {
    if drawn.is_at(before, key, slot, x) { drawn.is_open(before, rack, slot, x) }
  }

  claim not drawn.is_air_problem(after, key, rack)

  prove every slot: Int, x: Int {
    if drawn.is_at(after, key, slot, x) {
      any duct in drawn.ducts(after, rack) { drawn.reaches_at(after, duct, key, rack, slot, x) }
    }
  } by {
    point_is_fed(before, after, rack, found, key, slot, x)
  }
}
