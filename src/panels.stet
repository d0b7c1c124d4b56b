// Chooses the panels that close the front of a rack.
import ./geometry { Area, Number, Span, covers, openings }
import ./inventory { Device, Rack }

// A panel's height in slots.
pub type Height = Int where it >= 1

// The duct that comes with a panel, and the one device that it serves.
pub data Feed { length: Int, device: Device }

pub data Panel { area: Area, feed: Feed? = none }

// How many of the panels cover a point.
spec fn layers(panels: [Area], slot: Int, x: Int) -> Int {
  panels.count(panel => panel.has(slot, x))
}

// Covers one opening, by making the panel below it taller if that's allowed.
fn cover(edit panels: List<Area>, slot: Number, span: Span, tallest: Height) {
  claim every at: Int, x: Int {
    layers(panels, at, x) == layers(old panels, at, x) + Int(at == slot and span.has(x))
  }

  claim if (old panels).all(panel => panel.height() <= tallest) {
    panels.all(panel => panel.height() <= tallest)
  }

  below = panels.find_last_where(panel => panel.top == slot - 1 and panel.span == span)
  if below is some(index) and panels[index].height() < tallest {
    panels[index] = Area { bottom: panels[index].bottom, top: slot, span }
  } else {
    panels.push(Area { bottom: slot, top: slot, span })
  }
}

// Divides the openings in `part` of the front among panels of either kind, from the bottom up.
// `closed` is all that already fills the front, in any order, and its areas may overlap.
fn lay_out_panels(part: Area, closed: [Area], tallest: Height) -> List<Area> {
  // Each open point is behind exactly one panel, and no other point is behind any.
  claim every slot: Int, x: Int {
    layers(result, slot, x) == Int(part.has(slot, x) and not covers(closed, slot, x))
  }

  claim result.all(panel => panel.height() <= tallest)

  var panels = List<Area>()
  for slot in part.bottom..part.top + 1 {
    spans = openings(part.span, closed, slot)
    for done, span in spans {
      invariant every at: Int, x: Int {
        layers(panels, at, x)
          == if at == slot {
            spans[..done].count(each => each.has(x))
          } else {
            Int(at < slot and part.has(at, x) and not covers(closed, at, x))
          }
      }

      cover(edit panels, slot, span, tallest)
    }
  }

  panels
}

// A ducted panel is wholly in front of the intake that it serves, and its duct just reaches that. A
// plain one is in front of no part of any.
pub spec fn suits(panel: Panel, rack: Rack, intakes: [Device]) -> Bool {
  if panel.feed is some(feed) {
    intakes.has(feed.device)
      and feed.length + feed.device.depth == rack.depth
      and every slot: Int, x: Int {
        if panel.area.has(slot, x) { feed.device.area.has(slot, x) }
      }
  } else {
    every device in intakes {
      every slot: Int, x: Int { not (panel.area.has(slot, x) and device.area.has(slot, x)) }
    }
  }
}

// Ducted panels for what's open in front of each of `intakes`, and plain ones for the rest.
fn choose_panels(
  front: Area,
  closed: [Area],
  rack: Rack,
  intakes: [Device],
  tallest: Height,
) -> List<Panel> {
  claim every slot: Int, x: Int {
    result.count(panel => panel.area.has(slot, x))
      == Int(front.has(slot, x) and not covers(closed, slot, x))
  }

  claim every panel in result {
    panel.area.height() <= tallest and suits(panel, rack, intakes)
  }

  var panels = List<Panel>(), taken = copy closed
  for at, device in intakes {
    invariant every slot: Int, x: Int {
      panels.count(panel => panel.area.has(slot, x))
        == Int(front.has(slot, x) and covers(taken, slot, x) and not covers(closed, slot, x))
    }

    invariant every slot: Int, x: Int {
      covers(taken, slot, x)
        == (covers(closed, slot, x) or any done in intakes[..at] { done.area.has(slot, x) })
    }

    invariant every panel in panels {
      panel.area.height() <= tallest and suits(panel, rack, intakes)
    }

    face = front.overlap(device.area) else panic("a device is in its rack's slots")
    feed = Feed { length: device.duct_length(rack), device }
    panels.append(lay_out_panels(face, taken, tallest).map(area => Panel { area, feed }))
    taken.push(device.area)
  }

  panels + lay_out_panels(front, taken, tallest).map(area => Panel { area })
}

// Whether equipment is in the way of a panel. A device on the rear rails is only in the way if it's
// deep enough to come through to the front.
pub spec fn has_equipment(rack: Rack, devices: [Device], slot: Int, x: Int) -> Bool {
  any device in devices {
    device.area.has(slot, x) and (device.rails is :front or device.depth >= rack.depth)
  }
}

pub fn intakes_in(rack: Rack, devices: [Device]) -> List<Device> {
  devices.filter(device => device.has_intake(rack))
}

// The panels that a rack still needs, with the ducted ones first. `devices` are those in it, and
// `front` is its whole face.
pub fn close_front(rack: Rack, devices: [Device], front: Area, tallest: Height) -> List<Panel> {
  // Each point of the front that has no equipment, fitted blank or duct gets exactly one panel, and
  // no other point gets any.
  claim every slot: Int, x: Int {
    result.count(panel => panel.area.has(slot, x)) == Int(
      front.has(slot, x)
        and not covers(rack.front_blanks, slot, x)
        and (every duct in rack.ducts { not duct.area.has(slot, x) })
        and not has_equipment(rack, devices, slot, x)
    )
  }

  claim result.all(panel => panel.area.height() <= tallest)
  claim every panel in result { suits(panel, rack, intakes_in(rack, devices)) }

  equipment = devices.filter(device => device.reaches(:front, rack)).map(device => device.area)
  closed = rack.front_blanks + rack.ducts.map(duct => duct.area) + equipment
  choose_panels(front, closed, rack, intakes_in(rack, devices), tallest)
}
