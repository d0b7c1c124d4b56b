// Chooses the blank panels that close the front of a rack.
import ./drawn
import ./geometry { Area, Number, Span, full_width, openings, whole_span }
import ./inventory { Device, Row, is_inventory_of }
import ./views { Views }

// A panel's height in slots.
pub type Height = Int where it >= 1

spec fn is_open(closed: [Area], slot: Int, x: Int) -> Bool {
  0 <= x < full_width and every area in closed { not area.has(slot, x) }
}

// How many of the panels cover a point.
spec fn layers(panels: [Area], slot: Int, x: Int) -> Int {
  panels.count(panel => panel.has(slot, x))
}

// Covers one opening, by making the panel below it taller if that's allowed.
fn cover(edit panels: List<Area>, slot: Number, span: Span, tallest: Height) {
  claim every at: Int, x: Int {
    layers(panels, at, x) == layers(old panels, at, x) + Int(at == slot and span.has(x))
  }

  claim if (old panels).all(panel => panel.height() <= tallest) {
    panels.all(panel => panel.height() <= tallest)
  }

  below = panels.find_last_where(panel => panel.top == slot - 1 and panel.span == span)
  if below is some(index) and panels[index].height() < tallest {
    panels[index] = Area { bottom: panels[index].bottom, top: slot, span }
  } else {
    panels.push(Area { bottom: slot, top: slot, span })
  }
}

// The panels for the slots from `bottom` to `top`, from the bottom up. `closed` is all that
// already fills the front, in any order, and its areas may overlap.
fn blank_panels(bottom: Number, top: Number, closed: [Area], tallest: Height) -> List<Area> {
  // Each open point is behind exactly one panel, and no other point is behind any.
  claim every slot: Int, x: Int {
    layers(result, slot, x) == Int(bottom <= slot <= top and is_open(closed, slot, x))
  }

  claim result.all(panel => panel.height() <= tallest)

  var panels = List<Area>()
  for slot in bottom..top + 1 {
    spans = openings(whole_span, closed, slot)
    for done, span in spans {
      invariant every at: Int, x: Int {
        layers(panels, at, x)
          == if at == slot {
            spans[..done].count(each => each.has(x))
          } else {
            Int(bottom <= at < slot and is_open(closed, at, x))
          }
      }

      cover(edit panels, slot, span, tallest)
    }
  }

  panels
}

// Whether equipment is in the way of a panel. A device on the rear rails is only in the way if it's
// deep enough to come through to the front.
spec fn has_equipment(row: Row, rack: Size, slot: Int, x: Int) -> Bool {
  any device in row.devices {
    device.rack == rack
      and device.area.has(slot, x)
      and (device.rails is :front or device.depth >= row.racks[rack].depth)
  }
}

pub proof fn equipment_is_as_drawn(row: Row, views: Views, rack: Size) {
  require is_inventory_of(row, views), rack < row.racks.size
  claim every slot: Int, x: Int {
    has_equipment(row, rack, slot, x) == drawn.has_equipment(views, rack, slot, x)
  }

  // Whatever its depth, a device in the front drawing is in the way.
  claim every key: Text, slot: Int, x: Int {
    if drawn.is_in_front(views, key)
        and drawn.is_in_rack(views, key, rack)
        and drawn.is_at(views, key, slot, x) {
      has_equipment(row, rack, slot, x)
    }
  }

  prove every key: Text {
    if drawn.is_drawn(views, key) {
      any device in row.devices { device.key == key }
    }
  }
}

// The panels that one rack still needs.
pub fn close_front(row: Row, rack: Size, tallest: Height) -> List<Area> {
  require rack < row.racks.size

  // No panel covers any equipment.
  claim every slot: Int, x: Int {
    not has_equipment(row, rack, slot, x) or layers(result, slot, x) == 0
  }

  // Each point of the front that has no equipment, fitted blank or duct gets exactly one panel.
  claim every slot: Int, x: Int {
    layers(result, slot, x) == Int(
      row.bottom <= slot <= row.top
        and is_open(row.racks[rack].front_blanks, slot, x)
        and (every duct in row.racks[rack].ducts { not duct.area.has(slot, x) })
        and not has_equipment(row, rack, slot, x)
    )
  }

  claim result.all(panel => panel.height() <= tallest)

  equipment = row.devices
    .filter(device => device.rack == rack and device.reaches(:front, row.racks[rack]))
    .map(device => device.area)
  fitted = row.racks[rack].front_blanks + row.racks[rack].ducts.map(duct => duct.area)
  blank_panels(row.bottom, row.top, fitted + equipment, tallest)
}
