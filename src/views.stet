// Pairs each row's front drawing with its rear drawing, and each device's two sightings.
import unicode
import ./drawing { Drawing, Key }

// Two drawings of the same racks and slots. An index means the same rack in both. `strays` leads
// from each of a stray's two keys to the other.
pub type Views {
  pub readonly front: Drawing,
  pub readonly rear: Drawing,
  strays: Map<Key, Key>,
  pub readonly front_only: Map<Text, Size>,  // the leftmost rack where just the front has a name
}
  claim @front.side is :front and @rear.side is :rear
  claim unicode.name_key(@front.row) == unicode.name_key(@rear.row)
  claim @front.bottom == @rear.bottom and @front.top == @rear.top
  claim @front.racks.map(rack => unicode.name_key(rack.name))
    == @rear.racks.map(rack => unicode.name_key(rack.name))
  claim are_strays(@strays, @front, @rear)
  claim has_front_only_names(@front_only, @front, @rear)

// Whether the drawing has this name in this rack, and in no other.
spec fn has_only(drawing: Drawing, key: Key) -> Bool {
  drawing.sightings.has(key) and every other: Key {
    if other.name == key.name and drawing.sightings.has(other) { other == key }
  }
}

// A stray is a name that each drawing has in just one rack, but not in the same one. That's one
// device, which one side has in the wrong place.
spec fn is_stray(front: Drawing, rear: Drawing, in_front: Key, in_rear: Key) -> Bool {
  in_front.name == in_rear.name
    and in_front.rack != in_rear.rack
    and has_only(front, in_front)
    and has_only(rear, in_rear)
}

spec fn are_strays(strays: Map<Key, Key>, front: Drawing, rear: Drawing) -> Bool {
  every a: Key, b: Key {
    (strays.get(a) == b) == (is_stray(front, rear, a, b) or is_stray(front, rear, b, a))
  }
}

spec fn has_front_only_names(racks: Map<Text, Size>, front: Drawing, rear: Drawing) -> Bool {
  every key: Key {
    if front.sightings.has(key) and not rear.sightings.has(key) { racks.has(key.name) }
  }
}

spec fn Views.has(self, drawing: Drawing) -> Bool {
  identical(@front, drawing) or identical(@rear, drawing)
}

// The key under which the other drawing would have the same device. It's the same key, unless the
// device is a stray.
pub fn Views.across(self, key: Key) -> read Key { @strays.get(key) else key }

// Each name's rack, or none if the drawing has it in several.
fn sole_racks(drawing: Drawing) -> Map<Str, Size?> {
  claim every key: Key {
    (result.get(key.name) is some(some(rack)) and rack == key.rack) == has_only(drawing, key)
  }

  var racks = Map<Str, Size?>()
  for key, _ in drawing.sightings {
    invariant every done: Key {
      if drawing.sightings.has(done) and not _rest.has(done) {
        racks.get(done.name) is some(rack) and (rack is none or rack == done.rack)
      }
    }

    invariant every name, rack in racks {
      if rack is some(sole) {
        drawing.sightings.has(Key { name, rack: sole })
      } else {
        every it: Key {
          if it.name == name { not has_only(drawing, it) }
        }
      }
    }

    edit rack = racks.get_or_insert(key.name, key.rack)
    if rack != key.rack { rack = none }
  }

  racks
}

fn find_strays(front: Drawing, rear: Drawing) -> Map<Key, Key> {
  claim are_strays(result, front, rear)

  front_racks = sole_racks(front)
  rear_racks = sole_racks(rear)
  var strays = Map<Key, Key>()
  for name, in_front in front_racks {
    invariant every a: Key, b: Key {
      (strays.get(a) == b)
        == (not _rest.has(a.name) and (is_stray(front, rear, a, b) or is_stray(front, rear, b, a)))
    }

    if in_front is some(a) and rear_racks.get(name) is some(some(b)) and a != b {
      strays[Key { name, rack: a }] = Key { name, rack: b }
      strays[Key { name, rack: b }] = Key { name, rack: a }
    }
  }

  strays
}

fn find_front_only(front: Drawing, rear: Drawing) -> Map<Text, Size> {
  claim has_front_only_names(result, front, rear)

  var racks = Map<Text, Size>()
  for key, _ in front.sightings {
    invariant every done: Key {
      if front.sightings.has(done) and not _rest.has(done) and not rear.sightings.has(done) {
        racks.has(done.name)
      }
    }

    if rear.sightings.has(key) { continue }
    edit rack = racks.get_or_insert(key.name, key.rack)
    rack = min(rack, key.rack)
  }

  racks
}

fn rack_keys(drawing: Drawing) -> List<Text> {
  drawing.racks.map(rack => unicode.name_key(rack.name))
}

pub fn Views.new(take front: Drawing, take rear: Drawing) -> Views {
  proved require front.side is :front and rear.side is :rear
  proved require unicode.name_key(front.row) == unicode.name_key(rear.row)

  // Racks could be matched by name in any order. But if the order is wrong, there's no telling
  // whether the bays and arrows were mirrored.
  if rack_keys(front) != rack_keys(rear) {
    expected = front.racks.reversed().map(rack => rack.name).join(" | ")
    fail rear.source.mistake("the rear has to show the front's racks in reverse order: {expected}")
  }

  if (front.bottom, front.top) != (rear.bottom, rear.top) {
    fail rear.source.mistake(
      "the rear has slots {rear.bottom} to {rear.top}, but the front has {front.bottom} to {front.top}"
    )
  }

  strays = find_strays(front, rear)
  front_only = find_front_only(front, rear)
  Views { front, rear, strays, front_only }
}

// The drawings of the row that has this key, with at most one from each side.
spec fn is_one_row(row: [Drawing], key: Text) -> Bool {
  1 <= row.size <= 2
    and (row.size == 1 or row[0].side != row[1].side)
    and every drawing in row { unicode.name_key(drawing.row) == key }
}

fn pair(row: [Drawing]) -> Views {
  proved require row.size > 0 and is_one_row(row, unicode.name_key(row[0].row))
  claim if succeeds {
    row.size == 2 and every drawing in row { result.has(drawing) }
  }

  first = row[0]
  second = row.get(1)
    else fail first.source.mistake("row {first.row} is only drawn from the {first.side.name}")

  if first.side is :front { Views(first, second) } else { Views(second, first) }
}

// Returns the rows in the order in which each was first drawn.
pub fn pair_up(take drawings: List<Drawing>) -> List<Views> {
  // No drawing is dropped.
  claim if succeeds {
    every drawing in old drawings {
      any row in result { row.has(drawing) }
    }
  }

  // And none is used twice.
  claim if succeeds { 2 * result.size == (old drawings).size }

  var rows = Map<Text, List<Drawing>>()
  for at, drawing in take drawings {
    invariant every key, row in rows { is_one_row(row, key) }
    invariant rows.values().sum(row => row.size) == at
    invariant every earlier in (old drawings)[..at] {
      rows.get(unicode.name_key(earlier.row)) is some(row)
        and any it in row { identical(it, earlier) }
    }

    edit row = rows.get_or_insert(unicode.name_key(drawing.row), [])
    if row.first_where(earlier => earlier.side == drawing.side) is some(earlier) {
      fail drawing.source.mistake(
        "the {drawing.side.name} of row {drawing.row} is already drawn at {earlier.source.describe()}"
      )
    }

    row.push(drawing)
  }

  var pairs = List<Views>()
  for _, row in rows {
    invariant pairs.size + _rest.size() == rows.size
    invariant every key, done in rows {
      _rest.has(key)
        or (done.size == 2 and every it in done {
          any views in pairs { views.has(it) }
        })
    }

    pairs.push(pair(row))
  }

  prove every row in rows.values() { row.size == 2 }
  pairs
}
