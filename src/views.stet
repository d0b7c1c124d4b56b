// Pairs each row's front drawing with its rear drawing.
import unicode
import ./drawing { Drawing }

// Two drawings of the same racks and slots. An index means the same rack in both.
pub type Views { pub readonly front: Drawing, pub readonly rear: Drawing }

fn rack_keys(drawing: Drawing) -> List<Text> {
  drawing.racks.map(rack => unicode.name_key(rack.name))
}

pub fn Views.new(take front: Drawing, take rear: Drawing) -> Views {
  // Racks could be matched by name in any order. But if the order is wrong, there's no telling
  // whether the bays and arrows were mirrored.
  if rack_keys(front) != rack_keys(rear) {
    expected = front.racks.reversed().map(rack => rack.name).join(" | ")
    fail rear.source.mistake("the rear has to show the front's racks in reverse order: {expected}")
  }

  if (front.bottom, front.top) != (rear.bottom, rear.top) {
    fail rear.source.mistake(
      "the rear has slots {rear.bottom} to {rear.top}, but the front has {front.bottom} to {front.top}"
    )
  }

  Views { front, rear }
}

// Returns the rows in the order in which each was first drawn.
pub fn pair_up(take drawings: List<Drawing>) -> List<Views> {
  var rows = Map<Text, List<Drawing>>()
  for drawing in take drawings {
    edit row = rows.get_or_insert(unicode.name_key(drawing.row), [])
    if row.first_where(earlier => earlier.side == drawing.side) is some(earlier) {
      fail drawing.source.mistake(
        "the {drawing.side.name} of row {drawing.row} is already drawn at {earlier.source.describe()}"
      )
    }

    row.push(drawing)
  }

  rows.map((_, row) => {
    first = row[0]
    second = row.get(1)
      else fail first.source.mistake("row {first.row} is only drawn from the {first.side.name}")

    if first.side is :front { Views(first, second) } else { Views(second, first) }
  })
}
