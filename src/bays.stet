// Fills in a drawing's bays. A line has a cell for each rack, and a cell has one or more bays.
part of drawing

// A bay that holds a device, which a ditto mark on the next line may refer to.
data Occupied { span: Span, name: Text }

// The name of the device that fills all of `span` on the line above, in one bay or in several.
fn device_above(above: [Occupied], span: Span) -> Text? {
  uppers = above.filter(it => it.span.left < span.right and span.left < it.span.right)
  name = (try uppers.first()).name
  is_one_device = uppers.all(it => unicode.name_key(it.name) == unicode.name_key(name))
  filled = uppers.sum(it => min(it.span.right, span.right) - max(it.span.left, span.left))
  if is_one_device and filled == span.right - span.left { name } else { none }
}

// A second power could be another supply, or another device with the same name, whose heat would be
// lost. Only a ditto mark may repeat the power of an earlier bay.
fn gives_second_power(mention: Mention, earlier: Facts) -> Bool {
  mention.repeats_power
    or (mention.name is not none and mention.facts.watts is not none and earlier.watts is not none)
}

// Adds one more bay of the device, which is called `name` there.
fn Sighting.add_bay(edit self, name: Str, mention: Mention, bay: Area, source: Source) {
  is_second_power = gives_second_power(mention, @facts)

  // A plainer mistake, such as a different power, is shown ahead of a second power.
  @facts.add(mention.facts, name, source)
  if is_second_power {
    fail source.mistake(
      "{name} is given a power twice: give each device its own name, or write the power once"
    )
  }

  @bays.push(bay)
}

// Adds one slot of one rack from the text of each of its bays, and returns those that hold devices.
fn Drawing.add_cell(
  edit self,
  texts: [Str],
  source: Source,
  rack: Size,
  slot: Number,
  above: [Occupied],
) -> List<Occupied> {
  claim if fails mistake { mistake.source == source }
  claim @side == old @side
  claim if succeeds { written.follows_bays(self, old self, texts, source, rack) }

  if texts.size > max_bays { fail source.mistake("a slot has at most {max_bays} bays") }

  var occupied = List<Occupied>()
  for index, text in texts {
    invariant written.follows_bays(self, old self, texts[..index], source, rack)

    drawn = bay_span(index, texts.size)
    span = if @side is :rear { drawn.mirrored() } else { drawn }
    bay = Area { bottom: slot, top: slot, span }
    match read_label(text, @side, source) {
      :empty => @racks[rack].empty_bays.push(bay)
      :blank => @racks[rack].blanks.push(bay)
      :duct(lengths) => @racks[rack].ducts.push(Duct { area: bay, lengths })
      :device(mention) => {
        name = mention.name
          else device_above(above, span)
          else fail source.mistake("a ditto mark has to be right below one device")

        edit sighting = @sightings.get_or_insert(key_of(name, rack), Sighting { name, source })
        sighting.add_bay(name, mention, bay, source)
        occupied.push(Occupied { span, name })
      }
    }
  }

  occupied
}

// Adds one slot of every rack. `above` has each rack's devices on the line before, and is left with
// those on this one.
fn Drawing.add_line(edit self, line: Line, slot: Number, edit above: List<List<Occupied>>) {
  claim if fails mistake { mistake.source == line.source }
  claim @side == old @side
  claim if succeeds {
    split_cells(line, @side) returns (_, cells)
      and written.follows_cells(self, old self, cells, line.source)
  }

  (_, cells) = split_cells(line, @side)
  if cells.size != @racks.size {
    fail line.source.mistake(
      "expected {@racks.size.with_noun("rack", "racks")}, but found {cells.size}"
    )
  }

  @bottom = min(@bottom, slot)
  @top = max(@top, slot)
  for rack, cell in cells {
    invariant written.follows_cells(self, old self, cells[..rack], line.source)

    above[rack] = @add_cell(cell.split(':').list(), line.source, rack, slot, above[rack])
  }
}
