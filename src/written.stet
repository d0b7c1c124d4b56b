// What a drawing's text says, in the terms that the claims on reading it use. None of this is ever
// built. There's a section for each of three rules, and a last one for the steps that keep them.
import unicode
import ./drawing { Drawing, Key }
import ./geometry { Number, Side }
import ./labels { Airflow, Depth, Facts, power_words, read_label }
import ./lines { Line, split_cells }
import ./source { Source }

// No bay has two powers.

spec fn has_at_most_one_power_per_bay(cell: Str, source: Source) -> Bool {
  every bay in cell.split(':').remaining() { power_words(bay, source) <= 1 }
}

pub spec fn line_has_at_most_one_power_per_bay(line: Line, side: Side) -> Bool {
  split_cells(line, side) returns (_, cells)
    and every cell in cells { has_at_most_one_power_per_bay(cell, line.source) }
}

// No device has two nameplates. A nameplate is a bay that writes out a name and a power, so a ditto
// mark is never one.

// Whether a bay of this rack is a nameplate of the device that has this key.
spec fn is_nameplate(bay: Str, side: Side, source: Source, rack: Int, key: Key) -> Bool {
  read_label(bay, side, source) returns :device(mention)
    and mention.name is some(name)
    and unicode.name_key(name) == key.name
    and rack == key.rack
    and mention.facts.watts is not none
}

spec fn nameplates_in_cell(cell: Str, side: Side, source: Source, rack: Int, key: Key) -> Int {
  cell.split(':').remaining().count(bay => is_nameplate(bay, side, source, rack, key))
}

// `cells` has one for each rack, from the first.
spec fn nameplates_in_cells(cells: [Str], side: Side, source: Source, key: Key) -> Int {
  cell = cells.get(key.rack) else return 0
  nameplates_in_cell(cell, side, source, key.rack, key)
}

pub spec fn nameplates_in_line(line: Line, side: Side, key: Key) -> Int {
  if split_cells(line, side) returns (_, cells) {
    nameplates_in_cells(cells, side, line.source, key)
  } else {
    0
  }
}

spec fn has_power(drawing: Drawing, key: Key) -> Bool {
  drawing.sightings.get(key)?.facts.watts is not none
}

// No device has a figure that isn't written in its own rack.

pub type Figure = depth(Depth) | watts(Number) | arrow(Airflow)

spec fn includes(facts: Facts?, figure: Figure) -> Bool {
  match figure {
    :depth(depth) => facts?.depth == depth
    :watts(watts) => facts?.watts == watts
    :arrow(airflow) => facts?.airflow == airflow
  }
}

pub spec fn has_figure(drawing: Drawing, key: Key, figure: Figure) -> Bool {
  includes(drawing.sightings.get(key)?.facts, figure)
}

// Whether a bay writes this figure, after a name or a ditto mark.
spec fn is_in_bay(figure: Figure, bay: Str, side: Side, source: Source) -> Bool {
  read_label(bay, side, source) returns :device(mention) and includes(mention.facts, figure)
}

spec fn is_in_cell(figure: Figure, cell: Str, side: Side, source: Source) -> Bool {
  any bay in cell.split(':').remaining() { is_in_bay(figure, bay, side, source) }
}

pub spec fn is_in_line(figure: Figure, line: Line, side: Side, rack: Int) -> Bool {
  split_cells(line, side) returns (_, cells)
    and cells.get(rack) is some(cell)
    and is_in_cell(figure, cell, side, line.source)
}

// How a drawing keeps to those three rules as it grows, by bays, by cells and by lines. Only a name
// that had no power can get a nameplate, and then it has a power for good.

// Whether `drawing` could be `before` with these bays of one rack added.
pub spec fn follows_bays(
  drawing: Drawing,
  before: Drawing,
  bays: [Str],
  source: Source,
  rack: Int,
) -> Bool {
  side = drawing.side
  (every bay in bays { power_words(bay, source) <= 1 })
    and (every key: Key {
      bays.count(bay => is_nameplate(bay, side, source, rack, key))
        <= Int(has_power(drawing, key)) - Int(has_power(before, key))
    })
    and every key: Key, figure: Figure {
      if has_figure(drawing, key, figure) and not has_figure(before, key, figure) {
        key.rack == rack and any bay in bays { is_in_bay(figure, bay, side, source) }
      }
    }
}

// Whether `drawing` could be `before` with these cells added, one to each of its first racks.
pub spec fn follows_cells(drawing: Drawing, before: Drawing, cells: [Str], source: Source) -> Bool {
  side = drawing.side
  (every cell in cells { has_at_most_one_power_per_bay(cell, source) })
    and (every key: Key {
      nameplates_in_cells(cells, side, source, key)
        <= Int(has_power(drawing, key)) - Int(has_power(before, key))
    })
    and every key: Key, figure: Figure {
      if has_figure(drawing, key, figure) and not has_figure(before, key, figure) {
        cells.get(key.rack) is some(cell) and is_in_cell(figure, cell, side, source)
      }
    }
}

// Whether `drawing` could have been filled in from just these lines.
pub spec fn follows_lines(drawing: Drawing, lines: [Line]) -> Bool {
  side = drawing.side
  (every line in lines { line_has_at_most_one_power_per_bay(line, side) })
    and (every key: Key {
      lines.sum(line => nameplates_in_line(line, side, key)) <= Int(has_power(drawing, key))
    })
    and every key: Key, figure: Figure {
      if has_figure(drawing, key, figure) {
        any line in lines { is_in_line(figure, line, side, key.rack) }
      }
    }
}
