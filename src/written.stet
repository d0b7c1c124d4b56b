// What a drawing's text says, in the terms that the claims on reading it use. None of this is ever
// built. There's a section for each of three rules.
import unicode
import ./drawing { Drawing, Key }
import ./geometry { Number, Side }
import ./labels { Airflow, Depth, Facts, power_words, read_label }
import ./lines { Line, split_cells }
import ./source { Source }

// No bay has two powers.

pub spec fn has_at_most_one_power_per_bay(cell: Str, source: Source) -> Bool {
  every bay in cell.split(':').remaining() { power_words(bay, source) <= 1 }
}

pub spec fn line_has_at_most_one_power_per_bay(line: Line, side: Side) -> Bool {
  split_cells(line, side) returns (_, cells)
    and every cell in cells { has_at_most_one_power_per_bay(cell, line.source) }
}

// No device has two nameplates. A nameplate is a bay that writes out a name and a power, so a ditto
// mark is never one.

// Whether a bay of this rack is a nameplate of the device that has this key.
pub spec fn is_nameplate(bay: Str, side: Side, source: Source, rack: Int, key: Key) -> Bool {
  read_label(bay, side, source) returns :device(mention)
    and mention.name is some(name)
    and unicode.name_key(name) == key.name
    and rack == key.rack
    and mention.facts.watts is not none
}

pub spec fn nameplates_in_cell(cell: Str, side: Side, source: Source, rack: Int, key: Key) -> Int {
  cell.split(':').remaining().count(bay => is_nameplate(bay, side, source, rack, key))
}

pub spec fn nameplates_in_line(line: Line, side: Side, key: Key) -> Int {
  if split_cells(line, side) returns (_, cells) and cells.get(key.rack) is some(cell) {
    nameplates_in_cell(cell, side, line.source, key.rack, key)
  } else {
    0
  }
}

pub spec fn has_power(drawing: Drawing, key: Key) -> Bool {
  drawing.sightings.get(key)?.facts.watts is not none
}

// No device has a figure that isn't written in its own rack.

pub type Figure = depth(Depth) | watts(Number) | arrow(Airflow)

spec fn includes(facts: Facts?, figure: Figure) -> Bool {
  match figure {
    :depth(depth) => facts?.depth == depth
    :watts(watts) => facts?.watts == watts
    :arrow(airflow) => facts?.airflow == airflow
  }
}

pub spec fn has_figure(drawing: Drawing, key: Key, figure: Figure) -> Bool {
  includes(drawing.sightings.get(key)?.facts, figure)
}

// Whether a bay writes this figure, after a name or a ditto mark.
spec fn is_in_bay(figure: Figure, bay: Str, side: Side, source: Source) -> Bool {
  read_label(bay, side, source) returns :device(mention) and includes(mention.facts, figure)
}

pub spec fn is_in_cell(figure: Figure, cell: Str, side: Side, source: Source) -> Bool {
  any bay in cell.split(':').remaining() { is_in_bay(figure, bay, side, source) }
}

pub spec fn is_in_line(figure: Figure, line: Line, side: Side, rack: Int) -> Bool {
  split_cells(line, side) returns (_, cells)
    and cells.get(rack) is some(cell)
    and is_in_cell(figure, cell, side, line.source)
}
