// Reads text drawings. A rear drawing is mirrored as it's read, so that everything that leaves this
// module, from the order of the racks to the arrows, is as seen from the front.
part bays

import unicode
import ./geometry { Area, Number, Side, Span, bay_span, max_bays }
import ./labels { Airflow, Depth, Facts, Lengths, Mention, read_depth, read_label }
import ./lines { Line, is_heading, is_line_of, split_cells, split_drawings }
import ./source { Mistake, Source }
import ./written { Figure }

// One bay of fitted duct, which runs back from the front rails.
pub data Duct { area: Area, lengths: Lengths }

pub data DrawnRack {
  name: Text,
  depth: Depth?,
  blanks: List<Area> = [],
  ducts: List<Duct> = [],
  empty_bays: List<Area> = [],
}

// Within one rack, a name is one device.
pub data Key {
  name: Text,  // as `unicode.name_key` gives it
  rack: Size,  // an index into the drawing's racks
}

fn key_of(name: Str, rack: Size) -> Key { Key { name: unicode.name_key(name), rack } }

// All that one drawing shows of one device.
pub data Sighting {
  name: Text,
  source: Source,  // its first line
  bays: List<Area> = [],
  facts: Facts = Facts {},
}

// One row of racks, as seen from one aisle.
pub data Drawing {
  row: Text,
  side: Side,
  source: Source,  // its heading
  racks: List<DrawnRack>,
  bottom: Number,
  top: Number,
  sightings: Map<Key, Sighting> = Map(),
}

fn read_heading(line: Line) -> (Text, Side) {
  line.check()
  words = unicode.words(line.text)
  if is_heading(line) and words.size >= 3 {
    side = Side.from_name(words[words.size - 1].lower_ascii())
    if side is some(named) { return (words[1..words.size - 1].join(" "), named) }
  }

  fail line.source.mistake("expected a heading, such as `ROW A FRONT` or `ROW A REAR`")
}

fn read_racks(line: Line, side: Side) -> List<DrawnRack> {
  line.check()
  wrong = line.source.mistake("expected the racks' names, such as `| A1 1000mm | A2 800mm |`")
  (margin, cells) = split_cells(line, side)
  if not margin.is_empty() { fail wrong }

  var racks = List<DrawnRack>(), keys = Set<Text>()
  for cell in cells {
    words = unicode.words(cell)
    if not 1 <= words.size <= 2 or read_depth(words[0], line.source) is not none { fail wrong }
    var rack = DrawnRack { name: words[0], depth: none }
    if words.get(1) is some(word) { rack.depth = read_depth(word, line.source) else fail wrong }
    if not keys.add(unicode.name_key(rack.name)) {
      fail line.source.mistake("two racks are called {rack.name}")
    }

    racks.push(rack)
  }

  racks
}

fn read_slot(line: Line) -> Number {
  line.check()
  margin = unicode.trim(line.text.cut('|').0).lower_ascii()
  if margin.trim_prefix("u").parse_digits(10) is some(n) and Number.of(n) is some(slot) {
    return slot
  }

  fail line.source.mistake("expected a slot's number before the first `|`")
}

// `lines` has the heading, the racks' names and then a line for each slot.
fn read_drawing(lines: [Line]) -> Drawing {
  claim if fails mistake {
    any line in lines { line.source == mistake.source }
  }

  // No two bays of one rack that each have a name and a power are taken for one device.
  claim if succeeds {
    every key: Key {
      lines[2..].sum(line => written.nameplates_in_line(line, result.side, key)) <= 1
    }
  }

  // No bay has two powers.
  claim if succeeds {
    every line in lines[2..] {
      written.line_has_at_most_one_power_per_bay(line, result.side)
    }
  }

  // No device has a depth, a power or an arrow that isn't written in its own rack.
  claim if succeeds {
    every key: Key, figure: Figure {
      if written.has_figure(result, key, figure) {
        any line in lines[2..] { written.is_in_line(figure, line, result.side, key.rack) }
      }
    }
  }

  source = lines[0].source
  (row, side) = read_heading(lines[0])
  if lines.size < 3 {
    // With a flaw in it, one line may really be several.
    for line in lines { line.check() }
    fail source.mistake("a drawing needs a line of racks and at least one slot")
  }

  racks = read_racks(lines[1], side)

  first = read_slot(lines[2])
  var step = -1
  var drawing = Drawing { row, side, source, racks, bottom: first, top: first }
  var above = List.filled(racks.size, List<Occupied>())
  for index, line in lines[2..] {
    invariant written.follows_lines(drawing, lines[2..][..index])

    slot = read_slot(line)
    if index == 1 and slot > first { step = 1 }
    if slot != first + index * step {
      fail line.source.mistake("slot {slot} is out of order: draw each slot once, and skip none")
    }

    drawing.add_line(line, slot, edit above)
  }

  drawing
}

// Reads every drawing in a file. `file` is only used in messages.
pub fn read_drawings(file: Str, contents: [u8]) -> List<Drawing> {
  // A refusal names this file, and one of its lines.
  claim if fails mistake { is_line_of(mistake.source, file, contents) }

  groups = split_drawings(file, contents)
  if groups.is_empty() {
    fail Source { file, line: 1 }.mistake("the file has no drawing")
  }

  groups.map(lines => read_drawing(lines))
}
