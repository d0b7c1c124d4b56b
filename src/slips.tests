// Mistakes that tests put into good drawings, each with what the refusal has to say.
import random { Rng }
import ./halls { Hall, pick }

// Counted from 0, as the indexes into a hall's files are.
pub data Place { file: Int, line: Int }

pub fn Place.text(self) -> Text { "f{@file}:{@line + 1}" }

pub fn places_where(hall: Hall, is_wanted: fn(Str) -> Bool) -> List<Place> {
  var places = List<Place>()
  for file, lines in hall.files {
    for line, text in lines {
      if is_wanted(text) { places.push(Place { file, line }) }
    }
  }

  places
}

pub fn is_slot_line(line: Str) -> Bool { line.get(0) is some('U' | '0'..='9') }

pub fn is_drawn(line: Str) -> Bool {
  line.starts_with("ROW") or line.starts_with("| R") or is_slot_line(line)
}

// Stands for a byte that isn't UTF-8, which a Text can't hold.
pub const bad_byte = "§"

// A line with a mistake in it, and some words of the message for that mistake.
pub data Slip { line: Text, message: Text }

fn slip(line: Str, message: Str) -> Slip { Slip { line, message } }

// Replaces what's between any two neighboring bars.
fn with_cell(edit rng: Rng, line: Str, cell: Str) -> Text {
  var parts = line.split('|').list()
  parts[rng.between(1, parts.size - 2)] = cell
  parts.join("|")
}

fn slips_in_racks(edit rng: Rng, line: Str) -> List<Slip> {
  [
    slip(line + " R9", "a `|` before and after it"),
    slip("racks " + line, "expected the racks' names"),
    slip(with_cell(edit rng, line, pick(edit rng, ["", "900mm", "X 9cm"])), "the racks' names"),
    slip(with_cell(edit rng, line, "X 0mm"), "a depth can't be 0mm"),
    slip(line + " r0 |", "two racks are called"),
  ]
}

const bad_cells = [
  ("x 9cm", "`9cm` isn't a depth"),
  (": 750mm", "a device's name has to come before `750mm`"),
  ("x 0mm :", "a depth can't be 0mm"),
  ("x 1000000000W", "is too large"),
  ("x 1mm : x 2mm", "x is given two depths"),
  ("x 1W 2W", "x is given two powers"),
  ("x 1W : x 2W", "x is given two powers"),
  ("x 0W : : X 0W", "X is given a power twice"),
  ("x ^ : : x <", "x is given two arrows"),
  ("~~~", "a duct"),
  (": ~ 0mm", "a duct"),
  ("~ 9-8mm :", "a duct"),
  ("~ 9mm 0W", "a duct"),
  ("::::::::::::::::::::::::", "at most 24 bays"),
]

fn slips_in_slot(edit rng: Rng, line: Str) -> List<Slip> {
  (cell, message) = pick(edit rng, bad_cells)
  [
    slip(line + " x", "a `|` before and after it"),
    slip(line + " |", ", but found "),
    slip(line[line.find_or_end('|')..], "expected a slot's number"),
    slip(with_cell(edit rng, line, cell), message),
    slip(with_cell(edit rng, line, cell), message),
  ]
}

pub fn random_slip(edit rng: Rng, line: Str) -> Slip {
  if rng.chance(0.2) {
    return pick(edit rng, [
      slip(line + bad_byte, "the line isn't UTF-8"),
      slip(line + "\u{1b}[2J", "the line has a control character"),
      slip(line + "\u{202e}", "the line has a control character"),
    ])
  }

  if line.starts_with("ROW") { return slip(line + "S", "expected a heading") }
  slips = if is_slot_line(line) {
    slips_in_slot(edit rng, line)
  } else {
    slips_in_racks(edit rng, line)
  }

  pick(edit rng, slips)
}

// All that Unicode counts as the end of a line, apart from LF and CR LF.
pub const other_line_ends = ["\r", "\u{b}", "\u{c}", "\u{85}", "\u{2028}", "\u{2029}"]

// Each has a row's lines with `/` between them, the index of the one that's refused, and the
// reason.
pub const bad_rows = [
  ("ROW Z REAR/| R 9mm |/1 | |", 0, "row Z is only drawn from the rear"),
  ("ROW Z REAR/| R |/1 | |/ROW z REAR/| R |/1 | |", 3, "the rear of row z is already drawn"),
  ("ROW Z REAR/| R | S |/1 | | |/ROW Z FRONT/| R | S |/1 | | |", 0, "in reverse order"),
  ("ROW Z FRONT/| R |/1 | |/ROW Z REAR/| R |/2 | |", 3, "the rear has slots 2 to 2"),
  ("ROW Z REAR/| R |/1 | |/ROW Z FRONT/| R |/1 | |", 3, "the depth of rack R"),
  ("ROW Z FRONT/| R 9mm |/1 | x 0W |/ROW Z REAR/| R |/1 | x |", 2, "the depth of x"),
  ("ROW Z FRONT/| R 9mm |/1 | |/ROW Z REAR/| R |/1 | x 9mm |", 5, "the power of x"),
  ("ROW Z REAR/| R 9mm |/1 | x 9mm |/ROW Z FRONT/| R |/1 | x 5W |", 5, "gives x an arrow"),
  ("ROW Z FRONT/| R 9mm |/1 | x 9mm 0W : : x |/ROW Z REAR/| R |/1 | |", 2, "isn't one rectangle"),
]

// What a typing error may put in place of a few characters.
pub const typos = [
  "",
  " ",
  "|",
  ":",
  "\"",
  "#",
  "~",
  "\n",
  "\r",
  "7",
  "-",
  "v",
  "d1",
  "ROW ",
  "//",
  "é",
  bad_byte,
]
