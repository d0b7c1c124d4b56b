import random
import ./geometry { full_width }
import ./halls { Air, Content, Sheet, columns, random_plan }
import ./labels { Airflow }

fn read_one(text: Str) -> Drawing { read_drawings("f", text)[0] }

fn Drawing.places(self) -> List<Text> {
  @sightings.map((key, seen) => {
    "{seen.name} {@racks[key.rack].name} {seen.bays.map(bay => bay.describe()).join(", ")}"
  })
}

fn refusal(text: Str) -> Text {
  _ = read_drawings("f", text) catch e { return e.describe() }
  "accepted"
}

const grid = "| A1 900mm | A2 |\n3 | web 700mm | a : b |\n2 | \" 300W | ## |\n1 | | : B |\n"

test "a front drawing is read as it's drawn" {
  drawing = read_one("ROW Hall 2 FRONT\n{grid}")
  expect (drawing.row, drawing.side, drawing.bottom, drawing.top) == ("Hall 2", :front, 1, 3)
  expect drawing.racks.map(rack => (rack.name, rack.depth)) == [("A1", 900), ("A2", none)]
  expect drawing.places()
    == ["web A1 U3, U2", "a A2 U3 (left 1/2)", "b A2 U3 (right 1/2), U1 (right 1/2)"]
  expect drawing.sightings[key_of("web", 0)].facts == Facts { depth: 700, watts: 300 }
  expect drawing.racks[1].blanks.map(bay => bay.describe()) == ["U2"]
  expect drawing.racks[1].empty_bays.map(bay => bay.describe()) == ["U1 (left 1/2)"]
}

test "a rear drawing's racks and bays are mirrored" {
  drawing = read_one("row A rear\n{grid}")
  expect drawing.racks.map(rack => rack.name) == ["A2", "A1"]
  expect drawing.places()
    == ["a A2 U3 (right 1/2)", "b A2 U3 (left 1/2), U1 (left 1/2)", "web A1 U3, U2"]
}

test "borders, comments and Windows line ends are skipped, and slots may count upward" {
  text = "\u{feff}// May\r\nROW A FRONT\r\n +==+\r\n | R |\r\n\r\nU1 | a |\r\n|--|\r\nU2 | \" |\r\n"
  expect read_one(text).places() == ["a R U1, U2"]
}

test "a border that's lined up with tabs is skipped" {
  expect refusal("ROW A FRONT\n|\tR\t|\n|\t---\t|\n1 |\ta\t|") == "accepted"
}

test "a ditto mark may be below several bays of one device" {
  drawing = read_one("ROW A FRONT\n| R |\n2 | a : A : b : b |\n1 | \" : \" |")
  expect drawing.sightings[key_of("a", 0)].bays.last()?.describe() == "U1 (left 1/2)"
  expect drawing.sightings[key_of("b", 0)].bays.last()?.describe() == "U1 (right 1/2)"
}

test "each bay of duct stands alone, and isn't a device" {
  drawing = read_one("ROW A FRONT\n| R |\n2 | ~ 9mm : ~ 9mm |\n1 | ~~~ 5-7mm |")
  expect drawing.sightings.is_empty()
  expect drawing.racks[0].ducts.map(
    it => (it.area.describe(), it.lengths.least, it.lengths.greatest)
  ) == [("U2 (left 1/2)", 9, 9), ("U2 (right 1/2)", 9, 9), ("U1", 5, 7)]
}

test "a file may hold several drawings" {
  drawings = read_drawings("f", "ROW A FRONT\n{grid}ROW A REAR\n{grid}")
  expect drawings.map(drawing => (drawing.side, drawing.source.line)) == [(:front, 1), (:rear, 6)]
}

test refusal {
  ""                   => "f:1: the file has no drawing"
  "\n| R |"            => "f:2: expected a heading, such as `ROW A FRONT` or `ROW A REAR`"
  "ROW A SIDE"         => "f:1: expected a heading, such as `ROW A FRONT` or `ROW A REAR`"
  "ROW A FRONT\n| R |" => "f:1: a drawing needs a line of racks and at least one slot"
}

fn racks_refusal(racks: Str) -> Text { refusal("ROW A FRONT\n{racks}\n1 | | |") }

test racks_refusal {
  "2 | a | b |"   => "f:2: expected the racks' names, such as `| A1 1000mm | A2 800mm |`"
  "| R 9cm | S |" => "f:2: expected the racks' names, such as `| A1 1000mm | A2 800mm |`"
  "| 900mm | S |" => "f:2: expected the racks' names, such as `| A1 1000mm | A2 800mm |`"
  "| R | r |"     => "f:2: two racks are called r"
  "| R | S"       => "f:2: expected each rack to have a `|` before and after it"
}

fn slots_refusal(slots: Str) -> Text { refusal("ROW A FRONT\n| R | S |\n{slots}") }

test slots_refusal {
  "| a | b |"                   => "f:3: expected a slot's number before the first `|`"
  "1 | a |"                     => "f:3: expected 2 racks, but found 1"
  "3 | | |\n1 | | |"            => "f:4: slot 1 is out of order: draw each slot once, and skip none"
  "1 | | |\n1 | | |"            => "f:4: slot 1 is out of order: draw each slot once, and skip none"
  "1 | a | A |"                 => "accepted"
  "2 | a 1W | |\n1 | \" 2W | |" => "f:4: a is given two powers"
  "2 | a : b | |\n1 | \" | |"   => "f:4: a ditto mark has to be right below one device"
  "2 | a : : a | |\n1 | \" | |" => "f:4: a ditto mark has to be right below one device"
  "2 | a : ## | |\n1 | \" | |"  => "f:4: a ditto mark has to be right below one device"
  "2 | a | |\n1 | | \" |"       => "f:4: a ditto mark has to be right below one device"
  "2 | ~ 9mm | |\n1 | \" | |"   => "f:4: a ditto mark has to be right below one device"
  "1 | a\u{1b}[2J | |"          => "f:3: the line has a control character"
  "1 | {":".repeat(23)} | |"    => "accepted"
  "1 | {":".repeat(24)} | |"    => "f:3: a slot has at most 24 bays"
}

test "a bay with a second power and another mistake is refused for the other" {
  expect slots_refusal("2 | a 1W | |\n1 | a 2W | |") == "f:4: a is given two powers"
  expect slots_refusal("2 | a 1W | |\n1 | {each("a", `"`)} 2W 2W | |")
    == "f:4: a is given two powers"
  expect slots_refusal("1 | a 1W 1W 2W | |") == "f:3: a is given two powers"
  expect slots_refusal("2 | a 1W 1mm | |\n1 | a 1W 2mm | |") == "f:4: a is given two depths"
  expect slots_refusal("2 | a 1W ^ | |\n1 | a 1W v | |") == "f:4: a is given two arrows"
}

test "each rack has its own device of a name, with its own spelling, figures and ditto marks" {
  drawing = read_one("ROW A FRONT\n| R | S |\n2 | a 1W 5mm | A 2W |\n1 | \" ^ | \" 2W |")
  expect drawing.places() == ["a R U2, U1", "A S U2, U1"]
  expect drawing.sightings.values().map(seen => seen.facts)
    == [Facts { depth: 5, watts: 1, airflow: :front_to_rear }, Facts { watts: 2 }]
}

test "a second power is refused at its own bay, though the two bays don't touch" {
  expect slots_refusal("3 | a 1W | |\n2 | | |\n1 | a 1W | |")
    .starts_with("f:5: a is given a power twice")
}

test "a row with CR line ends isn't taken for part of the comment above it" {
  row = "// Row B\rROW B FRONT\r| R 900mm |\r1 | a 500mm 900W v |"
  expect slots_refusal("1 | | |\n{row}") == "f:4: the line has a control character"
}

test "of two mistakes, the one on the earlier line is shown" {
  later = each("x | | |", "1 | a\u{7} | |", "1 | | |\nROW B\u{7} FRONT")
  expect slots_refusal("2 | a 0mm | |\n{later}") == "f:3: a depth can't be 0mm"
  expect read_drawings("f", concat(["ROW A\n", [0xe9]])) fails Mistake {
    source: Source { line: 1, .. },
    ..,
  }
}

// The bays of one rack that hold `content`, as seen from the front.
fn areas_of(sheet: Sheet, rack: Int, content: Content) -> List<Area> {
  column = full_width / columns
  sheet.bays.filter(bay => bay.place.rack == rack and bay.content == content).map(bay => Area {
    bottom: bay.place.bottom,
    top: bay.place.top,
    span: Span { left: bay.place.left * column, right: bay.place.right * column },
  })
}

table airflow_for(air: Air) -> Airflow {
  :backward  => :front_to_rear
  :forward   => :rear_to_front
  :rightward => :left_to_right
  :leftward  => :right_to_left
  :still     => :no_fan
}

test "from either aisle, every rack, bay and arrow is read as seen from the front" (seed: u64) {
  var rng = random.new(seed)
  plan = random_plan(edit rng, "A")
  for sheet in [plan.front, plan.rear] {
    drawing = read_one(sheet.lines.join("\n"))
    expect (drawing.bottom, drawing.top, drawing.racks.size) == (plan.bottom, plan.top, plan.racks)
    for index, rack in drawing.racks {
      expect (rack.name, rack.depth) == ("R{index}", sheet.rack_depths[index])
      expect rack.blanks == areas_of(sheet, index, :blank)
      expect rack.empty_bays == areas_of(sheet, index, :open)
      expect rack.ducts.size
        == sheet.bays.count(it => it.place.rack == index and it.content is :duct(_, _))
      for duct in rack.ducts {
        content = Content.duct(duct.lengths.least, duct.lengths.greatest)
        expect rack.ducts.filter(it => it.lengths == duct.lengths).map(it => it.area)
          == areas_of(sheet, index, content)
      }
    }

    expect drawing.sightings.size == sheet.figures.size
    for id, figures in sheet.figures {
      rack = sheet.rack_of(id) else panic("a device with figures is drawn")
      seen = drawing.sightings[key_of(sheet.name_of(id), rack)]
      expect seen.bays == areas_of(sheet, rack, :device(id))
      expect (seen.facts.depth, seen.facts.watts) == (figures.depth, figures.watts)
      expect seen.facts.airflow == figures.air.map(air => airflow_for(air))
    }
  }
}
