import ./drawing { read_drawings }

fn paired(text: Str) -> Text {
  rows = pair_up(read_drawings("f", text)) catch e { return e.describe() }
  rows.map(row => "{row.front.row} {row.front.source.line}+{row.rear.source.line}").join(", ")
}

fn empty_drawing(heading: Str, racks: Str = "R", slot: Int = 1) -> Text {
  "ROW {heading}\n| {racks} |\n{slot} |{" |".repeat(racks.count("|") + 1)}\n"
}

test "drawings are paired by their row's name, in any order" {
  expect paired(
    empty_drawing("b REAR")
      + empty_drawing("A FRONT")
      + empty_drawing("B FRONT")
      + empty_drawing("A REAR")
  ) == "B 7+1, A 4+10"
}

test "a row needs one drawing from each side" {
  expect paired(empty_drawing("A FRONT") + empty_drawing("B REAR"))
    == "f:1: row A is only drawn from the front"
  expect paired(empty_drawing("A REAR") + empty_drawing("A REAR"))
    == "f:4: the rear of row A is already drawn at f:1"
}

test "the rear has the same racks in reverse order" {
  front = empty_drawing("A FRONT", "R | S | T")
  expect paired(front + empty_drawing("A REAR", "t | s | r")) == "A 1+4"
  expect paired(front + empty_drawing("A REAR", each("R | S | T", "T | S", "T | S | Q")))
    == "f:4: the rear has to show the front's racks in reverse order: T | S | R"
}

test "the rear has the same slots" {
  expect paired(empty_drawing("A FRONT") + empty_drawing("A REAR", slot: 2))
    == "f:4: the rear has slots 2 to 2, but the front has 1 to 1"
}
