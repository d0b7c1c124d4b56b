// Helpers that let a test draw a small row in one line.
import ./drawing { read_drawings }
import ./views { Views, pair_up }

// The first item has the racks' names, and the others are the slots, from the top down to slot 1.
fn draw_side(side: Str, lines: [Str]) -> Text {
  var text = "ROW A {side}\n| {lines[0]} |\n"
  for index in 1..lines.size { text.add("{lines.size - index} | {lines[index]} |\n") }
  text
}

// Each side is written as its lines with `/` between them, as in "R 900mm / a 700mm 0W / b".
pub fn sketch(front: Str, rear: Str) -> Views {
  text = draw_side("FRONT", front.split('/').list()) + draw_side("REAR", rear.split('/').list())
  pair_up(read_drawings("f", text))[0]
}
