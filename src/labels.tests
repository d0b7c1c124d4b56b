import ./source { Mistake }

fn label(text: Str, side: Side = :front) -> Label {
  read_label(text, side, Source { file: "row", line: 1 })
}

fn refusal(text: Str) -> Text {
  _ = label(text) catch e { return e.message }
  "accepted"
}

test "a bay is empty, blanked, or holds a device" {
  expect label(" \t\u{a0}") == :empty
  expect label(" ### ## ") == :blank
  expect label("web1") == :device("web1", Facts {})
  expect label(` " 20W`) == :ditto(Facts { watts: 20 })
}

test "facts come in any order, and units in either case" {
  text = each("web1 750mm 400W ^", "web1 ↑ 400w 750MM", "web1 750mm 400W ^ 750mm")
  expect label(text) == :device("web1", Facts { depth: 750, watts: 400, airflow: :front_to_rear })
}

test "one airflow is drawn with opposite arrows on the two sides" {
  (front, rear) = each(("^", "v"), ("v", "^"), ("<", ">"), (">", "<"), ("↓", "↑"), ("←", "→"))
  expect label("a {front}", :front) == label("a {rear}", :rear)
  expect label("a {front}", :front) != label("a {front}", :rear)
}

test refusal {
  "750mm 400W"    => "a device's name has to come before `750mm`"
  "v"             => "a device's name has to come before `v`"
  "web 1"         => "`1` isn't a depth (750mm), a power (400W) or an arrow (^ v < > o)"
  "a 1.5kW"       => "`1.5kW` isn't a depth (750mm), a power (400W) or an arrow (^ v < > o)"
  "a -5W"         => "`-5W` isn't a depth (750mm), a power (400W) or an arrow (^ v < > o)"
  "a 0mm"         => "a depth can't be 0mm"
  "a 999999999W"  => "accepted"
  "a 1000000000W" => "`1000000000W` is too large: a number has at most nine digits"
  "a 10mm 20mm"   => "a is given two depths"
  "a 0W 1W"       => "a is given two powers"
  "a ^ v"         => "a is given two arrows"
}
