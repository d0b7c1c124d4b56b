import random
import unicode
import ./halls { pick, random_char }
import ./source { Mistake }

fn label(text: Str, side: Side = :front) -> Label {
  read_label(text, side, Source { file: "row", line: 1 })
}

fn refusal(text: Str) -> Text {
  _ = label(text) catch e { return e.message }
  "accepted"
}

test "a bay is empty, blanked, or holds a device" {
  expect label(" \t\u{a0}") == :empty
  expect label(" ### ## ") == :blank
  expect label("web1") == :device(Mention { name: "web1" })
  expect label(` " 20W`) == :device(Mention { name: none, facts: Facts { watts: 20 } })
}

test "facts come in any order, and units in either case" {
  text = each("web1 750mm 400W ^", "web1 ↑ 400w 750MM", "web1 750mm 400W ^ 750mm")
  expect label(text) == :device(Mention {
    name: "web1",
    facts: Facts { depth: 750, watts: 400, airflow: :front_to_rear },
  })
}

test "a label tells of a power that it repeats" {
  expect label("a 5W 9mm 5W")
    == :device(Mention { name: "a", facts: Facts { depth: 9, watts: 5 }, repeats_power: true })
}

test "one airflow is drawn with opposite arrows on the two sides" {
  (front, rear) = each(("^", "v"), ("v", "^"), ("<", ">"), (">", "<"), ("↓", "↑"), ("←", "→"))
  expect label("a {front}", :front) == label("a {rear}", :rear)
  expect label("a {front}", :front) != label("a {front}", :rear)
}

test "a duct has any number of tildes, and a length or a range" {
  tildes = each("~", "~~~~~~~~")
  expect label("{tildes} 620mm") == :duct(Lengths { least: 620, greatest: 620 })
  expect label("{tildes} 500-700MM") == :duct(Lengths { least: 500, greatest: 700 })
  expect label("{tildes} 1-1mm") == :duct(Lengths { least: 1, greatest: 1 })
  expect label("{tildes}a 620mm")
    == :device(Mention { name: "{tildes}a", facts: Facts { depth: 620 } })
}

test "a duct with anything but one length is refused" {
  rest = each("", "620", "9W", "-9mm", "9-mm", "1mm-9mm", "1-5-9mm", "~ 9mm", "9mm ^", "9mm 9mm")
  expect refusal("~~~ {rest}").starts_with("a duct needs a length and nothing else")
}

test "a duct can't have no length, or a backward range" {
  expect refusal("~ {each("0mm", "0-9mm", "9-0mm")}") == "a duct's length can't be 0mm"
  expect refusal("~ 501-500mm") == "`501-500mm` is backward: a duct's least length is first"
  expect refusal("~ {each("1-1000000000mm", "1000000000-1mm")}").contains("is too large")
}

fn quotation_marks() -> List<Char> {
  ranges = unicode.property_ranges("Quotation_Mark") else panic("Unicode has this property")
  var marks = List<Char>()
  for range in ranges.chunks(2) {
    for code in range[0]..=range[1] {
      marks.push(Char.of(u32(code)) else panic("it isn't a surrogate"))
    }
  }

  marks
}

test "nothing that could be meant as a ditto mark is a device's name" {
  // Unicode doesn't count the primes, or its own ditto mark, as quotation marks.
  mark = each(quotation_marks() + "\u{2032}\u{2033}\u{3003}".char_list())
  word = "{mark}".repeat(each(1, 2))
  if word == `"` {
    expect label("{word} 9mm") == :device(Mention { name: none, facts: Facts { depth: 9 } })
  } else {
    expect refusal("{word} 9mm").contains("write a ditto mark as")
  }

  expect label("19{word}") == :device(Mention { name: "19{word}" })
}

test "a word is a name just when it has a letter or a digit, in any script" (seed: u64) {
  var rng = random.new(seed)

  // With two or more, it's no arrow or ditto mark.
  var chars = List.filled_by(rng.between(2, 4), _ => {
    random_char(edit rng, pick(edit rng, ["P", "S", "M", "Nl", "No", "Co"]))
  })

  signs = chars.map(c => "{c}").join("")
  if chars.any(c => c != '~') {
    expect refusal("{signs} 9mm 0W").starts_with("`{signs}` isn't a name")
  }

  chars.insert(rng.between(0, chars.size), random_char(edit rng, pick(edit rng, ["L", "Nd"])))
  name = chars.map(c => "{c}").join("")
  expect label("{name} 9mm") == :device(Mention { name, facts: Facts { depth: 9 } })
}

test refusal {
  "750mm 400W"    => "a device's name has to come before `750mm`"
  "v"             => "a device's name has to come before `v`"
  "web 1"         => "`1` isn't a depth (750mm), a power (400W) or an arrow (^ v < > o)"
  "a 1.5kW"       => "`1.5kW` isn't a depth (750mm), a power (400W) or an arrow (^ v < > o)"
  "a -5W"         => "`-5W` isn't a depth (750mm), a power (400W) or an arrow (^ v < > o)"
  "a 0mm"         => "a depth can't be 0mm"
  "a 999999999W"  => "accepted"
  "a 1000000000W" => "`1000000000W` is too large: a number has at most nine digits"
  "a 10mm 20mm"   => "a is given two depths"
  "a 0W 1W"       => "a is given two powers"
  "a ^ v"         => "a is given two arrows"
}
