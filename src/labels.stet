// Reads what's written in one bay of a drawing, such as `web1 750mm 400W ^`.
import unicode
import ./geometry { Number, Side }
import ./source { Source }

pub type Depth = Number where it >= 1

// The way that a device moves air, as seen from the front.
pub table Airflow | text: Str {
  front_to_rear   | "front to rear"
  rear_to_front   | "rear to front"
  left_to_right   | "left to right"
  right_to_left   | "right to left"
  no_fan          | "no fan"
}

// Any of these may be left to another bay of the same device, or to the other drawing.
pub data Facts { depth: Depth? = none, watts: Number? = none, airflow: Airflow? = none }

// The lengths that a duct telescopes between. They're equal if it's rigid.
pub data Lengths { least: Depth, greatest: Depth } where least <= greatest

// What one bay says of a device.
pub data Mention {
  name: Text?,  // none for a ditto mark, which stands for the device on the line above
  facts: Facts = Facts {},
  repeats_power: Bool = false,
}

pub type Label =
  | empty
  | blank  // a blank panel that's already fitted
  | duct(Lengths)
  | device(Mention)

// An arrow is drawn as its viewer sees it, so each one means the opposite in a rear drawing.
table airflow_of(arrow: Str, side: Side) -> Airflow? {
  "^" or "↑" | :front => :front_to_rear
  "^" or "↑" | :rear  => :rear_to_front
  "v" or "↓" | :front => :rear_to_front
  "v" or "↓" | :rear  => :front_to_rear
  ">" or "→" | :front => :left_to_right
  ">" or "→" | :rear  => :right_to_left
  "<" or "←" | :front => :right_to_left
  "<" or "←" | :rear  => :left_to_right
  "o"        | _      => :no_fan
  _          | _      => none
}

// Reads a word such as `750mm`. Returns none if it isn't digits followed by this unit.
fn measurement(word: Str, unit: Str, source: Source) -> Number? {
  lower = word.lower_ascii()
  digits = try lower.strip_suffix(unit)
  if digits.is_empty() or not digits.bytes.all(byte => byte.is_digit()) { return none }
  if digits.parse_digits(10) is some(value) and Number.of(value) is some(number) { return number }
  fail source.mistake("`{word}` is too large: a number has at most nine digits")
}

pub fn read_depth(word: Str, source: Source) -> Depth? {
  millimeters = try measurement(word, "mm", source)
  depth = Depth.of(millimeters) else fail source.mistake("a depth can't be 0mm")
  depth
}

// Returns none if the word isn't a depth, a power or an arrow.
fn read_fact(word: Str, side: Side, source: Source) -> Facts? {
  if read_depth(word, source) is some(depth) { return Facts { depth } }
  if measurement(word, "w", source) is some(watts) { return Facts { watts } }
  Facts { airflow: try airflow_of(word, side) }
}

fn differ<T: Equal>(first: T?, second: T?) -> Bool {
  first is some(a) and second is some(b) and a != b
}

// Adds more of what one drawing says about the device called `name`.
pub fn Facts.add(edit self, more: Facts, name: Str, source: Source) {
  if differ(@depth, more.depth) { fail source.mistake("{name} is given two depths") }
  if differ(@watts, more.watts) { fail source.mistake("{name} is given two powers") }
  if differ(@airflow, more.airflow) { fail source.mistake("{name} is given two arrows") }
  @depth = @depth else more.depth
  @watts = @watts else more.watts
  @airflow = @airflow else more.airflow
}

// Reads a word such as `620mm` or `500-700mm`. Returns none if it's neither.
fn read_lengths(word: Str, source: Source) -> Lengths? {
  (start, end) = word.cut('-')
  greatest = try measurement(end else word, "mm", source)
  least = if end is none { greatest } else { try measurement(start, "", source) }
  if least == 0 or greatest == 0 { fail source.mistake("a duct's length can't be 0mm") }
  if least > greatest {
    fail source.mistake("`{word}` is backward: a duct's least length is first")
  }

  Lengths { least, greatest }
}

// `words` are those after the tildes.
fn read_duct(words: [Str], side: Side, source: Source) -> Lengths {
  if side is :rear {
    fail source.mistake("a duct can only be in the front drawing")
  }

  if words is [word] and read_lengths(word, source) is some(lengths) { return lengths }
  fail source.mistake(
    "a duct needs a length and nothing else, as in `~~~ 620mm` or `~~~ 500-700mm`"
  )
}

// How many of a bay's words are powers.
pub spec fn power_words(text: Str, source: Source) -> Int {
  unicode.words(text).count(word => measurement(word, "w", source) returns some(_))
}

pub fn read_label(text: Str, side: Side, source: Source) -> Label {
  claim if fails mistake { mistake.source == source }

  // No power that's written in a bay goes unnoticed, whether it's the first or a second.
  claim if succeeds {
    if result is :device(mention) {
      (mention.facts.watts is not none) == (power_words(text, source) > 0)
        and mention.repeats_power == (power_words(text, source) > 1)
    } else {
      power_words(text, source) <= 1
    }
  }

  words = unicode.words(text)
  if words.is_empty() { return :empty }
  if words.all(word => word.bytes.all(byte => byte == '#')) { return :blank }
  if words[0].bytes.all(byte => byte == '~') { return :duct(read_duct(words[1..], side, source)) }

  name = words[0]
  if read_fact(name, side, source) is not none {
    fail source.mistake("a device's name has to come before `{name}`")
  }

  // A word of signs may be meant as a ditto mark, and as a device it would add heat.
  if name != `"` and not name.chars.any(c => unicode.is_letter(c) or unicode.is_digit(c)) {
    fail source.mistake(
      "`{name}` isn't a name: write a ditto mark as one straight `\"`, "
        + "or a name with a letter or a digit"
    )
  }

  var facts = Facts {}, repeats_power = false
  for word in words[1..] {
    fact = read_fact(word, side, source) else fail source.mistake(
      "`{word}` isn't a depth (750mm), a power (400W) or an arrow (^ v < > o)"
    )

    if fact.watts is not none and facts.watts is not none { repeats_power = true }
    facts.add(fact, name, source)
  }

  :device(Mention { name: if name == `"` { none } else { name }, facts, repeats_power })
}
