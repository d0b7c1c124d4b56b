// Cleans a file's lines, and splits the file into drawings and a line into cells.
import unicode
import ./geometry { Side }
import ./source { Source }

// `flaw` says why the line can't be read at all. That's only a failure once the line's turn comes,
// so that an earlier mistake is shown first.
pub data Line { source: Source, text: Text, flaw: Text? = none }

pub fn Line.check(self) {
  if @flaw is some(message) { fail @source.mistake(message) }
}

// An editor may show a new line after any of these characters, so what follows mustn't be skipped.
fn is_comment(text: Str) -> Bool {
  text.starts_with("//")
    and not text.chars.any(c => c is '\r' | '\u{b}' | '\u{c}' | '\u{85}' | '\u{2028}' | '\u{2029}')
}

fn is_border(text: Str) -> Bool {
  text.chars.all(c => c is '+' | '-' | '=' | '|' or c.is_space())
    and (text.has('-') or text.has('='))
}

// Leaves out what can't be seen, such as a byte-order mark or a zero-width space. A mark of text
// direction stays, to be refused, since it can make the bays appear in another order.
fn visible(text: Str) -> Text {
  if text.is_ascii() { return text }
  unicode
    .split_where(text, c => unicode.is_default_ignorable(c) and not c.is_unsafe_to_print())
    .join("")
}

// Returns none for an empty line, a comment or a border.
fn read_line(bytes: [u8], source: Source) -> Line? {
  claim if result is some(line) { line.source == source }

  whole = bytes.utf8()
    else return Line { source, text: bytes.utf8_lossy(), flaw: "the line isn't UTF-8" }

  seen = visible(whole)
  text = unicode.trim(seen)
  if text.is_empty() or is_comment(text) or is_border(text) { return none }

  // Names are printed as they're written, so they mustn't be able to control a terminal.
  if text.chars.any(c => c != '\t' and c.is_unsafe_to_print()) {
    return Line { source, text, flaw: "the line has a control character" }
  }

  Line { source, text }
}

pub fn is_heading(line: Line) -> Bool {
  unicode.words(line.text).first() is some(word) and word.lower_ascii() == "row"
}

pub spec fn is_line_of(source: Source, file: Str, contents: [u8]) -> Bool {
  source.file == file and 1 <= source.line <= contents.parts('\n').size
}

// Returns the lines of each drawing in a file. `file` is only used in messages.
pub fn split_drawings(file: Str, contents: [u8]) -> List<List<Line>> {
  claim every lines in result {
    every line in lines { is_line_of(line.source, file, contents) }
  }

  var groups = List<List<Line>>()
  for index, bytes in contents.split('\n').list() {
    line = read_line(bytes, Source { file, line: index + 1 }) else continue
    if groups.is_empty() or is_heading(line) { groups.push([]) }
    groups[groups.size - 1].push(line)
  }

  groups
}

// Returns what's before the first bar, and the cells between bars in the front's order.
pub fn split_cells(line: Line, side: Side) -> (Str, List<Str>) {
  parts = line.text.split('|').list()
  if parts.size < 3 or not parts[parts.size - 1].is_empty() {
    fail line.source.mistake("expected each rack to have a `|` before and after it")
  }

  cells = parts[1..parts.size - 1]
  (unicode.trim(parts[0]), if side is :rear { cells.reversed() } else { copy cells })
}
