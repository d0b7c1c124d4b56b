// Runs the command on random halls. First come the helpers, then good drawings, then drawings with
// mistakes, and last the tests that the halls are varied enough.
import random
import server/scenarios { CommandResult, run_command }
import ../halls { Content, Hall, Sheet, pick, random_char, random_hall, random_plan }
import ../main { with_tool }
import ../model { expected_report, open_intakes }
import ../slips {
  Place, bad_byte, bad_rows, is_drawn, is_slot_line, other_line_ends, places_where, random_slip,
  typos,
}

// Runs the tool on files that are called f0, f1 and so on.
fn run_files(files: [List<Text>], options: Str = "") -> CommandResult {
  for at, lines in files {
    scenarios.write_file("f{at}", lines.join("\n").bytes.replace(bad_byte, [0xe9]))
  }

  run_command(options + List.filled_by(files.size, at => "f{at}").join(" "))
}

fn unaligned(report: Str) -> List<Text> {
  report.lines().map(line => line.words().list().join(" "))
}

fn expect_model_report(hall: Hall) {
  (result, expected) = (run_files(hall.files), expected_report(hall.plans, 4))
  expect (result.exit_code, result.stderr) == (expected.exit_code, "")
  expect unaligned(result.stdout) == expected.lines
}

fn expect_refused(hall: Hall, place: Place, message: Str) {
  result = run_files(hall.files)
  expect (result.exit_code, result.stdout, result.stderr.lines().size) == (2, "", 1)
  expect result.stderr.starts_with("racks: {place.text()}: ") and result.stderr.contains(message)
}

// Expects a refusal that names a line of one of the hall's files.
fn expect_some_refusal(hall: Hall, result: CommandResult) {
  expect (result.exit_code, result.stdout, result.stderr.lines().size) == (2, "", 1)
  lines = Hall {
    ..hall,
    files: hall.files.map(it => it.join("\n").split('\n').map(line => "{line}")),
  }

  expect places_where(lines, _ => true).any(it => result.stderr.starts_with("racks: {it.text()}: "))
}

// Good drawings

test "the whole report and the exit code are what a cell-by-cell model gives" (seed: u64)
    with scenarios {
  var rng = random.new(seed)
  hall = random_hall(edit rng)
  tallest = rng.between(1, 5)
  expected = expected_report(hall.plans, tallest)
  with_tool(() => {
    result = run_files(hall.files, "--tallest-panel {tallest} ")
    expect unaligned(result.stdout) == expected.lines
    expect (result.exit_code, result.stderr) == (expected.exit_code, "")
  })
}

test "an invisible character changes nothing, wherever it is" (seed: u64) with scenarios {
  var rng = random.new(seed)
  var hall = random_hall(edit rng)
  for place in places_where(hall, _ => true) {
    invisible = random_char(edit rng, "Default_Ignorable_Code_Point")

    // A mark of text direction can be seen, since it reorders the line, and it's refused.
    if invisible.is_unsafe_to_print() { continue }
    edit line = hall.files[place.file][place.line]
    line.insert(line.first_bytes(rng.between(0, line.size)).size, "{invisible}")
  }

  with_tool(() => expect_model_report(hall))
}

test "a tab or any other space does as well as a plain one" (seed: u64) with scenarios {
  var rng = random.new(seed)
  var hall = random_hall(edit rng)
  for place in places_where(hall, _ => true) {
    space: Char = if rng.chance(0.3) { '\t' } else { random_char(edit rng, "Space_Separator") }
    edit line = hall.files[place.file][place.line]
    line = line.replace(" ", "{space}")
  }

  with_tool(() => expect_model_report(hall))
}

test "repeated figures change nothing, but a second power in a bay or by a name is refused" (
  seed: u64,
) with scenarios {
  var rng = random.new(seed)
  plan = random_plan(edit rng, "A")
  var sheets = [plan.front, plan.rear]
  rng.shuffle(edit sheets)
  for edit sheet in sheets {
    sheet.repeat_figures(edit rng)
    sheet.write(edit rng, plan.name)
  }

  hall = Hall { plans: [plan], files: sheets.map(sheet => sheet.lines) }
  with_tool(() => {
    for file, sheet in sheets {
      at = sheet.second_power() else continue
      line = 2 + (sheet.bays[at].place.top - sheet.bays[0].place.top).abs()
      :device(id) = sheet.bays[at].content else panic("only a device has a power")
      name = sheet.name_of(id)
      return expect_refused(hall, Place { file, line }, ": {name} is given a power twice: ")
    }

    expect_model_report(hall)
  })
}

// The report's lines that have these words, without the part of a slot that each names. That can
// change when a slot is divided again.
fn findings_with(report: Str, words: Str) -> Set<Text> {
  Set.of(unaligned(report).filter(line => line.contains(words)).map(line => {
    (place, finding) = line.cut(':')
    "{place.cut('(').0.trim()}:{finding else ""}"
  }))
}

test "once the panels are fitted and drawn, nothing is open or worse, and open intakes pass" (
  seed: u64,
) with scenarios {
  var rng = random.new(seed)
  plan = random_plan(edit rng, "A")
  expected = expected_report([plan], 4)
  var fitted = copy plan
  fitted.refit(edit rng, expected.panels.map(panel => {
    (
      panel.place,
      if panel.length is some(length) { Content.duct(length, length) } else { Content.blank },
    )
  }))

  with_tool(() => {
    before = run_files([plan.front.lines, plan.rear.lines]).stdout
    expect unaligned(before) == expected.lines
    after = run_files([fitted.front.lines, fitted.rear.lines]).stdout
    expect after.ends_with("\nBlank panels to fit: 0\n")
    for words in ["but the rack has", "isn't sealed"] {
      expect findings_with(after, words) == findings_with(before, words)
    }

    for (rack, name) in open_intakes(plan) {
      expect findings_with(before, ": {name} draws ").any(line => line.starts_with("R{rack} "))
      expect not findings_with(after, ": {name} draws ").any(line => line.starts_with("R{rack} "))
    }
  })
}

// Drawings with mistakes

test "a mistake in any line is refused with its file and line, ahead of any later one" (seed: u64)
    with scenarios {
  var rng = random.new(seed)
  var hall = random_hall(edit rng)
  places = rng.sample(places_where(hall, line => is_drawn(line)), 3)
  with_tool(() => {
    for place in places.sorted_by(it => (-it.file, -it.line)) {
      slip = random_slip(edit rng, hall.files[place.file][place.line])
      hall.files[place.file][place.line] = slip.line
      expect_refused(hall, place, slip.message)
    }
  })
}

test "a line after another kind of line end is refused, and never skipped" (seed: u64)
    with scenarios {
  var rng = random.new(seed)
  var hall = random_hall(edit rng)
  place = pick(edit rng, places_where(hall, line => not line.is_empty()))
  edit lines = hall.files[place.file]
  next = pick(edit rng, lines.filter(line => is_drawn(line)))
  lines[place.line].add("{pick(edit rng, other_line_ends)}{next}")
  with_tool(() => expect_refused(hall, place, "the line has a control character"))
}

test "a slot that's drawn twice is refused at its second line" (seed: u64) with scenarios {
  var rng = random.new(seed)
  var hall = random_hall(edit rng)
  place = pick(edit rng, places_where(hall, line => is_slot_line(line)))
  edit lines = hall.files[place.file]
  lines.insert(place.line, lines[place.line])
  with_tool(() => expect_refused(hall, Place { ..place, line: place.line + 1 }, "is out of order"))
}

test "a mistake in a row as a whole keeps the good rows before it from being reported" (seed: u64)
    with scenarios {
  var rng = random.new(seed)
  var hall = random_hall(edit rng)
  (text, line, message) = pick(edit rng, bad_rows)
  file = hall.files.size - 1
  place = Place { file, line: hall.files[file].size + line }
  hall.files[file] += text.split('/').map(it => "{it}")
  with_tool(() => expect_refused(hall, place, message))
}

// Cuts one of the hall's files short, so that it only has `kept`.
fn check_cut(take hall: Hall, file: Int, kept: Str) {
  text = hall.files[file].join("\n")
  lost = text[kept.size..]
  whole_rows = hall.plans.filter(plan => {
    not (lost.contains(plan.front.lines[0]) and lost.contains(plan.rear.lines[0]))
  })

  hall.files[file] = [kept]
  result = run_files(hall.files)
  if result.exit_code == 2 {
    expect_some_refusal(hall, result)
  } else {
    expect whole_rows.size < hall.plans.size
    expect unaligned(result.stdout) == expected_report(whole_rows, 4).lines
  }
}

test "a file that's cut short is refused, unless all that it lost is a whole row" (seed: u64)
    with scenarios {
  var rng = random.new(seed)
  hall = random_hall(edit rng)
  file = rng.below(hall.files.size)
  lines = hall.files[file]
  text = lines.join("\n")
  with_tool(() => {
    check_cut(hall, file, text.first_bytes(rng.below(text.size)))
    check_cut(hall, file, lines.first_items(rng.below(lines.size)).join("\n"))
    for heading in lines.filter(line => line.starts_with("ROW")) {
      check_cut(hall, file, text.cut_text(heading).0)
    }
  })
}

test "after any typing errors, there's a whole report or else a refusal with a place" (seed: u64)
    with scenarios {
  var rng = random.new(seed)
  var hall = random_hall(edit rng)
  for _ in 0..rng.between(1, 3) {
    place = pick(edit rng, places_where(hall, line => is_drawn(line)))
    edit line = hall.files[place.file][place.line]
    before = line.first_bytes(rng.between(0, line.size))
    after = line.last_bytes(max(line.size - before.size - rng.below(3), 0))
    line = "{before}{pick(edit rng, typos)}{after}"
  }

  with_tool(() => {
    result = run_files(hall.files)
    if result.exit_code == 2 {
      expect_some_refusal(hall, result)
    } else {
      expect result.exit_code is 0 | 1 and result.stderr == ""
      expect result.stdout.contains("\nSUMMARY\n")
        and result.stdout.contains("\nBlank panels to fit: ")
      expect result.stdout.lines().count(line => line.starts_with("ROW ")) == hall.plans.size
    }
  })
}

// The halls themselves

test "the random halls have every kind of finding" {
  var rng = random.new(1)
  reports = List.filled_by(100, _ => expected_report(random_hall(edit rng).plans, 4).lines)
  for words in [
    "the rack's depth is",
    "'s depth is",
    "'s power is",
    "'s airflow is",
    "the front's place",
    "empty behind",
    "has a blank at",
    "reach the rear, but isn't",
    "reach the front",
    "counting both",
    " need ",
    " needs 1001 mm",
    ": duct (",
    ": duct needs",
    "draws from the hot aisle",
    "into the cold aisle through an open slot",
    "into the cold aisle through a duct",
    "behind a closed part",
    "hot air behind",
    "needs a duct",
    "from inside the rack, since",
    "since the rear is closed",
    "across its whole face",
    "at the sides",
    "isn't sealed",
    "mm duct to",
    "pdu's power is",
    "and pdu (",
    "pdu draws",
    "mm duct to pdu",
    "No devices",
    "middle 1/3",
  ] {
    expect reports.any(lines => lines.any(line => line.contains(words)))
  }
}

// Whether one drawing has a `pdu` in a rack where the other doesn't.
fn has_unmatched(sheet: Sheet, other: Sheet) -> Bool {
  sheet.shared_names.any(
    (id, name) => name.lower_ascii() == "pdu"
      and sheet.figures.has(id)
      and not other.figures.has(id)
  )
}

test "the random halls have a shared name that each drawing shows in a rack of its own" {
  var rng = random.new(1)
  plans = List.filled_by(100, _ => random_plan(edit rng, "A"))
  expect plans.any(it => has_unmatched(it.front, it.rear) and has_unmatched(it.rear, it.front))
}
