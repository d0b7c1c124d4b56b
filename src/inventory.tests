import ./sketches { sketch }

fn listed(front: Str, rear: Str) -> Text {
  row = match_views(sketch(front, rear)) catch e { return e.describe() }
  row.devices
    .map(it => {
      place = "{row.racks[it.key.rack].name} {it.area.describe()} {it.rails.name}"
      "{it.name} {place} {it.depth}mm {it.watts}W {it.airflow.text}"
    })
    .join("; ")
}

test "a device that's seen from both sides is one device, with the facts of both" {
  expect listed("R 900mm | S 900mm / Web 700mm |", "S | R / | web 400W v")
    == "Web R U1 front 700mm 400W front to rear"
}

test "a device that's only in the rear drawing is on the rear rails" {
  expect listed("R / a 100mm 0W", "R 900mm / b 200mm 5W o :")
    == "a R U1 front 100mm 0W no fan; b R U1 (right 1/2) rear 200mm 5W no fan"
}

test "another device may hide the middle of one from the rear" {
  expect listed("R 900mm / a 700mm 0W / a / a", "R / a / b 90mm 0W / a")
    == "a R U1-3 front 700mm 0W no fan; b R U2 rear 90mm 0W no fan"
}

test "the more dangerous reading is kept, whichever drawing has it" {
  worst = "a R U1 front 800mm 500W rear to front"
  expect listed("R 900mm / a 700mm 500W ^", "R / a 800mm 400W ^") == worst
  expect listed("R 900mm / a 800mm 400W v", "R / a 700mm 500W v") == worst
  expect listed("R 900mm / a 9mm 5W ^", "R / a <") == "a R U1 front 9mm 5W left to right"
  expect listed("R 900mm / a 9mm 5W o", "R / a v") == "a R U1 front 9mm 5W front to rear"
  expect match_views(sketch("R 900mm / ", "R 800mm / ")).racks[0].depth == 800
  expect match_views(sketch("R 800mm / ", "R 900mm / ")).racks[0].depth == 800
}

test "two devices in a rack can't have one name" {
  message = "a isn't one rectangle: give each device in a rack its own name"
  expect listed("R 900mm / a 9mm 0W / / a", "R / / /") == "f:3: {message}"
  expect listed("R 900mm / /", "R / a 9mm 0W : / a") == "f:7: {message}"
}

test "a name that each drawing has in one rack is one device, though the racks differ" {
  expect listed("R 900mm | S 900mm / a 9mm 5W |", "S | R / a 7W v |")
    == "a R U1 front 9mm 7W front to rear"
}

test "a name that either drawing repeats is matched by rack alone" {
  racks = "R 900mm | S 900mm | T 900mm"
  expect listed("{racks} / a 1mm 0W | a 2mm 0W |", "T | S | R / a 3mm 5W v | |")
    == "a R U1 front 1mm 0W no fan; a S U1 front 2mm 0W no fan; a T U1 rear 3mm 5W front to rear"
  expect listed("{racks} / a 1mm 0W | |", "T | S | R / a 3mm 5W v | a 2mm 0W |")
    == "a R U1 front 1mm 0W no fan; a S U1 rear 2mm 0W no fan; a T U1 rear 3mm 5W front to rear"
  expect listed("{racks} / a 1mm 0W | a 2mm 0W |", "T | S | R / a 3mm 5W v | | a 4mm")
    == "a R U1 front 4mm 0W no fan; a S U1 front 2mm 0W no fan; a T U1 rear 3mm 5W front to rear"
}

test "a missing fact isn't taken from another rack's device of that name" {
  racks = "R 900mm | S 900mm"
  rear = each("S | R / | a 9mm 5W v", "S | R / a | a 9mm 5W v", "S | R / |")
  expect listed("{racks} / a 9mm 5W ^ | a 5W ^", rear)
    == "f:3: neither drawing gives the depth of a, such as 750mm"
  expect listed("{racks} / a 9mm 5W ^ | a 9mm ^", rear)
    == "f:3: neither drawing gives the power of a, such as 400W or 0W"
  expect listed("{racks} / a 9mm 5W ^ | a 9mm 5W", rear)
    == "f:3: neither drawing gives a an arrow, or `o` for no fan"
  expect listed("{racks} / a 9mm 5W ^ |", "S | R / a | a")
    == "f:6: neither drawing gives the depth of a, such as 750mm"
}

test "a curly ditto mark doesn't become a second device" {
  expect listed("R 900mm / a 400mm 100W ^ / ” 400mm 100W ^", "R / a / ”")
    == "f:4: `”` isn't a name: write a ditto mark as one straight `\"`, "
      + "or a name with a letter or a digit"
}

test "a missing fact is never guessed" {
  expect listed("R 900mm / a 5W ^", "R / a")
    == "f:3: neither drawing gives the depth of a, such as 750mm"
  expect listed("R 900mm / a 9mm ^", "R / a")
    == "f:3: neither drawing gives the power of a, such as 400W or 0W"
  expect listed("R 900mm / a 9mm 5W", "R / a")
    == "f:3: neither drawing gives a an arrow, or `o` for no fan"
  expect listed("R /", "R /")
    == "f:1: neither drawing gives the depth of rack R, such as `R 1000mm`"
}
