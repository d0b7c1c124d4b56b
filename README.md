# racks

`racks` is a command for people who look after the cooling of equipment racks. You draw a row of
racks as text, once from the cold aisle in front and once from the hot aisle behind. It matches the
two drawings into one inventory and adds up the heat. Then it tells you where the drawings disagree,
which devices don't fit, which move their air the wrong way, and which panels would close the front.

## An example

This is examples/small.txt. Each side is drawn as you see it from its aisle. A device has a name, a
depth, a power and an arrow for its air. `"` continues the device above, `:` divides a slot, and `#`
is a blank panel.

```
ROW A FRONT
   | A1 1000mm           | A2 800mm         |
   +---------------------+------------------+
 3 | nuc 200mm 40W ^ :   | ################ |
 2 | db 900mm 900W ^     |                  |
 1 | "                   | ups 800mm 150W ^ |

// From behind, the racks, the halves of a slot and the arrows are all reversed.
ROW A REAR
   | A2      | A1             |
   +---------+----------------+
 3 |         |        : nuc v |
 2 |         | pdu 150mm 5W o |
 1 | ups v   | db v           |
```

Build the program, and run it on that file:

    stet build
    tmp/main examples/small.txt

It prints this report:

```
ROW A

Inventory
  Rack  Slots          Device  Rails  Seen   Depth   Heat  Airflow
  A1    U3 (left 1/2)  nuc     front  both  200 mm   40 W  front to rear
  A1    U1-2           db      front  both  900 mm  900 W  front to rear
  A1    U2             pdu     rear   rear  150 mm    5 W  no fan
  A2    U1             ups     front  both  800 mm  150 W  front to rear

Heat
  A1       945 W  3,224 BTU/h
  A2       150 W    512 BTU/h
  Total  1,095 W  3,736 BTU/h

Collisions
  A1 U2: db (900 mm) and pdu (150 mm) need 1050 mm, but the rack has 1000 mm

Blank panels to fit, as seen from the front
  A1  U3  1U  right 1/2
  A2  U2  1U  full width

SUMMARY

4 devices in 2 racks: 1,095 W, 3,736 BTU/h
Disagreements: 0
Collisions: 1
Devices that blow hot air into the cold aisle: 0
Other airflow problems: 0
Blank panels to fit: 2
  1 x 1U, full width
  1 x 1U, 1/2 width
```

`db` is in both drawings, but its heat counts once. It leaves too little room for `pdu` behind it,
and two openings need panels. examples/row-a.txt is a larger row, whose report is in
examples/row-a.report.

## Running it

    tmp/main [--tallest-panel N] FILE...

Give it any number of files, or `-` for standard input. A row's two drawings may be in one file or
in two. Panels are at most 4U tall, unless `--tallest-panel` says otherwise.

It exits with 0 if there's nothing to mend, 1 if there's a problem or a panel to fit, 2 if the input
can't be read or understood, and 3 if the report couldn't be written. If the report's reader stops
early, as `| head` does, it ends quietly with 141, as other commands do.

## The drawings

Draw each side as you see it from its aisle. Every row's front faces the cold aisle.

| Write | For |
|-|-|
| `ROW A FRONT`, `ROW A REAR` | the start of a drawing |
| `\| A1 1000mm \|` | on the next line, each rack's name and its usable depth |
| `12 \| … \|` or `U12 \| … \|` | a slot. Draw every slot, counting down or up |
| `db 900mm 900W ^` | a device: a one-word name, and then its depth, power and arrow in any order |
| `^` `v` | air that moves away from you, or toward you. A normal server is `^` in front and `v` behind |
| `<` `>` | air that moves to your left or right. `↑ ↓ ← →` work too |
| `o` | no fan. A device of `0W` needs no arrow |
| `:` | a slot that's divided into equal bays, up to 24. `a : a : b` gives `a` two thirds |
| `"`, or the name again | a device that goes on from the line above |
| `###` | a blank panel that's already fitted, or a slot that a shorter rack doesn't have |
| `~~~ 620mm`, `~~~ 500-700mm` | a duct that's already fitted, in the front drawing |
| nothing | an open slot or bay |

Numbers are whole, with at most nine digits. The bars needn't line up. Empty lines, border lines and
lines that begin with `//` are skipped.

The front drawing has only what's on the front rails. The rear drawing has what's on the rear rails,
and whatever you can see of the rest. Each depth, power and arrow only has to be in one of the two.
One that's needed and is in neither is refused, and never guessed.

### Names

- Within a rack, a name is one device, which has to be one rectangle. Use the same name in both
  drawings. Case doesn't matter.
- A device's name needs a letter or a digit, in any script. So a stand-in for the straight ditto
  mark, such as `-"-`, `,,` or `”`, is refused. The names of racks and rows don't need one.
- A name that each drawing has in just one rack is one device. If they aren't the same rack, that's
  reported as a disagreement, and the front's place is used.
- Each rack may have its own `pdu`. If either drawing has a name in several racks of a row, each
  rack's is a device of its own, with its own depth, power and arrow. A missing figure is refused,
  even if another rack's device has it. The report spells the name as its own rack does.
- Such a name is matched rack by rack, so if one side has it in the wrong rack, it counts twice, and
  you're warned. A device that's only in the rear drawing is a disagreement if another rack of its
  row has one of that name that's only in the front drawing, in any slot. The line names the
  leftmost such rack, and follows the device's other disagreements. If they really are two devices,
  different names clear the warning.

### Powers

- A bay has at most one power, after a name or a ditto mark. `db 400W 400W` is refused, so for two
  supplies write their total. A depth or an arrow may be repeated.
- Write a power beside a name only once in each rack of a drawing. A bay with a name and a power,
  even `0W`, is refused if an earlier bay there gave the name a power, since it could be a second
  device. A ditto mark may repeat the power, and so may the other drawing. The name again with no
  power goes on with the same device, with or without its depth and arrow.

## What it reports

- **Disagreements.** Where the drawings differ, you're told, and the checks use the deeper device,
  the shallower rack, the higher power, the worse airflow and the front drawing's position.
- **Collisions.** Two devices collide if they'd need the same space. A device that's deeper than its
  rack is listed here too.
- **Airflow problems.** A fan is a problem unless it draws from the cold aisle, straight or through
  ducts. The summary counts the devices that blow hot air into the cold aisle apart from the rest.
- **Closed backs.** A device on the front rails that blows front to rear counts under other airflow
  problems if every point of its back is closed, as in
  `db expels air inside the rack, since the rear is closed`. A point is closed by a blank in the
  rear drawing, or by a device on the rear rails whose depth and its own add up to exactly the
  rack's depth. More than that is just a collision. Several of these may share the closing.
- **Panels.** Every open part of a rack's front gets a panel, which is plain or comes with a duct.

## Ducts

A device on the rear rails that blows front to rear, and stops short of the front, needs a duct to
get cold air. Its whole face is its **intake**.

`~~~ 620mm`, with any number of tildes, is a fitted duct that runs back from the front rails, and
`~~~ 500-700mm` telescopes between those lengths. As with `###`, each bay stands alone, so write it
again in place of a ditto mark. A duct gets no panel, and is in no inventory. It's refused in a rear
drawing, and with no length, 0mm, a backward range or any further word.

```
ROW B FRONT
   | A1 1070mm     |
 4 |               |
 3 | ~~~ 500-700mm |
 2 | ~~~ 400mm     |
 1 | ~~~ 1050mm    |

ROW B REAR
   | A1               |
 4 | tor 450mm 250W v |
 3 | oob 400mm 60W v  |
 2 | kvm 200mm 30W v  |
 1 | patch 50mm 0W    |
```

That's examples/ducts.txt. `oob` passes, and the report has:

```
Collisions
  A1 U1: duct (1050 mm) and patch (50 mm) need 1100 mm, but the rack has 1070 mm

Airflow problems
  A1 U4: tor draws cold air through an open slot, and needs a duct once that's closed
  A1 U2: kvm draws air from inside the rack, and needs a 870 mm duct across its whole face
  A1 U2: duct isn't sealed to an intake
  A1 U1: duct isn't sealed to an intake

Blank panels to fit, as seen from the front
  A1  U4  1U  full width  with a 620 mm duct to tor
```

- **A duct collides with a device** behind it if its least length and the device's depth exceed the
  rack's depth. It's also listed if that length alone does.
- **A duct reaches a device** behind it if its greatest length and the device's depth add up to the
  rack's depth or more. A device passes if every point of its intake is behind a duct that reaches
  it, and several ducts may share that job. Otherwise you're told of hot air from a device in front
  of it, or else of an open slot, or else, if there's any duct in front of it, of the one it needs.
- **A rear device that blows forward** behind any duct, of any length, counts as heating the cold
  aisle. Unless it reaches the front or is behind an open slot, the report says
  `sw blows hot air into the cold aisle through a duct`.
- **A duct is a hole in the front** unless every point of it reaches an intake. That counts under
  other airflow problems. There and among the collisions, a rack's lines about ducts follow its
  other lines, from the top down and then left to right.
- **Whatever is open in front of an intake gets a ducted panel,** and all else a plain one. A ducted
  panel serves one device, and its length is the rack's depth less the device's. Both kinds are
  filled from the bottom, keep to the height limit and share one list and count. In the summary,
  ducted panels follow the plain ones of their size, shortest duct first, as in
  `2 x 1U, full width, with a 620 mm duct`. The device stays a problem until you draw its duct.

## Limits

The program tells devices apart by name and rack alone. So a slip in a name can count one machine
twice, and a slip in a name or a rack can count two as one, with no warning. Giving each device one
name of its own avoids most of these.
- A device with two names counts twice, and so does its heat. That includes spellings that only look
  alike.
- A machine that's drawn in its own rack and again in another counts twice.
- Two devices of one name that are back to back count as one, with no warning. A front
  `sw 600mm 200W ^` and another `sw 600mm 200W v` behind it give 200 W and no collision.
- Neighbors of one name count as one, with no warning, unless one drawing gives them both a power
  and so is refused. A ditto mark is never a second device, even with all three figures after it.
- A front device and a rear one of the same name elsewhere can count as one. A front `pdu` in A1 and
  a rear `pdu` in A2, with no others in the row, give a disagreement, but the lesser heat and the
  rear one's collisions are lost. The same goes for one name at two heights of a rack.

It takes whatever is in the front drawing to be on the front rails. So don't draw a rear device that
shows through an open front slot, or that slot will get no panel.

It doesn't follow air around a rack.
- A device that blows hot air toward the cold aisle from behind a closed part of the front counts
  under the summary's other airflow problems. That air may still reach the cold aisle by another
  way, such as an open slot nearby.
- A back that's only partly closed passes, and so does one with any room before the device behind
  it, even a millimeter.

Ducts have two limits of their own.
- A few listed panels can't be drawn, since a slot has at most 24 bays. With fifths in the front
  and an intake in sevenths behind, the panels are right, but drawing them would take 35.
- One telescoping duct may serve two intakes of different depths, and then both pass, though a
  real duct is set to one length.

## What's proved, and what's tested

What's proved holds for every input, and what's tested only for the inputs that were tried. The
proofs cover the checks that come between reading the drawings and writing the report. Reading and
writing are mostly only tested. src/drawn.stet says what the drawings mean, and the claims on
`audit` compare the findings with that. The limits above apply to the proofs too.

These things are proved if the drawings are accepted:
- No bay has two powers. In one rack of one drawing, a name has a power written beside it at most
  once.
- If either drawing has a name in several racks, every rack that has it, in front or behind, gets
  one device of that name. Its depth, power and arrow never come from another rack. Any other name
  is exactly one device.
- If a name is counted in one rack that only has it in front, and again in one that only has it
  behind, the second rack has a disagreement. Its words are only tested.
- A device in the front drawing is on the front rails, just where that drawing has it. Any other is
  on the rear rails, just where the rear drawing has it.
- Where the drawings differ, a device gets the greater depth, the higher power and the worse
  airflow, and a rack gets the lesser depth.
- The heat of each rack and of each row counts each device once.
- Two devices are listed as a collision, once, if and only if they'd need the same space. A device
  is listed as too deep if and only if it's deeper than its rack.
- A duct is listed as a collision if and only if, at its shortest, it runs into a device or is
  longer than the rack is deep. Each such collision is listed once.
- The panels, plain and ducted, cover each open point of a rack's front exactly once, and none is
  taller than the limit. None covers a fitted blank or duct, a device in the front drawing, or one
  that comes through from the rear.
- No plain panel closes any part of an intake. Each ducted one is wholly in front of the intake that
  it serves, and its length is the rack's depth less that device's.
- A device is an airflow problem, once, if and only if either drawing gives it a fan that doesn't
  draw from the cold aisle, either straight or through ducts that reach its whole intake, or it's on
  the front rails and blows at a back that's wholly closed. It counts as heating that aisle just
  when it blows forward, and reaches the front or is behind an opening or a duct.
- A duct is listed as a hole, once, if and only if some point of it reaches no intake.
- Once the listed panels are fitted and drawn, nothing is open, no new duct collides, and every
  intake that was wholly open passes (src/proofs/refit.stet). The last two assume that the rear
  drawing has at most one device in each place, which is only tested.
- Every drawing that was read is checked with one from the other side, which has the same row, racks
  and slots. Only the report of those checks is printed. Once it's written, the exit code is 0 just
  when they found nothing.

These are proved if the drawings are refused:
- Nothing goes to standard output, and the exit code is 2.
- A mistake that's found while a file's lines are read names that file and one of its lines. That
  it's the right line is only tested, and so is the place of a mistake in a row as a whole.

These are only tested:
- Finding a drawing's bays, reading their words and mirroring the rear.
- Which lines are skipped, and which drawings are refused.
- Which spellings are the same name, on which counting a device once depends.
- That the files that are opened are the ones that were named, and that a refusal is printed.
- The other disagreements, which sentence an airflow problem gets, and the length of duct that it
  names.
- How an opening is divided into panels, and the order of the report's lines.
- Turning the findings into the report's text, with its BTU figures and its summary.

Indexes and arithmetic that aren't proved safe are checked at run time, so it's only tested that no
input crashes the program. Two such checks are that each device's rack is in its row, and that each
intake is in its rack's slots.

The main tests draw random halls (src/halls.tests), with fitted blanks and ducts, ditto marks, every
arrow, names in several racks, closed backs, racks of different depths and drawings that disagree.
They check that both sides are read back as drawn, and compare the whole printed report, apart from
its spacing, with a cell-by-cell model (src/model.tests), also with repeated figures, invisible
characters and every kind of space. They draw the listed panels in, and run the command again. Then
they add mistakes (src/slips.tests), cut files short and make typing errors, and check each
refusal's file and line. A script runs the built program on 2,000 racks of servers, on as many that
all have the same names, on as many with ducts, and on as many with closed backs and names in the
wrong racks.

src/end_to_end has worked examples of the whole command, in a file for each subject. To run all of
the proofs and tests, use `stet prove --thorough` and then `stet test --thorough --scripts`.
