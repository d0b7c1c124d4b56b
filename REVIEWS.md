# Reviews

## 2027-01-09, after "Let each rack have its own pdu"

**No bug was found.**

### What I tried
- 3,000 random rows, against a separate model that isn't committed. They had shared and redivided
  slots, ditto marks, slots counted both ways and the same names in several racks. The heat, the
  counts of collisions and of hot air into the cold aisle, and the panels' cover all matched. With
  the panels drawn in, there was no panel, hole or new collision, and open intakes passed.
- examples/row-a.txt cut at every byte, and with 6,000 random typing errors. Each cut gave a refusal
  or the whole report, and nothing panicked.
- Names that look like syntax (`row`, `//x`, `#1`, `---`, `duct`), names in other scripts, numbers
  such as `1,200W` and `1.5W`, and the edges of `--tallest-panel`.
- A file given twice, `-` twice, a link, a folder, UTF-16, CR and CR LF, a full or closed output,
  and the report piped back in.
- 5,000 rows, one row of 2,000 racks, and a rack of 1,000 slots of 24 bays. Each took under 4 s.

### Gaps for the owner to decide
Each follows a rule in README.md or NOTES.md, but could hurt a user. The worst is first. Every rack
here is 1000 mm deep, and each device is in U1 unless it says otherwise.

1. **A repeated name that one side has in the wrong rack counts twice, with no warning.** The front
   has `ups 700mm 400W o` in A1 and A2, and `###` in A3. The rear has A1's, and has A2's in A3 by
   mistake, with its figures. The report gives three devices and 1,200 W for 800 W, and exits with 0.
   Should a name that's only in front in one rack, and only behind in another, be a disagreement?
2. **Two devices back to back with one name are one, with no warning.** `sw 600mm 200W ^` in front
   and another `sw 600mm 200W v` behind it give 200 W for 400 W, no collision and exit code 0. Nothing
   tells this from one device seen twice, but labels like `patch` and `pdu` make it likelier.
3. **A front `pdu` in A1 and a rear `pdu` in A2 are one device, which also hides a collision.** The
   front has `pdu 150mm 5W o` in A1 and `db 900mm 900W ^` in A2, and the rear has `pdu 150mm 12W o`
   in A2. Two disagreements are listed. But the total is 912 W for 917 W, A2's 12 W goes to A1, and
   `db` and `pdu` need 1050 mm with no collision listed. NOTES.md's question mentions only the heat.
4. **A name that's spelled two ways counts twice, with no warning.** `web-1 400mm 200W o` in front
   and `web1 400mm 200W o` behind give 400 W and exit code 0. So do names that look alike, as with a
   non-breaking hyphen, and Turkish `ISI` and `ısı`, which differ only in case.
5. **Neighbors with one name are one device unless one drawing gives both a power.** The front has
   `web 700mm 400W ^` in U2 and `web 700mm ^` in U1, and the rear has the power only in U1. That's
   one 2U device of 400 W, and exit code 0.
6. **A rear device that's drawn through an open front slot gets no panel.** `sw 300mm 100W ^` in
   front and `sw v` behind exit with 0, though the slot is open and needs a ducted panel.
7. **Some stand-ins for a ditto mark become devices** if all three figures follow them. Below
   `db 700mm 400W ^`, `-"- 700mm 400W ^` adds 400 W, with exit code 0 if the rear is empty. So do
   backticks, `,,` and the ornament `❞`. With no figures, that's refused for its missing depth.

The two limits on ducts behave as README.md says, and the last ticket settled them.

## 2027-01-09, a second review of the same code

**One small bug was found.** Every rack here is 1000 mm deep, and each device is in U1 unless it
says otherwise.

### Bug: a power that's written twice in one bay is accepted, and counts once
```
ROW A FRONT
  | A1 1000mm            |
1 | db 700mm 400W 400W ^ |
ROW A REAR
  | A1   |
1 | db v |
```
- **The right answer** is a refusal at line 3, with exit code 2. README.md says to write a power
  beside a name only once in a rack, and calls it proved that in an accepted drawing "a name has a
  power written beside it at most once". Someone who writes a power for each of two supplies may
  mean 800 W.
- **The program** reports 400 W, with no warning and exit code 0. It does refuse `400W 450W` in one
  bay, and `db 700mm 400W ^ : db 400W` in two.
- The ticket and NOTES.md's rule 8 speak only of two bays, and they hold. So if the owner wants this
  input accepted, it's README.md's sentence that's false.

### What I tried
- 6,000 random rows with fitted ducts and drawings that disagree, against a separate model that isn't
  committed. The inventory, each collision's place and size, each airflow sentence, the holes, the
  number of disagreements for each device, each panel's place and duct, the summary and the exit code
  all matched. So did all 22 given cases.
- About 55 drawings by hand: equipment behind other equipment, ditto marks under hidden devices,
  sides that count their slots in opposite ways, comments in odd places, units such as `kW`, wide
  and right-to-left names, and several mistakes at once.
- A named pipe, `/dev/stdin`, file names that begin with `-` or aren't UTF-8, a closed standard
  input or error, the report added to its own input, and 3,000 files with at most 64 open at once.
- 100 racks of 52 slots with 24 bays in front and 23 behind, full of ducts or of collisions, and one
  row of 3,000 racks that all need ducted panels. Each took about 2 s or less.

### More gaps for the owner to decide
The worst is first. The seven above are still open.

8. **A blocked exhaust passes.** `db 950mm 900W ^` in front, with `patch 50mm 0W` right against its
   back, exits with 0. So does `db 700mm 400W ^` with `###` behind it. A closed intake is reported,
   and SPEC.md also asks where each device expels air. Should a closed exhaust be a problem?
9. **A ditto mark with all three figures adds no heat.** `web 700mm 400W ^` in U2 and
   `" 700mm 400W ^` in U1, with an empty rear, are one 2U device of 400 W, and exit with 0. README.md
   allows that, but the writer may mean "another of the same".
10. **One name at two heights of a rack hides a collision.** The front has `patch 50mm 0W` in U2 and
    `db 980mm 500W ^` in U1, and the rear has a second `patch 50mm 0W` in U1. A disagreement is
    listed, but not that `db` and that `patch` need 1030 mm. This is gap 3 within one rack.
11. **The summary can count no hot air into the cold aisle when some gets there,** as README.md
    warns. A rear `sw 300mm 200W ^` in U2, behind `###` and above an open U1, counts under other
    problems. So does one behind a front device that blows forward. It's listed, and the exit code
    is 1.

### Harmless, but not quite as NOTES.md says
- The mistake that's shown isn't always the first, though it's a real one. In the rear line
  `1 | x bad | y worse |`, it's `worse`. With a missing depth in row A at line 3, and no rear for
  row B at line 7, it's line 7.
- A form feed just before `ROW A REAR` is skipped, though control characters are said to be refused.
