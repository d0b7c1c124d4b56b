# Notes

## Rules that must always hold
1. A device that I drew from both sides is counted once in the heat total, and no device is left
   out. One that a drawing has in the wrong rack of its row is never counted twice without a
   disagreement.
2. Devices that one drawing shows under one name in different racks never take each other's depth,
   power or arrow.
3. No accepted bay has two powers. Within one rack of one drawing, two bays that each write out a
   name and a power are never counted as one device.
4. Two devices share a slot only if their widths or depths allow it. I'm told of every pair that
   doesn't fit, and of no pair that does.
5. The listed panels, plain and ducted, cover every open front slot exactly: no gap is left, and no
   two overlap. None covers any equipment or fitted duct, and no plain one closes any part of an
   intake.
6. If I fit the listed panels and draw them, the next report has no panel and no new collision, and
   every intake that was wholly open passes.
7. I'm told of every machine that blows its hot air toward the cold aisle, and of every
   front-to-rear device on the front rails whose whole back is closed. A device passes as ducted
   only if ducts reach its whole intake.
8. The rear drawing is read as a mirror image: its racks, its shared slots and its arrows.
9. A drawing that can't be understood is refused with its file and line, and never half reported.

These tell devices apart by name and rack alone, with the limits that README.md gives.

## Other rules
Reading the drawings:
- A rear drawing whose racks aren't in reverse order is refused, and so is one with other slots.
- A ditto mark's whole bay has to be below one device, which may be drawn there in several bays.
- A name's letter or digit is one of Unicode's letters or decimal digits. So `²` and `Ⅳ` aren't
  names, but `々` and `ʺ` are, though they can stand for a ditto mark.
- A bay is a duct if its first word is all tildes, so no device has such a name. Its length is one
  more word. A range's ends may be equal, and neither may be 0.
- Invisible characters, such as a zero-width space, are left out.
- Lines end with LF or CR LF. Any other line end, such as a form feed or a lone CR, is skipped as a
  space at either end of a line or in a border. Anywhere else it's refused, even in a comment.
- Any other control character but a tab is refused, and so is a mark of text direction, unless it's
  in a comment.

Refusals:
- One mistake is shown, and it isn't always the first in the input. Lines are read in order, but a
  line's racks are read in the front's order, which is right to left in a rear drawing. Once every
  line has been read, all the rows are checked for a side that's drawn twice, then for a missing
  side or sides whose racks or slots differ, and last for a missing figure or a device that isn't a
  rectangle.
- A second power, in one bay or beside a name in one rack, is refused at the bay that has it, under
  the name as it's spelled there. A ditto mark's is refused under its device's name. If that bay has
  another mistake, such as a different power, that's shown instead.

The checks:
- From worst to best, airflow is rear to front, sideways, front to rear, and no fan.
- All of a device's power counts as heat.
- Two depths that add up to exactly the rack's depth fit. No room is kept for cables.
- A device that's as deep as its rack, but is in only one drawing, is a disagreement. So is one
  that the rear drawing partly covers with a blank.
- A slot with only a short device on the rear rails is open at the front, and gets a panel. Blank
  panels in a rear drawing close nothing in the front.
- A rear device closes the back that it touches even if it has a fan of its own.
- A panel may have any whole height up to the limit.

The report:
- Its left and right are as seen from the front.
- It spells a device's name as its first bay does, in the front drawing if it's there.
- A rack's lines about ducts are in the order of the places that they name. Where two begin at the
  same point, a duct's collision with a device comes before the line about its own length. A line
  that begins with a device's name stays with the other devices, even if it mentions a duct.
