# Notes

## Open questions
None.

## Rules that must always hold
1. A device that I drew from both sides is counted once in the heat total, and no device is left out.
2. Two devices share a slot only if their widths or depths allow it. I'm told of every pair that
   doesn't fit, and of no pair that does.
3. The listed panels, plain and ducted, cover every open front slot exactly: no gap is left, and no
   two overlap.
4. No listed panel covers any equipment or fitted duct.
5. I'm told of every machine that blows its hot air toward the cold aisle.
6. The rear drawing is read as a mirror image: its racks, its shared slots and its arrows.
7. A drawing that can't be understood is refused with its file and line, and never half reported.
8. Within one rack of one drawing, two bays that each write out a name and a power are never counted
   as one device.
9. A device passes as ducted only if ducts reach its whole intake.
10. No listed plain panel closes any part of an intake.
11. If I fit the listed panels and draw them, the next report has no panel and no new collision, and
    every intake that was wholly open passes.
12. Devices that one drawing shows under one name in different racks never take each other's depth,
    power or arrow.
13. A device that one drawing has in the wrong rack of its row is never counted twice without a
    disagreement.
14. I'm told of every front-to-rear device on the front rails whose whole back is closed.
15. No accepted bay has two powers.

These tell devices apart by name and rack alone, with the limits that README.md gives.

## Other rules
- Where the drawings disagree, that's reported, and the checks use the deeper device, the shallower
  rack, the higher power, the worse airflow and the front drawing's position.
- From worst to best, airflow is rear to front, sideways, front to rear, and no fan.
- A rear drawing whose racks aren't in reverse order is refused, and so is one with other slots.
- A depth, a power or an arrow that's in neither drawing is refused, and never guessed.
- A second power beside a name in one rack is refused at the later bay, under the name as it's
  spelled there. If that bay has another mistake, such as a different power, that's shown instead.
  The same goes for two powers in one bay. A ditto mark's are refused under its device's name.
- The report spells a device's name as its first bay does, in the front drawing if it's there.
- A ditto mark's whole bay has to be below one device, which may be drawn there in several bays.
- A name's letter or digit is one of Unicode's letters or decimal digits. So `²` and `Ⅳ` aren't
  names, but `々` and `ʺ` are, though they can stand for a ditto mark.
- A bay that begins with an arrow, such as `^`, is told that a name has to come first.
- Invisible characters, such as a zero-width space, are left out. A control character or a mark of
  text direction in a drawing is refused.
- Lines end with LF or CR LF. Any other line end between two lines is refused, even after a comment.
- Only the first mistake in the input is shown. Mistakes in a row as a whole, such as a missing side,
  a missing depth or a device that isn't a rectangle, are looked for once every line has been read.
- All of a device's power counts as heat.
- Two depths that add up to exactly the rack's depth fit. No room is kept for cables.
- A device that's deeper than its rack is listed with the collisions.
- A device that's as deep as its rack, but is in only one drawing, is a disagreement. So is one
  that the rear drawing partly covers with a blank.
- A slot with only a short device on the rear rails is open at the front, and gets a panel. If that
  device draws its air from there, the panel is ducted, and the report says that it will need a duct.
- A fan that doesn't draw from the cold aisle, straight or through ducts, is an airflow problem.
- A rear device closes the back that it touches even if it has a fan of its own.
- A bay is a duct if its first word is all tildes, so no device has such a name. Its length is one
  more word. A range's ends may be equal, and neither may be 0.
- A duct that collides with a device still reaches it.
- An intake that's partly ducted and partly closed isn't given a panel for the closed part.
- A rack's lines about ducts are in the order of the places that they name. Where two begin at the
  same point, a duct's collision with a device comes before the line about its own length. A line
  that begins with a device's name stays with the other devices, even if it mentions a duct.
- Blank panels in a rear drawing close nothing in the front.
- Openings are filled from the bottom, with panels of any whole height up to the limit.
- The report's left and right are as seen from the front.
