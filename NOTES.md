# Notes

## Open questions
- SPEC.md gives no format for the drawings, so README.md defines one. Drawings that technicians
  already keep may have to be converted to it.
- Does every row face the cold aisle? The program assumes so, since SPEC.md puts the blank panels
  in the front.
- Which rails hold a device? A drawing doesn't say, so a device in the front drawing is taken to be
  on the front rails, and any other on the rear rails.

## Rules that must always hold
1. A device that I drew from both sides is counted once in the heat total, and no device is left out.
2. Two devices share a slot only if their widths or depths allow it. I'm told of every pair that
   doesn't fit, and of no pair that does.
3. The listed blank panels cover every open front slot exactly: no gap is left, and no two overlap.
4. No listed blank panel covers any equipment.
5. I'm told of every machine that blows its hot air toward the cold aisle.
6. The rear drawing is read as a mirror image: its racks, its shared slots and its arrows.
7. A drawing that can't be understood is refused with its file and line, and never half reported.
