# racks

Reconciles the front and rear drawings of rows of equipment racks. It matches the two views into one
inventory, and lists heat totals, disagreements between the drawings, depth collisions, airflow
problems and the blank panels that would close the front.

    stet build                      # writes tmp/main
    tmp/main examples/row-a.txt     # prints examples/row-a.report
    tmp/main --tallest-panel 1 - < examples/row-a.txt

Give it any number of files, or `-` for standard input. A row's two drawings may be in one file or
in two. Panels are at most 4U tall, unless `--tallest-panel` says otherwise.

It exits with 0 if there's nothing to mend, 1 if there's a problem or a panel to fit, 2 if the input
can't be read or understood, and 3 if the report couldn't be written.

## The drawings

Draw each side as you see it from its aisle. The front faces the cold aisle.

```
ROW A FRONT
   | A1 1000mm           | A2 800mm         |
   +---------------------+------------------+
 3 | nuc 200mm 40W ^ :   | ################ |
 2 | db 900mm 900W ^     |                  |
 1 | "                   | ups 800mm 150W ^ |

// From behind, the racks, the halves of a slot and the arrows are all reversed.
ROW A REAR
   | A2      | A1             |
   +---------+----------------+
 3 |         |        : nuc v |
 2 |         | pdu 150mm 5W o |
 1 | ups v   | db v           |
```

Here `db` is counted once, it collides with `pdu`, and two panels are needed.

| Write | For |
|-|-|
| `ROW A FRONT`, `ROW A REAR` | the start of a drawing |
| `\| A1 1000mm \|` | on the next line, each rack's name and its usable depth |
| `12 \| … \|` or `U12 \| … \|` | a slot. Draw every slot, counting down or up |
| `db 900mm 900W ^` | a device: a one-word name, and then its depth, power and arrow in any order |
| `^` `v` | air that moves away from you, or toward you. A normal server is `^` in front and `v` behind |
| `<` `>` | air that moves to your left or right. `↑ ↓ ← →` work too |
| `o` | no fan. A device of `0W` needs no arrow |
| `:` | a slot that's divided into equal bays, up to 24. `a : a : b` gives `a` two thirds |
| `"`, or the name again | a device that goes on from the line above |
| `###` | a blank panel that's already fitted, or a slot that a shorter rack doesn't have |
| nothing | an open slot or bay |

- **A name is one device.** Use the same name in both drawings, and no name for two devices
  in one row of racks. Case doesn't matter. Each depth, power and arrow only has to be in one of the
  two drawings.
- **The front drawing has only what's on the front rails.** The rear drawing has what's on the rear
  rails, and whatever you can see of the rest.
- Numbers are whole, with at most nine digits. The bars needn't line up. Empty lines, border lines
  and lines that begin with `//` are skipped.

## What's proved, and what's tested

Proved, for whatever was read from the drawings:
- If the drawings are accepted, each name in either or both is exactly one device, with the higher
  of its two powers. The racks' heat totals count each device once.
- Among a rack's devices, a pair is found to collide if and only if both would fill the same point.
- The panels cover each open point of a rack's front exactly once. None covers a fitted blank, or
  equipment that reaches the front where the inventory has it.
- If either drawing has a device blowing toward the front, so does the inventory. Every such device
  in a rack is an airflow problem, and it counts as heating the cold aisle just when it reaches the
  front or is behind an opening.

Only tested: reading and mirroring the drawings, which drawings are refused, where the inventory
puts a device and how deep it is, passing each rack's devices and openings to the checks above,
disagreements, a device that's deeper than its rack, the kinds of other airflow problems, and the
report's wording and summary. One test draws random rows of boxes from both aisles, and compares the
findings with a cell-by-cell model. Another runs the built program on 2,000 racks.
