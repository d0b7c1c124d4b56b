#!/bin/sh
# Runs the built program, $PROGRAM, on a whole data hall, and with output that can't be written.
set -eu

# Draws 40 rows of 50 racks of 48 slots. In each rack the top 6 slots are open, and each other slot
# has two half-width servers of 100 W that are seen from both sides.
draw_hall() {
  awk -v side="$1" 'BEGIN {
    for (row = 1; row <= 40; row++) {
      print "ROW", row, side
      for (slot = 49; slot >= 1; slot--) {
        line = slot == 49 ? "|" : slot " |"
        for (n = 1; n <= 50; n++) {
          rack = side == "FRONT" ? n : 51 - n
          a = "a" rack "-" slot
          b = "b" rack "-" slot
          if (slot == 49) cell = "R" rack " 1000mm"
          else if (slot > 42) cell = ""
          else if (side == "FRONT") cell = a " 700mm 100W ^ : " b " 700mm 100W ^"
          else cell = b " 100W v : " a " 100W v"
          line = line " " cell " |"
        }
        print line
      }
    }
  }'
}

draw_hall FRONT > front
draw_hall REAR > rear
cat > expected <<'END'
168,000 devices in 2,000 racks: 16,800,000 W, 57,323,986 BTU/h
Disagreements: 0
Collisions: 0
Devices that blow hot air into the cold aisle: 0
Other airflow problems: 0
Blank panels to fit: 4000
  2000 x 4U, full width
  2000 x 2U, full width
END

code=0
"$PROGRAM" front - < rear > report || code=$?
test "$code" = 1
tail -n 8 report | diff expected -

# The same hall, with the same names in every rack.
code=0
sed -E 's/([ab])[0-9]+-/\1/g' front rear | "$PROGRAM" - > report || code=$?
test "$code" = 1
tail -n 8 report | diff expected -
test "$(grep -c ' a42 ' report)" = 2000

# Draws as large a hall with two half-width switches on the rear rails in every slot. Those in the
# bottom 24 slots have their ducts, and the others are open.
draw_switches() {
  awk -v side="$1" 'BEGIN {
    for (row = 1; row <= 40; row++) {
      print "ROW", row, side
      for (slot = 49; slot >= 1; slot--) {
        line = slot == 49 ? "|" : slot " |"
        for (n = 1; n <= 50; n++) {
          rack = side == "FRONT" ? n : 51 - n
          if (slot == 49) cell = "R" rack " 1000mm"
          else if (side == "FRONT") cell = slot > 24 ? "" : "~~~ 600mm : ~~~ 500-800mm"
          else cell = "b" rack "-" slot " 300mm 100W v : a" rack "-" slot " 400mm 100W v"
          line = line " " cell " |"
        }
        print line
      }
    }
  }'
}

cat > expected <<'END'
Collisions: 0
Devices that blow hot air into the cold aisle: 0
Other airflow problems: 96000
Blank panels to fit: 96000
  48000 x 1U, 1/2 width, with a 600 mm duct
  48000 x 1U, 1/2 width, with a 700 mm duct
END

code=0
{ draw_switches FRONT; draw_switches REAR; } | "$PROGRAM" - > report || code=$?
test "$code" = 1
tail -n 6 report | diff expected -

# Draws as large a hall with a server in every slot, whose back is closed by a blank and a patch
# panel. In each row, the front has `pdu` in the odd racks, and the rear has it in the even ones.
draw_blocked() {
  awk -v side="$1" 'BEGIN {
    for (row = 1; row <= 40; row++) {
      print "ROW", row, side
      for (slot = 49; slot >= 1; slot--) {
        line = slot == 49 ? "|" : slot " |"
        for (n = 1; n <= 50; n++) {
          rack = side == "FRONT" ? n : 51 - n
          if (slot == 49) cell = "R" rack " 1000mm"
          else if (slot == 48) cell = n % 2 ? "pdu 150mm 5W o" : "###"
          else if (side == "FRONT") cell = "web" slot " 950mm 100W ^"
          else cell = "### : patch" slot " 50mm 0W"
          line = line " " cell " |"
        }
        print line
      }
    }
  }'
}

cat > expected <<'END'
Disagreements: 1000
Collisions: 0
Devices that blow hot air into the cold aisle: 0
Other airflow problems: 94000
Blank panels to fit: 0
END

code=0
{ draw_blocked FRONT; draw_blocked REAR; } | "$PROGRAM" - > report || code=$?
test "$code" = 1
tail -n 5 report | diff expected -
test "$(grep -c 'only in the front drawing in R1; counting both' report)" = 1000

# The report is far larger than a pipe holds, so its reader is gone before it's all written.
{ "$PROGRAM" front rear 2> error || echo $? > code; } | head -n 1 > /dev/null
test "$(cat code)" = 141
test ! -s error

if [ -w /dev/full ]; then
  code=0
  "$PROGRAM" front rear > /dev/full 2> error || code=$?
  test "$code" = 3
  grep -q 'the report is incomplete' error
fi
