#!/bin/sh
# Runs the built program, $PROGRAM, on whole data halls, and with output that can't be written.
set -eu

# Draws the FRONT or the REAR of 40 rows of 50 racks of 48 slots. The second argument is the body of
# an awk function that returns what's in one slot of one rack. It can use `is_front`, `rack`, `slot`
# and `position`, which is the rack's place from the viewer's left.
draw_side() {
  awk -v side="$1" '
    function cell(is_front, rack, slot, position) { '"$2"' }
    BEGIN {
      for (row = 1; row <= 40; row++) {
        print "ROW", row, side
        # The line above slot 48 has the names of the racks.
        for (slot = 49; slot >= 1; slot--) {
          line = slot == 49 ? "|" : slot " |"
          for (position = 1; position <= 50; position++) {
            rack = side == "FRONT" ? position : 51 - position
            text = slot == 49 ? "R" rack " 1000mm" : cell(side == "FRONT", rack, slot, position)
            line = line " " text " |"
          }
          print line
        }
      }
    }'
}

draw_hall() {
  draw_side FRONT "$1"
  draw_side REAR "$1"
}

# Runs the program with the remaining arguments, and leaves its output in `report`. That has to end
# with the lines in the first argument, and the exit code has to be 1.
expect_report() {
  echo "$1" > expected
  shift
  code=0
  "$PROGRAM" "$@" > report || code=$?
  test "$code" = 1
  tail -n "$(grep -c '' expected)" report | diff expected -
}

# In each rack the top 6 slots are open, and each other slot has two half-width servers of 100 W
# that are seen from both sides.
servers='
  if (slot > 42) return ""
  a = "a" rack "-" slot
  b = "b" rack "-" slot
  return is_front ? a " 700mm 100W ^ : " b " 700mm 100W ^" : b " 100W v : " a " 100W v"'
summary='168,000 devices in 2,000 racks: 16,800,000 W, 57,323,986 BTU/h
Disagreements: 0
Collisions: 0
Devices that blow hot air into the cold aisle: 0
Other airflow problems: 0
Blank panels to fit: 4000
  2000 x 4U, full width
  2000 x 2U, full width'
draw_side FRONT "$servers" > front
draw_side REAR "$servers" > rear
expect_report "$summary" front - < rear

# The same hall, with the same names in every rack.
sed -E 's/([ab])[0-9]+-/\1/g' front rear | expect_report "$summary" -
test "$(grep -c ' a42 ' report)" = 2000

# Every slot has two half-width switches on the rear rails. Those in the bottom 24 slots have their
# ducts, and the others are open.
switches='
  if (is_front) return slot > 24 ? "" : "~~~ 600mm : ~~~ 500-800mm"
  return "b" rack "-" slot " 300mm 100W v : a" rack "-" slot " 400mm 100W v"'
summary='Collisions: 0
Devices that blow hot air into the cold aisle: 0
Other airflow problems: 96000
Blank panels to fit: 96000
  48000 x 1U, 1/2 width, with a 600 mm duct
  48000 x 1U, 1/2 width, with a 700 mm duct'
draw_hall "$switches" | expect_report "$summary" -

# Each slot but the top one has a server, whose back is closed by a blank and a patch panel. In the
# top slot, the front has `pdu` in the odd racks, and the rear has it in the even ones.
blocked='
  if (slot == 48) return position % 2 ? "pdu 150mm 5W o" : "###"
  return is_front ? "web" slot " 950mm 100W ^" : "### : patch" slot " 50mm 0W"'
summary='Disagreements: 1000
Collisions: 0
Devices that blow hot air into the cold aisle: 0
Other airflow problems: 94000
Blank panels to fit: 0'
draw_hall "$blocked" | expect_report "$summary" -
test "$(grep -c 'only in the front drawing in R1; counting both' report)" = 1000

# The report is far larger than a pipe holds, so its reader is gone before it's all written.
{ "$PROGRAM" front rear 2> error || echo $? > code; } | head -n 1 > /dev/null
test "$(cat code)" = 141
test ! -s error

if [ -w /dev/full ]; then
  code=0
  "$PROGRAM" front rear > /dev/full 2> error || code=$?
  test "$code" = 3
  grep -q 'the report is incomplete' error
fi
