ROW A FRONT
   | A1 1000mm           | A2 800mm         |
   +---------------------+------------------+
 3 | nuc 200mm 40W ^ :   | ################ |
 2 | db 900mm 900W ^     |                  |
 1 | "                   | ups 800mm 150W ^ |

// From behind, the racks, the halves of a slot and the arrows are all reversed.
ROW A REAR
   | A2      | A1             |
   +---------+----------------+
 3 |         |        : nuc v |
 2 |         | pdu 150mm 5W o |
 1 | ups v   | db v           |
