// Seen from the cold aisle.
ROW A FRONT
   | A1 1000mm                             | A2 800mm                |
   +---------------------------------------+-------------------------+
 8 |                                       | patch 100mm 0W          |
 7 | ##################################### | router 400mm 250W >     |
 6 | nuc1 200mm 40W ^ :                    |                         |
 5 | web1 750mm 400W ^                     |                         |
 4 | web2 750mm 400W v                     |                         |
 3 | db 900mm 900W ^                       | nas 500mm 300W ^        |
 2 | "                                     | ups 800mm 150W ^        |
 1 |                                       | "                       |
   +---------------------------------------+-------------------------+

// Seen from the hot aisle, so the racks, the bays and the arrows are all reversed.
ROW A REAR
   | A2                      | A1                                    |
   +-------------------------+---------------------------------------+
 8 |                         | switch 350mm 120W ^                   |
 7 | router <                |                                       |
 6 |                         | modem 850mm 10W o : nuc1 v            |
 5 |                         | web1 450W v                           |
 4 |                         | web2 ^                                |
 3 | kvm 250mm 30W v         | pdu 150mm 5W o                        |
 2 | ups v                   | db v                                  |
 1 | "                       |                                       |
   +-------------------------+---------------------------------------+
