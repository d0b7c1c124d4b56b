ROW A

Inventory
  Rack  Slots           Device  Rails  Seen    Depth   Heat  Airflow
  A1    U8              switch  rear   rear   350 mm  120 W  rear to front
  A1    U6 (left 1/2)   nuc1    front  both   200 mm   40 W  front to rear
  A1    U6 (right 1/2)  modem   rear   rear   850 mm   10 W  no fan
  A1    U5              web1    front  both   750 mm  450 W  front to rear
  A1    U4              web2    front  both   750 mm  400 W  rear to front
  A1    U2-3            db      front  both   900 mm  900 W  front to rear
  A1    U3              pdu     rear   rear   150 mm    5 W  no fan
  A2    U8              patch   front  front  100 mm    0 W  no fan
  A2    U7              router  front  both   400 mm  250 W  left to right
  A2    U3              nas     front  front  500 mm  300 W  front to rear
  A2    U3              kvm     rear   rear   250 mm   30 W  front to rear
  A2    U1-2            ups     front  both   800 mm  150 W  front to rear

Heat
  A1     1,925 W  6,568 BTU/h
  A2       730 W  2,491 BTU/h
  Total  2,655 W  9,059 BTU/h

Disagreements between the drawings
  A1 U5: web1's power is 400 W in the front drawing and 450 W in the rear; using 450 W

Collisions
  A1 U3: db (900 mm) and pdu (150 mm) need 1050 mm, but the rack has 1000 mm

Airflow problems
  A1 U8: switch blows hot air into the cold aisle through an open slot
  A1 U4: web2 draws from the hot aisle and blows hot air into the cold aisle
  A2 U7: router draws and expels air at the sides of the rack, and not in the aisles
  A2 U3: kvm draws in the hot air behind nas

Blank panels to fit, as seen from the front
  A1  U8    1U  full width
  A1  U6    1U  right 1/2
  A1  U1    1U  full width
  A2  U4-6  3U  full width

SUMMARY

12 devices in 2 racks: 2,655 W, 9,059 BTU/h
Disagreements: 1
Collisions: 1
Devices that blow hot air into the cold aisle: 2
Other airflow problems: 2
Blank panels to fit: 4
  1 x 3U, full width
  2 x 1U, full width
  1 x 1U, 1/2 width
