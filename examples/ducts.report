ROW B

Inventory
  Rack  Slots  Device  Rails  Seen   Depth   Heat  Airflow
  A1    U4     tor     rear   rear  450 mm  250 W  front to rear
  A1    U3     oob     rear   rear  400 mm   60 W  front to rear
  A1    U2     kvm     rear   rear  200 mm   30 W  front to rear
  A1    U1     patch   rear   rear   50 mm    0 W  no fan

Heat
  A1     340 W  1,160 BTU/h
  Total  340 W  1,160 BTU/h

Collisions
  A1 U1: duct (1050 mm) and patch (50 mm) need 1100 mm, but the rack has 1070 mm

Airflow problems
  A1 U4: tor draws cold air through an open slot, and needs a duct once that's closed
  A1 U2: kvm draws air from inside the rack, and needs a 870 mm duct across its whole face
  A1 U2: duct isn't sealed to an intake
  A1 U1: duct isn't sealed to an intake

Blank panels to fit, as seen from the front
  A1  U4  1U  full width  with a 620 mm duct to tor

SUMMARY

4 devices in 1 rack: 340 W, 1,160 BTU/h
Disagreements: 0
Collisions: 1
Devices that blow hot air into the cold aisle: 0
Other airflow problems: 4
Blank panels to fit: 1
  1 x 1U, full width, with a 620 mm duct
