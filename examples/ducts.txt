ROW B FRONT
   | A1 1070mm     |
 4 |               |
 3 | ~~~ 500-700mm |
 2 | ~~~ 400mm     |
 1 | ~~~ 1050mm    |

ROW B REAR
   | A1               |
 4 | tor 450mm 250W v |
 3 | oob 400mm 60W v  |
 2 | kvm 200mm 30W v  |
 1 | patch 50mm 0W    |
