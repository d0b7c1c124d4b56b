// Adds up heat. All the power that a device draws is taken to leave it as heat.
import ./inventory { Row }

pub fn watts_by_rack(row: Row) -> List<Int> {
  claim result.size == row.racks.size
  claim every rack, watts in result {
    watts == row.devices.sum(device => if device.key.rack == rack { Int(device.watts) } else { 0 })
  }

  claim every device in row.devices { device.key.rack < row.racks.size }

  // Between them, the racks have every device's heat once.
  claim result.sum() == row.devices.sum(device => Int(device.watts))

  var totals = List.filled(row.racks.size, 0)
  for device in row.devices { totals[device.key.rack] += device.watts }
  totals
}

// A watt is 3.412142 BTU an hour.
pub fn btu_per_hour(watts: Int) -> Int {
  watts.mul_div(3_412_142, 1_000_000, :half_even) else panic("no inventory in memory is that hot")
}

test btu_per_hour {
  0    => 0
  1    => 3
  3517 => 12_001
}
