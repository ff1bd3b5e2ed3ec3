// Measures README.md's table of how often a drive along a partition leaves a route through it.

import rangemap { Margin }
import /tests/split_hall { Drive, advised_margin }

const hall_reach = 15.0  // From the drive's start to the hall's far end, in meters.

// Out of 10 drives, with the partition at five places within its cells, and with and without noise.
fn routes_through(drive: Drive, margin: Margin, radius: F64) -> Int {
  var count = 0
  for shift in [-0.02, -0.01, 0.0, 0.01, 0.02] {
    for noise in [0.0, 0.01] {
      if Drive { ..drive, face: drive.face + shift, noise }.opens_route(margin, radius) {
        count += 1
      }
    }
  }

  count
}

fn measure(drive: Drive, radius: F64) {
  reach = min(drive.range, hall_reach)
  margins: [Margin; 4] = [0, 6, advised_margin(reach, drive.nearest), 1000]
  counts = margins.map(margin => routes_through(drive, margin, radius))
  Console.print(
    "{drive.nearest} m from {drive.thickness} m of wall, seeing {reach} m, "
      + "parked for {drive.parked_sweeps}, radius {radius}: {counts} with margins of {margins}"
  )
}

fn main() {
  for nearest in [1.0, 0.5, 0.3, 0.2] { measure(Drive { nearest }, radius: 0.2) }
  for range in [8.0, 4.0] { measure(Drive { nearest: 0.2, range }, radius: 0.2) }
  for thickness in [0.05, 0.1] {
    measure(Drive { nearest: 0.3, thickness }, radius: 0.0)
    measure(Drive { nearest: 0.3, thickness, parked_sweeps: 200 }, radius: 0.2)
  }
}
