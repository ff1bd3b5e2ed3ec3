// A hall of 20 m that's split by a solid partition. A scanner drives along one side of that, and
// then along the other.

import random
import rangemap { Grid, Margin, Point }
import ./places { Place, Rectangle, with_noise }

// The margin that README.md advises for a sensor that sees `reach` far, and goes no nearer to a
// wall than `nearest`.
pub fn advised_margin(reach: F64, nearest: F64) -> Margin {
  (reach / nearest).ceil().to_int(0, 1000) else panic("no margin is that large")
}

// Lengths are in meters.
pub data Drive {
  nearest: F64,       // From the partition to the scanner's path.
  range: F64 = 99.0,  // A ray that would be longer is a miss.
  face: F64 = 1.525,  // The y of the partition's lower face.
  thickness: F64 = 0.05,
  noise: F64 = 0.0,         // The standard deviation of a ray's length.
  parked_sweeps: Size = 0,  // These follow the 100 sweeps on each side, from where those ended.
}

// Whether the map that the drive leaves has a route through the partition.
pub fn Drive.opens_route(self, margin: Margin, radius: F64) -> Bool {
  floor = Rectangle { left: -10.02, right: 10.02, bottom: -1.48, top: 3.02 }
  partition = Rectangle { ..floor, bottom: @face, top: @face + @thickness }
  hall = Place { floor, solids: [partition] }
  var grid = Grid.new(420, 140, 0.05, margin: margin), rng = random.new(1)
  for y in [partition.bottom - @nearest, partition.top + @nearest] {
    for n in 0..100 + @parked_sweeps {
      sensor = Point { x: -5.0 + 0.1 * F64(min(n, 99)), y }
      var rays = with_noise(hall.scan(sensor), @noise, edit rng)
      for edit ray in rays {
        ray.is_hit = ray.length <= @range
        ray.length = min(ray.length, @range)
      }

      _ = grid.add_rays(rays)
    }
  }

  grid.route(Point { x: 0.0, y: 1.0 }, Point { x: 0.0, y: 2.2 }, radius) is not none
}
