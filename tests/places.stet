// Closed places, and what a scanner measures in them.

import random
import rangemap { Point, Ray }

pub data Rectangle { left: F64, right: F64, bottom: F64, top: F64 }

// The floor's outline is the outer walls' faces, and the solids stand on it.
pub data Place { floor: Rectangle, solids: List<Rectangle> = [] }

// A rectangle around (0, 0).
pub fn centered(x: F64, y: F64) -> Rectangle {
  Rectangle { left: -x, right: x, bottom: -y, top: y }
}

fn Rectangle.has(self, point: Point, slack: F64) -> Bool {
  @left - slack <= point.x <= @right + slack and @bottom - slack <= point.y <= @top + slack
}

// Whether a point is on the floor, and that far from every wall along either axis.
pub fn Place.has_floor_at(self, point: Point, clearance: F64 = 0.0) -> Bool {
  @floor.has(point, -clearance) and not @solids.any(solid => solid.has(point, clearance))
}

// How far along a line it gets into the rectangle, and how far it leaves it. If it misses, the
// first is the greater.
fn Rectangle.stretch(self, origin: Point, cos: F64, sin: F64) -> (F64, F64) {
  (left, right) = ((@left - origin.x) / cos, (@right - origin.x) / cos)
  (bottom, top) = ((@bottom - origin.y) / sin, (@top - origin.y) / sin)
  (max(min(left, right), min(bottom, top)), min(max(left, right), max(bottom, top)))
}

// A hit at the exact distance.
pub fn Place.measure(self, origin: Point, angle: F64) -> Ray {
  (cos, sin) = (angle.cos(), angle.sin())
  var length = @floor.stretch(origin, cos, sin).1
  for solid in @solids {
    (near, far) = solid.stretch(origin, cos, sin)
    if 0.0 <= near <= far { length = min(length, near) }
  }

  Ray { origin, angle, length, is_hit: true }
}

// A sweep of `count` rays, which are a degree apart. The first one's angle is in degrees.
pub fn Place.scan(self, origin: Point, first: F64 = 0.5, count: Size = 360) -> List<Ray> {
  List.filled_by(count, n => @measure(origin, (first + F64(n)).to_radians()))
}

// Adds noise with this standard deviation to each ray's length.
pub fn with_noise(take rays: List<Ray>, deviation: F64, edit rng: random.Rng) -> List<Ray> {
  for edit ray in rays {
    ray.length += 2.0 * deviation * (rng.float() + rng.float() + rng.float() - 1.5)
  }

  rays
}
