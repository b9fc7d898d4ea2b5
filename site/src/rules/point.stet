// Places on the island, in whole meters from its middle. x runs east and y runs south.

const meters_per_second = 2

pub data Point { x: Int, y: Int }

pub const dairy = Point { x: 0, y: 0 }

pub fn Point.distance_to(self, other: Point) -> Int {
  (across, down) = (F64(@x) - F64(other.x), F64(@y) - F64(other.y))
  (across * across + down * down).sqrt().to_int_clamped(0, 1_000_000)
}

// A van covers two meters a second. Even the shortest drive takes a second, so that a driver can
// divide by this.
pub fn Point.seconds_to(self, other: Point) -> Int {
  claim result > 0
  claim 2 * (result - 1) <= @distance_to(other) < 2 * result

  @distance_to(other) / meters_per_second + 1
}
