// A triangle mesh, as two flat arrays.

// A position, or the difference between two of them.
pub data Point { x: Int, y: Int, z: Int }

// The indexes of a triangle's points. Their order around the triangle says which way it faces.
pub data Face { a: u32, b: u32, c: u32 }

pub data Mesh { points: List<Point>, faces: List<Face> }

// The smallest box along the axes that holds some points.
pub data Bounds { low: Point, high: Point }

pub const origin = Point { x: 0, y: 0, z: 0 }

pub fn Point.plus(self, other: Point) -> Point {
  Point { x: @x + other.x, y: @y + other.y, z: @z + other.z }
}

pub fn Point.minus(self, other: Point) -> Point {
  Point { x: @x - other.x, y: @y - other.y, z: @z - other.z }
}

pub spec fn is_shifted(one: Point, other: Point, shift: Point) -> Bool {
  other.x - one.x == shift.x and other.y - one.y == shift.y and other.z - one.z == shift.z
}

pub Point is Ordered

pub fn Face.corners(self) -> [u32; 3] { [@a, @b, @c] }

// The same triangle, started at its next corner.
pub fn Face.rotated(self) -> Face { Face { a: @b, b: @c, c: @a } }

// The three ways to write the same triangle.
pub fn Face.rotations(self) -> [Face; 3] { [self, @rotated(), @rotated().rotated()] }

// The same triangle, facing the other way.
pub fn Face.flipped(self) -> Face { Face { a: @a, b: @c, c: @b } }

pub fn Face.is_rotation_of(self, other: Face) -> Bool {
  self == other or @rotated() == other or self == other.rotated()
}

pub fn Face.renumbered(self, new_index: [u32]) -> Face {
  Face { a: new_index[@a], b: new_index[@b], c: new_index[@c] }
}

// Leaves this mesh empty.
pub fn Mesh.take(edit self) -> Mesh { Mesh { points: @points.take(), faces: @faces.take() } }

pub fn Bounds.around(points: [Point]) -> Bounds {
  require points.size > 0
  claim every point in points {
    result.low.x <= point.x and result.low.y <= point.y and result.low.z <= point.z
  }

  claim any point in points { point.x == result.low.x }
  claim any point in points { point.y == result.low.y }
  claim any point in points { point.z == result.low.z }

  var bounds = Bounds { low: points[0], high: points[0] }
  for point in points { bounds = bounds.including(point) }
  bounds
}

pub fn Bounds.including(self, point: Point) -> Bounds {
  Bounds {
    low: Point { x: min(@low.x, point.x), y: min(@low.y, point.y), z: min(@low.z, point.z) },
    high: Point { x: max(@high.x, point.x), y: max(@high.y, point.y), z: max(@high.z, point.z) },
  }
}
