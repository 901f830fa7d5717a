// A triangle mesh, as two flat arrays.

// A position, or the difference between two of them.
pub data Point { x: Int, y: Int, z: Int }

// The indexes of a triangle's points. Their order around the triangle says which way it faces.
pub data Face { a: u32, b: u32, c: u32 }

pub data Mesh { points: List<Point>, faces: List<Face> }
