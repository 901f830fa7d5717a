// The hashes that every sum is made of. People keep their sums, so these must never change.
import splitmix
import ./mesh { Face, Point }

const odd_factor: u64 = 0xd6e8_feb8_6659_fd93

// The order of the two matters.
pub inline fn pair(first: u64, second: u64) -> u64 {
  splitmix.mix(first *% odd_factor +% second +% splitmix.increment)
}

pub inline fn of_point(point: Point) -> u64 {
  pair(pair(pair(0, u64.wrap(point.x)), u64.wrap(point.y)), u64.wrap(point.z))
}

// Hashes three hashes, in any order.
pub inline fn unordered(a: u64, b: u64, c: u64) -> u64 { splitmix.mix(a +% b +% c) }

// Hashes three hashes as a ring, so the start doesn't matter and the direction does.
pub inline fn ring(a: u64, b: u64, c: u64) -> u64 { unordered(pair(a, b), pair(b, c), pair(c, a)) }

// Hashes a face by its points' colors, whichever way it faces.
pub inline fn of_face(face: Face, colors: [u64]) -> u64 {
  unordered(colors[face.a], colors[face.b], colors[face.c])
}

pub inline fn of_directed_face(face: Face, colors: [u64]) -> u64 {
  ring(colors[face.a], colors[face.b], colors[face.c])
}

// Flipping a face keeps its hash. Refinement mixes a face's colors in the same way.
pub proof fn flipping_keeps_hash(face: Face, colors: [u64]) {
  require face.a < colors.size, face.b < colors.size, face.c < colors.size

  claim of_face(face.flipped(), colors) == of_face(face, colors)
}
