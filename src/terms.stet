// The terms in which claims speak of renumbered meshes. None of this is built.
import ./mesh { Face }

pub spec fn are_distinct(ids: [u32]) -> Bool {
  every j in 0..ids.size {
    every i in 0..j { ids[i] != ids[j] }
  }
}

pub spec fn is_within(face: Face, point_count: Int) -> Bool {
  face.a < point_count and face.b < point_count and face.c < point_count
}

pub spec fn are_within(faces: [Face], point_count: Int) -> Bool {
  every face in faces { is_within(face, point_count) }
}

// A face by the ids of its corners. `ids` has one for each point.
pub spec fn with_ids(face: Face, ids: [u32]) -> Face {
  Face { a: ids.get(face.a) else 0, b: ids.get(face.b) else 0, c: ids.get(face.c) else 0 }
}

// The lowest of the three ways to write a triangle, which is the same whichever corner it starts
// at.
pub spec fn spelled(face: Face) -> Face {
  claim result.is_rotation_of(face)

  lower(face, lower(face.rotated(), face.rotated().rotated()))
}

spec fn lower(one: Face, other: Face) -> Face {
  if (one.a, one.b, one.c) <= (other.a, other.b, other.c) { one } else { other }
}

// Two meshes have the same triangles if these lists are permutations of each other.
pub spec fn by_ids(faces: [Face], ids: [u32]) -> [Face] {
  faces.map(face => spelled(with_ids(face, ids)))
}
