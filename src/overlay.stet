// Lays the changed pieces of two scans over each other, and finds each face's twin: a face of the
// other scan with its corners at the same places.
import parallel
import ./hash
import ./mesh { Face, Mesh, Point }
import ./pool { Pool }
import ./scan { Scan }

// Some of a scan's pieces as one mesh, in the first scan's coordinates.
pub type Layer {
  pub readonly points: List<Point> = [],
  pub readonly places: List<u64> = [],  // The hash of each point.
  pub readonly faces: List<Face> = [],
  pub readonly face_numbers: List<u32> = [],
  pub readonly piece_of_face: List<u32> = [],  // A position in the list that made the layer.
}

// Moves each of the listed pieces back by its own shift.
pub fn Layer.new(scanned: Scan, indexes: [Int], shifts: [Point]) -> Layer {
  require shifts.size == indexes.size

  var layer = Layer {}
  for position, index in indexes {
    (piece, start) = (scanned.split.piece(index), u32(layer.points.size))
    for point in piece.points { layer.points.push(point.minus(shifts[position])) }
    for face in piece.faces {
      layer.faces.push(Face { a: start + face.a, b: start + face.b, c: start + face.c })
    }

    layer.face_numbers.extend(scanned.split.numbers_of(index))
    layer.piece_of_face.grow_by(piece.faces.size, u32(position))
  }

  layer.places = layer.points.map(point => hash.of_point(point))
  layer
}

// Takes some faces that have been picked out already, with a number and a piece for each.
pub fn Layer.of(
  take picked: Mesh,
  take face_numbers: List<u32>,
  take piece_of_face: List<u32>,
) -> Layer {
  require face_numbers.size == picked.faces.size, piece_of_face.size == picked.faces.size

  Mesh { points, faces } = take picked
  Layer {
    places: points.map(point => hash.of_point(point)),
    points,
    faces,
    face_numbers,
    piece_of_face,
  }
}

// What became of a face. A twin is given by its index in the other layer.
pub type Fate = kept(u32) | flipped(u32) | alone

pub fn Fate.twin(self) -> u32? {
  match self {
    :kept(twin) | :flipped(twin) => twin
    :alone => none
  }
}

// Returns the fates of each layer's faces. No face is the twin of two others.
pub fn find_twins(first: Layer, second: Layer) -> (List<Fate>, List<Fate>) {
  var free = Pool.new(second.faces.map(face => hash.of_directed_face(face, second.places)))
  var first_fates = List<Fate>.filled(first.faces.size, :alone)
  var second_fates = List<Fate>.filled(second.faces.size, :alone)
  keys = first.faces.map(face => hash.of_directed_face(face, first.places))
  for index, face in first.faces {
    free.prefetch(keys, index)
    twin = draw_twin(first, face, second, edit free) else continue
    (first_fates[index], second_fates[twin]) = (:kept(twin), :kept(u32(index)))
  }

  // This comes second, so that the two sides of a sheet aren't taken for each other.
  for index, face in first.faces {
    if first_fates[index] is not :alone { continue }
    twin = draw_twin(first, face.flipped(), second, edit free) else continue
    (first_fates[index], second_fates[twin]) = (:flipped(twin), :flipped(u32(index)))
  }

  (first_fates, second_fates)
}

// Returns the hashes of the places at which it was a toss-up which faces got twins: one of the
// listed faces got none, while an equal triangle with other points did.
pub fn Layer.toss_ups(self, fates: [Fate], alone: [u32]) -> Set<u64> {
  // For each triangle, its listed face, or none if several have different points.
  var listed = Map<u64, Face?>()
  for index in alone {
    face = @faces[index]
    edit known = listed.get_or_insert(hash.of_directed_face(face, @places), face)
    if known is some(earlier) and not earlier.is_rotation_of(face) { known = none }
  }

  var found = Set<u64>()
  for index, face in @faces {
    if fates[index] is :alone { continue }
    some(known) = listed.get(hash.of_directed_face(face, @places)) else continue
    if known is some(other) and other.is_rotation_of(face) { continue }
    found.add(hash.of_face(face, @places))
  }

  found
}

// Returns each layer's faces that are around a point that was welded or split: no point of the
// other layer is at the same place, with the same faces around it. Faces without a twin are left
// out, since they're reported anyway. So are those at the toss-ups, which may be the ones that
// really have none.
pub fn find_seams(
  first: Layer,
  first_fates: [Fate],
  second: Layer,
  second_fates: [Fate],
  toss_ups: Set<u64>,
) -> (List<u32>, List<u32>) {
  ((first_faces, first_fans), (second_faces, second_fans)) = parallel.both_complete(
    () => first.fans(first_fates, toss_ups),
    () => second.fans(second_fates, toss_ups),
  )

  partners = pool.pair_up(first_fans, second_fans, (_, _) => true)
  first_seams = partners.map(partner => partner == pool.unpaired)
  var second_seams = List.filled(second.points.size, true)
  for partner in partners {
    if partner != pool.unpaired { second_seams[partner] = false }
  }

  (first.touching(first_faces, first_seams), second.touching(second_faces, second_seams))
}

// Returns the faces that surely have twins, and hashes each point's place with those around it.
fn Layer.fans(self, fates: [Fate], toss_ups: Set<u64>) -> (List<u32>, List<u64>) {
  var faces = List<u32>(), fans = copy @places
  for index, face in @faces {
    if fates[index] is :alone { continue }
    mixed = hash.of_face(face, @places)
    if toss_ups.has(mixed) { continue }
    faces.push(u32(index))
    for corner in face.corners() { fans[corner] +%= mixed }
  }

  (faces, fans)
}

// Keeps the faces that have a corner at a marked point.
fn Layer.touching(self, faces: [u32], is_marked: [Bool]) -> List<u32> {
  faces.filter(face => @faces[face].corners().any(corner => is_marked[corner]))
}

fn draw_twin(first: Layer, face: Face, second: Layer, edit free: Pool) -> u32? {
  free.draw(hash.of_directed_face(face, first.places), twin => {
    second.faces[twin].rotations().any(turned => {
      first.points[face.a] == second.points[turned.a]
        and first.points[face.b] == second.points[turned.b]
        and first.points[face.c] == second.points[turned.c]
    })
  })
}
