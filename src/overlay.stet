// Lays the changed pieces of two scans over each other, and finds each face's twin: a face of the
// other scan with its corners at the same places.
import parallel
import ./hash
import ./mesh { Face, Mesh, Point }
import ./pool { Pool }
import ./scan { Scan }

// Some of a scan's pieces as one mesh, in the first scan's coordinates.
pub type Layer {
  pub readonly points: List<Point> = [],
  pub readonly places: List<u64> = [],  // The hash of each point.
  pub readonly faces: List<Face> = [],
  pub readonly face_numbers: List<u32> = [],
  pub readonly piece_of_face: List<u32> = [],  // A position in the list that made the layer.
}

// Moves each of the listed pieces back by its own shift.
pub fn Layer.new(scanned: Scan, indexes: [Int], shifts: [Point]) -> Layer {
  require shifts.size == indexes.size

  var layer = Layer {}
  for position, index in indexes {
    (piece, start) = (scanned.split.piece(index), u32(layer.points.size))
    for point in piece.points { layer.points.push(point.minus(shifts[position])) }
    for face in piece.faces {
      layer.faces.push(Face { a: start + face.a, b: start + face.b, c: start + face.c })
    }

    layer.face_numbers.extend(scanned.split.numbers_of(index))
    layer.piece_of_face.grow_by(piece.faces.size, u32(position))
  }

  layer.places = layer.points.map(point => hash.of_point(point))
  layer
}

// Takes some faces that have been picked out already, with a number and a piece for each.
pub fn Layer.of(
  take picked: Mesh,
  take face_numbers: List<u32>,
  take piece_of_face: List<u32>,
) -> Layer {
  require face_numbers.size == picked.faces.size, piece_of_face.size == picked.faces.size

  Mesh { points, faces } = take picked
  Layer {
    places: points.map(point => hash.of_point(point)),
    points,
    faces,
    face_numbers,
    piece_of_face,
  }
}

// What became of a face. A twin is given by its index in the other layer.
pub type Fate = kept(u32) | flipped(u32) | alone

pub fn Fate.twin(self) -> u32? {
  match self {
    :kept(twin) | :flipped(twin) => twin
    :alone => none
  }
}

// Returns the fates of each layer's faces. No face is the twin of two others.
pub fn find_twins(first: Layer, second: Layer) -> (List<Fate>, List<Fate>) {
  var free = Pool.new(second.faces.map(face => hash.of_directed_face(face, second.places)))
  var first_fates = List<Fate>.filled(first.faces.size, :alone)
  var second_fates = List<Fate>.filled(second.faces.size, :alone)
  keys = first.faces.map(face => hash.of_directed_face(face, first.places))
  for index, face in first.faces {
    free.prefetch(keys, index)
    twin = draw_twin(first, face, second, edit free) else continue
    (first_fates[index], second_fates[twin]) = (:kept(twin), :kept(u32(index)))
  }

  // This comes second, so that the two sides of a sheet aren't taken for each other.
  for index, face in first.faces {
    if first_fates[index] is not :alone { continue }
    twin = draw_twin(first, face.flipped(), second, edit free) else continue
    (first_fates[index], second_fates[twin]) = (:flipped(twin), :flipped(u32(index)))
  }

  (first_fates, second_fates)
}

// Marks each layer's points that were welded or split: no point of the other layer is at the same
// place, with the same faces around it. Faces without a twin are left out, since they're reported
// anyway.
pub fn find_seams(
  first: Layer,
  first_fates: [Fate],
  second: Layer,
  second_fates: [Fate],
) -> (List<Bool>, List<Bool>) {
  (first_fans, second_fans) =
    parallel.both_complete(() => first.fans(first_fates), () => second.fans(second_fates))
  partners = pool.pair_up(first_fans, second_fans, (_, _) => true)
  var second_seams = List.filled(second.points.size, true)
  for partner in partners {
    if partner != pool.unpaired { second_seams[partner] = false }
  }

  (partners.map(partner => partner == pool.unpaired), second_seams)
}

// Hashes each point's place with the faces around it that have twins.
fn Layer.fans(self, fates: [Fate]) -> List<u64> {
  var fans = copy @places
  for index, face in @faces {
    if fates[index] is :alone { continue }
    mixed = hash.of_face(face, @places)
    for corner in face.corners() { fans[corner] +%= mixed }
  }

  fans
}

fn draw_twin(first: Layer, face: Face, second: Layer, edit free: Pool) -> u32? {
  free.draw(hash.of_directed_face(face, first.places), twin => {
    second.faces[twin].rotations().any(turned => {
      first.points[face.a] == second.points[turned.a]
        and first.points[face.b] == second.points[turned.b]
        and first.points[face.c] == second.points[turned.c]
    })
  })
}
