// Meshes for the tests, and ways to copy and damage them.
import random
import ./mesh { Face, Mesh, Point }

pub fn point(x: Int, y: Int, z: Int) -> Point { Point { x, y, z } }

pub fn face(a: Int, b: Int, c: Int) -> Face { Face { a: u32(a), b: u32(b), c: u32(c) } }

// A small mesh with everything that a real one shouldn't have: points at the same place, unused
// points, repeated faces, and faces that use a point twice.
pub fn tangle(seed: u64) -> Mesh {
  var rng = random.new(seed)
  (count, width) = (1 + rng.below(9), 1 + rng.below(3))
  Mesh {
    points: List.filled_by(count, _ => point(rng.below(width), rng.below(width), 0)),
    faces: List.filled_by(
      1 + rng.below(7),
      _ => face(rng.below(count), rng.below(count), rng.below(count)),
    ),
  }
}

pub fn tetrahedron() -> Mesh {
  Mesh {
    points: [point(0, 0, 0), point(4, 0, 0), point(0, 5, 0), point(0, 0, 6)],
    faces: [face(0, 2, 1), face(0, 1, 3), face(1, 2, 3), face(2, 0, 3)],
  }
}

pub fn chip_at(x: Int, y: Int = 0) -> Mesh { moved(tetrahedron(), point(x, y, 0)) }

// A rough sheet of `side` by `side` squares, with two faces for each, like a scan of a slab.
pub fn terrain(side: Size, seed: u64) -> Mesh {
  var rng = random.new(seed), faces = List<Face>()
  row = side + 1
  for y in 0..side {
    for x in 0..side {
      at = y * row + x
      faces.extend([face(at, at + 1, at + row + 1), face(at, at + row + 1, at + row)])
    }
  }

  points = List.filled_by(row * row, i => point(10 * (i % row), 10 * (i / row), rng.below(1000)))
  Mesh { points, faces }
}

// The same, from a scanner that wrote 0 0 0 for the points that it missed, by column and row.
pub fn with_missed(side: Size, seed: u64, is_missed: fn(Int, Int) -> Bool) -> Mesh {
  var slab = terrain(side, seed)
  for i, edit position in slab.points {
    if is_missed(i % (side + 1), i / (side + 1)) { position = mesh.origin }
  }

  slab
}

// A grid that wraps around both ways, with every point at the origin. Each point looks like all the
// others, so color refinement can't tell two of these apart if they have as many points.
pub fn collapsed_torus(width: Size, height: Size) -> Mesh {
  var faces = List<Face>()
  for y in 0..height {
    for x in 0..width {
      (row, next_row, next_x) = (y * width, (y + 1) % height * width, (x + 1) % width)
      faces.push(face(row + x, row + next_x, next_row + next_x))
      faces.push(face(row + x, next_row + next_x, next_row + x))
    }
  }

  Mesh { points: List.filled(width * height, mesh.origin), faces }
}

// One mesh with the points and faces of all the parts, in order.
pub fn together(parts: [Mesh]) -> Mesh {
  var all = Mesh { points: [], faces: [] }
  for part in parts {
    new_index = List.filled_by(part.points.size, i => u32(all.points.size + i))
    all.faces.append(part.faces.map(each_face => each_face.renumbered(new_index)))
    all.points.extend(part.points)
  }

  all
}

pub fn obj_text(original: Mesh) -> Text {
  var text = ""
  for p in original.points { text.add("v {p.x} {p.y} {p.z}\n") }
  for f in original.faces { text.add("f {f.a + 1} {f.b + 1} {f.c + 1}\n") }
  text
}

// What another program might save: the points renumbered, the faces reordered, and each started at
// any corner.
pub fn shuffled(original: Mesh, seed: u64) -> Mesh {
  var rng = random.new(seed), new_index = List.filled_by(original.points.size, i => u32(i))
  rng.shuffle(edit new_index)
  var points = copy original.points
  for index, position in original.points { points[new_index[index]] = position }

  var faces = original.faces.map(each_face => each_face.renumbered(new_index))
  for edit each_face in faces {
    for _ in 0..rng.below(3) { each_face = each_face.rotated() }
  }

  rng.shuffle(edit faces)
  Mesh { points, faces }
}

pub fn moved(original: Mesh, shift: Point) -> Mesh {
  Mesh { points: original.points.map(position => position.plus(shift)), faces: original.faces }
}

// Pulls the first point far down and another far up, so that neither corner of the bounds gives a
// shift away.
pub fn spiked(original: Mesh, raised: Int) -> Mesh {
  var changed = copy original
  changed.points[0].z = -5000
  changed.points[raised].z = 5000
  changed
}

// The same triangles, each with three points of its own, as a copy that went through STL has.
pub fn unwelded(original: Mesh) -> Mesh {
  together(original.faces.map(each_face => Mesh {
    points: each_face.corners().map(corner => original.points[corner]),
    faces: [face(0, 1, 2)],
  }))
}

// Does some of everything that can happen to a scan, and also returns how far it was moved.
pub fn damaged(original: Mesh, seed: u64) -> (Mesh, Point) {
  var rng = random.new(seed), result = copy original
  for _ in 0..rng.below(4) {
    (at, corner) = (rng.below(result.faces.size), rng.below(result.points.size))
    match rng.below(6) {
      0 => result.faces[at] = result.faces[at].flipped()
      1 => _ = result.faces.remove(at)
      2 => result.faces.push(result.faces[at])
      3 => result.faces[at].b = u32(corner)
      4 => result.points[corner].x += 1
      else => result.points[..9].copy_from(moved(result, point(40, 0, 0)).points[..9])
    }
  }

  shift = point(rng.below(3), 0, 0)
  (moved(shuffled(result, seed), shift), shift)
}

// A triangle by its corners' positions, started at the lowest.
pub type Triangle = (Point, Point, Point)

pub fn triangle(whole: Mesh, face: Face, shift: Point) -> Triangle {
  corners = face.corners().map(corner => whole.points[corner].minus(shift))
  (a, b, c) = (corners[0], corners[1], corners[2])
  min((a, b, c), min((b, c, a), (c, a, b)))
}

// Whether two faces have their corners at the same places, whichever way they face.
pub fn repeats_a_triangle(whole: Mesh) -> Bool {
  places = whole.faces.map(each_face => each_face.corners().map(i => whole.points[i]).sorted())
  Set.of(places).size < places.size
}
