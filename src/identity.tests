import random
import ./mesh { Mesh }
import ./samples { collapsed_torus, face, moved, point, shuffled, tangle, terrain, tetrahedron }

// Compares the first piece of each mesh, whatever their sums are.
fn shift_between(one: Mesh, other: Mesh) -> Point? {
  confirm(Scan.new(one), 0, Scan.new(other), 0)?.shift
}

test "a shuffled and moved copy is identical" (seed: u64, x: i32) {
  original = terrain(4, seed)
  resaved = moved(shuffled(original, seed), point(x, 5, -7))
  expect shift_between(original, resaved) == point(x, 5, -7)
}

test "a copy with any damage isn't identical" (seed: u64, which: u8) {
  original = terrain(4, seed)
  var flipped = copy original, dented = copy original, repeated = copy original
  flipped.faces[which % 32] = original.faces[which % 32].flipped()
  dented.points[which % 25].z += 1
  repeated.faces.push(original.faces[which % 32])
  damaged = each(flipped, dented, repeated)
  expect shift_between(original, damaged) is none and shift_between(damaged, original) is none
}

// These are the proposals that colliding hashes would make.
test "the check refuses a wrong mapping" {
  solid = tetrahedron()
  piece = Piece { points: solid.points, faces: solid.faces }
  right = Mapping { points: [0, 1, 2, 3], faces: [0, 1, 2, 3] }
  expect check_copy(piece, piece, mesh.origin, right)
  expect not check_copy(piece, piece, point(0, 0, 1), right)
  expect not check_copy(piece, piece, mesh.origin, Mapping { ..right, points: [1, 0, 2, 3] })
  expect not check_copy(piece, piece, mesh.origin, Mapping { ..right, faces: [1, 0, 2, 3] })

  doubled = [face(0, 2, 1), face(0, 2, 1), face(1, 2, 3), face(2, 0, 3)]
  twice = Mapping { ..right, faces: [0, 0, 2, 3] }
  expect not check_copy(Piece { ..piece, faces: doubled }, piece, mesh.origin, twice)
}

test "two pieces with equal sums and different triangles aren't identical" {
  (wide, square) = (collapsed_torus(12, 3), collapsed_torus(6, 6))
  expect Scan.new(wide).whole.sums == Scan.new(square).whole.sums
  expect shift_between(wide, square) is none
}

// A slab with a second surface at the same place, facing the other way and joined at the rim.
fn two_sided_sheet(side: Size) -> Mesh {
  front = terrain(side, 1)
  count = front.points.size
  back_index = List.filled_by(count, i => {
    is_inside = 0 < i % (side + 1) < side and 0 < i / (side + 1) < side
    u32(if is_inside { count + i } else { i })
  })

  Mesh {
    points: front.points + front.points,
    faces: front.faces + front.faces.map(each_face => each_face.flipped().renumbered(back_index)),
  }
}

// A slab in which the scanner missed all but the first two rows.
fn mostly_missed(side: Size) -> Mesh {
  var slab = terrain(side, 1)
  slab.points[2 * (side + 1)..].fill(mesh.origin)
  slab
}

test "a shuffled copy is identical even if many of its points are tied" {
  original = each(collapsed_torus(9, 7), two_sided_sheet(12), mostly_missed(30))
  expect shift_between(original, shuffled(original, each(1, 2, 3))) == mesh.origin
}

test "a shuffled copy is identical even if the scanner missed a wide area in the middle" {
  set_time_limit(120s)
  original = samples.with_missed(110, 1, (x, y) => 5 <= x < 105 and 5 <= y < 105)
  expect shift_between(shuffled(original, 1), shuffled(original, 2)) == mesh.origin
}

// A slab with some missed areas, which may reach its rim or have islands in them.
fn any_missed(seed: u64) -> Mesh {
  var rng = random.new(seed)
  side = rng.between(20, 32)

  // Each is a first and a last column, and a first and a last row. The first area is a wide one.
  areas = List.filled_by(rng.between(1, 5), k => {
    reach = if k == 0 { 6 } else { side }
    (rng.below(reach), side - rng.below(reach), rng.below(reach), side - rng.below(reach))
  })

  samples.with_missed(side, seed, (x, y) => {
    areas.count(((left, right, low, high)) => left <= x <= right and low <= y <= high) % 2 == 1
  })
}

// Whether the search matches two meshes of one piece, in the steps that a large piece has for each
// face. One round of refinement leaves a small mesh as many ties as eight leave a large one.
fn is_matched_in_time(first: Mesh, second: Mesh) -> Bool {
  colors = [first, second].map(own => {
    refine.of_faces(own.faces, own.points.map(at => hash.of_point(at)), 1)
  })

  (one, other) = (Piece.of(first), Piece.of(second))
  labels = ties.untie(one, colors[0], other, colors[1], 200 * one.faces.size) else return false
  check_copy(one, other, mesh.origin, propose(one, labels.0, other, labels.1))
}

test "whatever the scanner missed, the search's steps grow only with the faces" (
  seed: u64,
  which: u16,
) {
  original = shuffled(any_missed(seed), seed)
  var copied = shuffled(original, seed +% 1)
  expect is_matched_in_time(original, copied)

  edit turned = copied.faces[which % copied.faces.size]
  turned = turned.flipped()
  expect not is_matched_in_time(original, copied)
}

// Each bit of the pattern keeps one of the eight faces in a block of two by two squares.
test "no pattern of holes in a missed, two-sided sheet makes the search long" {
  set_time_limit(120s)
  (side, pattern) = (24, each(1..256))
  var sheet = samples.with_missed(side, 1, (_, y) => y > 0)
  for i, own in sheet.faces.take() {
    bit = i / (2 * side) % 2 * 4 + i % 4
    if (pattern >> bit) & 1 == 1 { sheet.faces.extend([own, own.flipped()]) }
  }

  expect is_matched_in_time(shuffled(sheet, 1), shuffled(sheet, 2))
}

// A sheet or a tube that repeats a small pattern of holes, flips, two-sided faces and fins. The
// scanner missed all of it, all but one point or one row, or a round area.
fn any_lattice(seed: u64) -> Mesh {
  var rng = random.new(seed)
  (side, missed, is_tube) = (6 * rng.between(3, 5), rng.below(4), rng.below(2) == 0)
  slab = samples.with_missed(side, seed, (x, y) => {
    is_inside = (2 * x - side).pow(2) + (2 * y - side).pow(2) < side * side
    [true, x + y > 0, y > 0, is_inside][missed]
  })

  (across, down, is_two_sided) = (rng.between(1, 3), rng.between(1, 3), rng.below(3) > 0)
  hole_count = across * down - Int(rng.below(3) == 0)
  var pattern = List.filled_by(2 * across * down, k => Int(k >= hole_count) * rng.between(1, 6))
  rng.shuffle(edit pattern)
  joined = List.filled_by(slab.points.size, i => {
    u32(if is_tube and i % (side + 1) == side { i - side } else { i })
  })

  var lattice = Mesh { points: slab.points, faces: [] }
  for i, flat in slab.faces {
    own = flat.renumbered(joined)
    kind = pattern[i / (2 * side) % down * 2 * across + i % (2 * across)]
    if kind == 0 { continue }
    if is_two_sided or kind != 1 { lattice.faces.push(own) }
    if is_two_sided or kind == 1 { lattice.faces.push(own.flipped()) }
    for _ in 0..2 * Int(kind == 2) {
      lattice.faces.push(face(own.a, own.b, lattice.points.size))
      lattice.points.push(mesh.origin)
    }
  }

  lattice
}

test "no lattice of any other pattern makes the search long" (seed: u64) {
  set_time_limit(120s)
  original = any_lattice(seed)
  expect is_matched_in_time(shuffled(original, seed), shuffled(original, seed +% 1))
}

// Hubs that share one point, each with closed fans of these sizes. Colors can't tell a fan of six
// from two of three, so the search has to guess at each hub, and again at each fan.
fn fans(hubs: [List<Int>]) -> Mesh {
  var faces = List<Face>(), count = 1
  for sizes in hubs {
    hub = count
    faces.push(face(0, 0, hub))
    count += 1
    for size in sizes {
      for k in 0..size { faces.push(face(hub, count + k, count + (k + 1) % size)) }
      count += size
    }
  }

  Mesh { points: List.filled(count, mesh.origin), faces }
}

test "a wrong guess is taken back, however late it shows" (seed: u64) {
  var rng = random.new(seed)
  kinds: List<List<Int>> = [[3, 3, 3, 3], [3, 3, 6], [6, 6]]
  picks = List.filled_by(6, _ => copy kinds[rng.below(3)])
  (first, second) = (shuffled(fans(picks[..3]), seed), shuffled(fans(picks[3..]), seed +% 1))
  expect shift_between(first, shuffled(first, seed)) == mesh.origin
  expect (shift_between(first, second) is not none) == (picks[..3].sorted() == picks[3..].sorted())
}

test "a search that runs out of steps says so" {
  (wide, square) = (Scan.new(collapsed_torus(12, 3)), Scan.new(collapsed_torus(6, 6)))
  expect ties.untie(
    wide.split.piece(0),
    wide.colors(0),
    square.split.piece(0),
    square.colors(0),
    99,
  ) fails ties.TooManyTies {}
}

// The slow model tries every numbering that extends `chosen`.
fn has_numbering(one: Piece, other: Piece, chosen: List<u32>) -> Bool {
  if chosen.size == one.points.size {
    return spellings(one.faces.map(each_face => each_face.renumbered(chosen)))
      == spellings(other.faces)
  }

  List.filled_by(other.points.size, j => u32(j)).any(j => {
    not chosen.has(j)
      and one.points[chosen.size] == other.points[j]
      and has_numbering(one, other, chosen + [j])
  })
}

fn spellings(faces: [Face]) -> List<(u32, u32, u32)> {
  faces.map(f => min((f.a, f.b, f.c), min((f.b, f.c, f.a), (f.c, f.a, f.b)))).sorted()
}

// Flipping a face keeps every color, so only the search can tell whether it made a difference.
test "it agrees with trying every numbering" (seed: u64, flips: u8) {
  var small = tangle(seed)
  small.faces.retain(each_face => each_face.corners().all(corner => corner < 6))
  small.faces.push(face(0, 0, 0))
  var changed = copy small
  for i, edit each_face in changed.faces {
    if (flips >> i) & 1 == 1 { each_face = each_face.flipped() }
  }

  (first, second) = (Scan.new(small), Scan.new(shuffled(changed, seed)))
  for i in 0..first.split.count() {
    for j in 0..second.split.count() {
      (one, other) = (first.split.piece(i), second.split.piece(j))
      expected = one.points.size == other.points.size and has_numbering(one, other, [])
      expect (confirm(first, i, second, j)?.shift == mesh.origin) == expected
    }
  }
}

// With one color for all points, the search gets no help, and has to back up.
test "the search alone matches any shuffled copy" (seed: u64) {
  original = Mesh { ..tangle(seed), points: tangle(seed).points.map(_ => mesh.origin) }
  first = Scan.new(original)
  one = first.split.piece(0)
  resaved = shuffled(Mesh { points: one.points, faces: one.faces }, seed)
  other = Piece { points: resaved.points, faces: resaved.faces }
  colors = one.points.map(_ => u64(7))
  labels = ties.untie(one, colors, other, colors, ties.step_limit(one)) else panic("no match")
  expect check_copy(one, other, mesh.origin, propose(one, labels.0, other, labels.1))
}
