import ./samples { face, point, tangle, tetrahedron, together }

// Returns the numbers of the faces that can be reached from one, by growing a set until it stops.
fn model_piece(whole: Mesh, first: Face) -> List<u32> {
  var reached = Set.of(first.corners())
  for _ in whole.faces {
    for other in whole.faces {
      if other.corners().any(corner => reached.has(corner)) { reached.extend(other.corners()) }
    }
  }

  List.filled_by(whole.faces.size, i => u32(i + 1)).filter(n => reached.has(whole.faces[n - 1].a))
}

test "each piece has just the faces that are joined, with their own points" (seed: u64) {
  whole = samples.shuffled(together([tangle(seed), tangle(seed +% 1)]), seed)
  split = Pieces.new(whole)
  expect split.face_numbers.sorted() == List.filled_by(whole.faces.size, i => u32(i + 1))

  for index in 0..split.count() {
    piece = split.piece(index)
    numbers = split.numbers_of(index)
    originals = numbers.map(number => whole.faces[number - 1])
    expect numbers == model_piece(whole, originals[0])
    expect piece.points.size
      == Set.of(originals.flat_map(original => copy original.corners()[..])).size
    for i, original in originals {
      expect piece.faces[i].corners().map(corner => piece.points[corner])
        == original.corners().map(corner => whole.points[corner])
    }
  }
}

test "one shared point joins two faces, and a shared position doesn't" {
  points = List.filled_by(5, i => point(i, i * i, 0))
  expect Pieces.new(Mesh { points, faces: [face(0, 1, 2), face(2, 3, 4)] }).count() == 1
  expect Pieces.new(together([tetrahedron(), tetrahedron()])).count() == 2
}

test "each face of a piece that's large enough to be laid out keeps its corners and its number" {
  whole = samples.shuffled(together([tangle(1), samples.terrain(100, 1), tangle(2)]), 1)
  split = Pieces.new(whole)
  expect split.face_numbers.sorted() == List.filled_by(whole.faces.size, i => u32(i + 1))
  for index in 0..split.count() {
    piece = split.piece(index)
    for i, number in split.numbers_of(index) {
      expect piece.faces[i].corners().map(corner => piece.points[corner])
        == whole.faces[number - 1].corners().map(corner => whole.points[corner])
    }
  }
}
