import ./samples { tangle, terrain }

// The slow model, which asks each point in turn for the faces around it.
fn model_round(faces: [Face], before: [u64]) -> List<u64> {
  List.filled_by(before.size, point => {
    var around: u64 = 0
    for face in faces {
      for corner in face.corners() {
        if corner == point { around +%= hash.of_face(face, before) }
      }
    }

    hash.pair(before[point], around)
  })
}

test "it gives the slow model's colors" (seed: u64) {
  split = Pieces.new(samples.shuffled(samples.together([tangle(seed), terrain(2, seed)]), seed))
  seeds = split.points.map(point => hash.of_point(point))
  refined = colors(split, seeds, 3)
  for index in 0..split.count() {
    var expected = copy split.part(seeds, index)
    for _ in 0..3 { expected = model_round(split.piece(index).faces, expected) }
    expect split.part(refined, index) == expected
  }
}
