import ../samples { point, shuffled, tangle, terrain, together }
import ./loading { FewBits }

test "each face keeps its corners and its number" (seed: u64, bits: FewBits, is_wide: Bool) {
  limit = if is_wide { 2_147_483_647 } else { 9 }
  var original = shuffled(together([tangle(seed), terrain(5, seed)]), seed)
  original.points.extend([point(-limit, limit, 0), point(limit, -limit, limit)])
  (points, filed) = loading.tiled(original, bits)
  expect points.tiles.flatten().map(spot => spot.point()).sorted() == original.points.sorted()

  var all = List<Numbered>()
  for index, tile in filed {
    expect tile.faces.is_sorted_by(face => face.a)
    expect tile.crossing.all(item => points.tile_of(item.face.a) == index)
    all.extend(tile.crossing)
    for i, face in tile.faces {
      all.push(Numbered { face: face.in_tile(index, bits), number: tile.numbers[i] })
    }
  }

  expect all.map(item => item.number).sorted()
    == List.filled_by(original.faces.size, i => u32(i + 1))
  for item in all {
    expect original.faces[item.number - 1].rotations().any(face => {
      face.corners().map(corner => original.points[corner])
        == item.face.corners().map(id => points.spot(id).point())
    })
  }
}

test "a triangle has one spelling, whichever corner it starts at" {
  face = samples.face(each(0..3), each(0..3), each(0..3))
  spelled = lowest_first(face.a, face.b, face.c)
  expect spelled.is_rotation_of(face) and spelled == lowest_first(face.b, face.c, face.a)
  expect spelled.a == face.corners().min()
}

test "few faces of a shuffled surface cross between tiles" {
  var slab = terrain(60, 1)
  for edit position in slab.points { position.z %= 5 }
  (_, filed) = loading.tiled(shuffled(slab, 1), 10)
  expect filed.sum(tile => tile.crossing.size) < slab.faces.size / 6
}
