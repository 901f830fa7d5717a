import ../mesh { Mesh }
import ../samples { shuffled, terrain }
import ./loading { FewBits }

test "it reaches the points that a slow model does" (seed: u64, bits: FewBits, which: u8) {
  expect_model_levels(terrain(8, seed), which % 128, seed, bits)
}

// There, many faces span as many slots as the widest does.
test "it does so on a flat grid in one tile" {
  var flat = terrain(5, 1)
  for edit position in flat.points { position.z = 0 }
  expect_model_levels(flat, each(0..50), 1, 6)
}

fn expect_model_levels(slab: Mesh, which: Int, seed: u64, bits: FewBits) {
  var holed = copy slab
  hole = holed.faces.remove(which)
  both = loading.overlap_of(slab, shuffled(holed, seed), bits, mesh.origin)
  found = Nearby.new(both, 4)

  var reached = Set.of(hole.corners())
  for edges in 0..=4 {
    expect found.count_within(edges) == reached.size
    for id, level in found.levels {
      index = slab.points.find(both.points.spot(u32(id)).point()) else panic("it's the slab's")
      expect (level > 4 - edges) == reached.has(u32(index))
    }

    touching = slab.faces.filter(face => face.corners().any(corner => reached.has(corner)))
    for face in touching { reached.extend(face.corners()) }
  }
}
