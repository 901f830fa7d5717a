import ../mesh { Mesh }
import ../samples { shuffled, terrain }
import ./loading { FewBits }

test "it reaches the points that a plain search does" (seed: u64, bits: FewBits, which: u8) {
  slab = terrain(8, seed)
  var holed = copy slab
  hole = holed.faces.remove(which % 128)
  both = loading.overlap_of(slab, shuffled(holed, seed), bits, mesh.origin)
  found = Nearby.new(both, 4)

  var reached = Set.of(hole.corners())
  for edges in 0..=4 {
    expect found.count_within(edges) == reached.size
    for id, level in found.levels {
      index = slab.points.find(both.points.spot(u32(id)).point()) else panic("it's the slab's")
      expect (level > 4 - edges) == reached.has(u32(index))
    }

    touching = slab.faces.filter(face => face.corners().any(corner => reached.has(corner)))
    for face in touching { reached.extend(face.corners()) }
  }
}
