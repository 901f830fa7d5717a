import ../samples { point, shuffled, terrain }
import ./loading { FewBits }

test "it accepts the right ids, and no others" (seed: u64, bits: FewBits, one: u8, other: u8) {
  slab = shuffled(terrain(7, seed), seed)
  (portions, _) = batches.read_points(loading.as_obj(slab), loading.small_batches)
  var (points, ids, _) = Cloud.new(portions, bits)
  firsts = batches.first_indexes(portions)
  var sorted = List.filled_by(portions.size, k => {
    own = ids[firsts[k]..firsts[k + 1]]
    cloud.Sorted.new(portions[k], own, own.map(id => id >> bits), points.tiles.size)
  })

  expect check_places(sorted, points, mesh.origin) and taken_once(ids, 64) is not none
  expect not check_places(sorted, points, point(0, 0, 1)) and taken_once(ids, 63) is none

  step = 1 + other % 63
  ids[one % 64] = ids[(one % 64 + step) % 64]
  expect taken_once(ids, 64) is none

  edit items = sorted[one % sorted.size].items
  edit tag = items[other % items.size].tag
  tag = (tag + step) % 64
  expect not check_places(sorted, points, mesh.origin)
}
