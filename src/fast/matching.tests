import ../mesh { Mesh }
import ../samples { moved, point, shuffled, tangle, terrain, together }
import ./loading { FewBits }

fn points_of(original: Mesh) -> List<Triples> {
  batches.read_points(loading.as_obj(original), loading.small_batches).0
}

test "points share an id just if they alone are at a place" (seed: u64, bits: FewBits, x: i16) {
  first = shuffled(together([terrain(7, seed), tangle(seed)]), seed)
  second = shuffled(together([terrain(6, seed), tangle(seed +% 1)]), seed +% 1)
  var (points, first_ids, cells) = Cloud.new(points_of(first), bits)
  shift = point(x, 3, -4)
  found = match_points(edit points, cells, points_of(moved(second, shift)), shift)

  expect Set.of(found.ids).size == second.points.size
  for i, position in second.points {
    expect points.spot(found.ids[i]).point() == position
    places = [first.points[..], second.points[..]].map(all => all.count(p => p == position))
    expect (found.ids[i] < found.first_new_id) == (places == [1, 1])
    if first.points.find(position) is some(partner) {
      expect found.ambiguous.has(first_ids[partner]) == (places != [1, 1])
    }
  }
}

fn guess_between(first: Mesh, second: Mesh) -> Point {
  guess_shift(extremes(points_of(first)), points_of(second), place => first.points.has(place))
}

test "the shift is guessed even if most of the extremes have changed" (seed: u64, x: i16) {
  slab = terrain(8, seed)
  chip = moved(samples.tetrahedron(), point(-50, -50, -50))
  expect guess_between(together([slab, chip]), moved(shuffled(slab, seed), point(x, 1, 2)))
    == point(x, 1, 2)
}

test "unrelated scans are left to the general code" {
  expect guess_between(terrain(4, 1), terrain(4, 2)) fails Unusual {}
}

test "a point that's moved back beyond 32 bits is left to the general code" {
  var (points, _, cells) = Cloud.new(points_of(terrain(2, 1)), 3)
  shift = each(point(-2_147_483_647, 0, 0), point(0, 1 << 32, 0), point(0, 0, -(1 << 32)))
  expect match_points(edit points, cells, points_of(terrain(2, 1)), shift) fails Unusual {}
}

test "no place that has a point is called vacant, however crowded its cell is" {
  var crowd = terrain(50, 1)
  crowd.points[each(100, 2500)..].fill(point(5, 5, 5))
  (points, _, cells) = Cloud.new(points_of(crowd), 8)
  expect not crowd.points.any(place => cells.is_vacant(points, place))
  expect cells.is_vacant(points, point(1 << 40, 5, 5))
}
