part of cloud

import ../../terms

spec fn is_point(item: Placed, point: Point, tag: u32) -> Bool {
  item.tag == tag and item.spot.point() == point
}

// Whether it has just these points, each with its tag and under its key.
pub spec fn Sorted.is_by_key(
  self,
  read: [Point],
  tags: [u32],
  keys: [u32],
  key_count: Int,
) -> Bool {
  tags.size == read.size
    and keys.size == read.size
    and (every i, key in keys {
      key < key_count
        and any item in bucket(@items, @starts, key) { is_point(item, read[i], tags[i]) }
    })
    and every key in 0..key_count {
      every item in bucket(@items, @starts, key) {
        any i in 0..keys.size { keys[i] == key and is_point(item, read[i], tags[i]) }
      }
    }
}

proof fn is_sorted_by_key(
  sorted: Sorted,
  indexes: [u32],
  read: [Point],
  tags: [u32],
  keys: [u32],
  key_count: Int,
) {
  require tags.size == read.size, keys.size == read.size, sorted.items.size == indexes.size
  require every at, i in indexes {
    i < read.size and is_point(sorted.items[at], read[i], tags[i])
  }

  require every key in keys { key < key_count }
  require every key in 0..key_count {
    bucket(indexes, sorted.starts, key) == having(keys, key, keys.size)
  }

  claim sorted.is_by_key(read, tags, keys, key_count)

  prove every i, key in keys {
    any item in bucket(sorted.items, sorted.starts, key) { is_point(item, read[i], tags[i]) }
  } by {
    buckets.having_once(keys, key, keys.size, i)
  }
}

// The same of a range of a file's points, whose keys are their tiles.
spec fn Sorted.is_by_tile(
  self,
  read: [Point],
  ids: [u32],
  start: Int,
  end: Int,
  bits: TileBits,
  tile_count: Int,
) -> Bool {
  ids.size == read.size
    and 0 <= start <= end <= ids.size
    and (every i in start..end {
      ids[i] >> bits < tile_count
        and any item in bucket(@items, @starts, ids[i] >> bits) { is_point(item, read[i], ids[i]) }
    })
    and every tile in 0..tile_count {
      every item in bucket(@items, @starts, tile) {
        item.tag >> bits == tile and any i in start..end { is_point(item, read[i], ids[i]) }
      }
    }
}

proof fn portion_is_by_tile(
  own: Sorted,
  portions: [Triples],
  k: Int,
  ids: [u32],
  bits: TileBits,
  tile_count: Int,
) {
  require 0 <= k < portions.size, ids.size == points_of(portions).size

  spec start = points_of(portions[..k]).size
  spec end = points_of(portions[..k + 1]).size

  require start <= end <= ids.size
  require own.is_by_key(
    portions[k].points(),
    ids[start..end],
    ids[start..end].map(id => id >> bits),
    tile_count,
  )

  claim own.is_by_tile(points_of(portions), ids, start, end, bits, tile_count)
}

spec fn all_under(sorted: [Sorted], tile: Int) -> [Placed] {
  sorted.flat_map(portion => bucket(portion.items, portion.starts, tile))
}

// Whether no two items would put different points at one place in a tile.
spec fn have_own_places(items: [Placed], bits: TileBits) -> Bool {
  every one in items {
    every other in items {
      place_of(one, bits) != place_of(other, bits) or one.spot == other.spot
    }
  }
}

spec fn are_in_place(items: [Placed], spots: [Spot], bits: TileBits) -> Bool {
  every item in items { spots.get(place_of(item, bits)) == item.spot }
}

proof fn tiles_have_all(points: Cloud, sorted: [Sorted], firsts: [Int], read: [Point], ids: [u32]) {
  require terms.are_distinct(ids), ids.size == read.size
  require firsts.size == sorted.size + 1, firsts[0] == 0, firsts[sorted.size] == ids.size
  require every k, portion in sorted {
    portion.is_by_tile(read, ids, firsts[k], firsts[k + 1], points.bits, points.tiles.size)
  }

  require every tile, spots in points.tiles {
    if have_own_places(all_under(sorted, tile), points.bits) {
      are_in_place(all_under(sorted, tile), spots, points.bits)
    }
  }

  claim audit.are_faithful(ids, read, points, mesh.origin)

  prove every tile in 0..points.tiles.size {
    have_own_places(all_under(sorted, tile), points.bits)
  } by {
    prove every item in all_under(sorted, tile) {
      item.tag >> points.bits == tile and any i in 0..ids.size { is_point(item, read[i], ids[i]) }
    }
  }

  prove every i, id in ids { points.place(id) == read[i] } by {
    is_in_a_portion(firsts, sorted.size, i)
    prove id >> points.bits < points.tiles.size
      and any item in all_under(sorted, id >> points.bits) { is_point(item, read[i], id) }
  }
}

proof fn is_in_a_portion(firsts: [Int], end: Int, index: Int) {
  require 0 <= end < firsts.size, firsts[0] <= index < firsts[end]
  decreases end
  claim any k in 0..end { firsts[k] <= index < firsts[k + 1] }

  if end > 0 and index < firsts[end - 1] { is_in_a_portion(firsts, end - 1, index) }
}
