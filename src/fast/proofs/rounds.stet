part of rounds

// The tiles' next words are the next colors of the whole scan.
proof fn is_one_round(
  before: Colors,
  after: Colors,
  filed: [Tile],
  others: Border,
  hashed: [List<Both>],
  count: Int,
  lane: Int,
) {
  require before.fits(filed, others, count),
    after.bits == before.bits,
    after.tiles.size == before.tiles.size
  require 0 <= lane < 2, others.is_hashed(hashed, before.lane(lane, count), lane)
  require every index, own in after.tiles {
    is_next(own, before.tiles[index], index, filed, others, hashed)
  }

  spec colors = before.lane(lane, count)
  spec inner = inner_faces(filed, before.bits, filed.size)
  claim after.lane(lane, count) == next_colors(inner + others.faces(), colors)

  prove every id in 0..count {
    after.word(id, lane)
      == hash.pair(colors[id], wrapped(meaning.gathered(inner + others.faces(), colors, id)))
  } by {
    spec (tile, point) = (id >> before.bits, id & ((1 << before.bits) - 1))

    border.gives_its_faces(others, hashed, colors, lane, tile, point)
    first_tiles_give(before, filed, count, lane, tile, point, filed.size)

    // Only its own tile's inner faces and the border reach a point.
    prove meaning.gathered(inner + others.faces(), colors, id)
      == inner_total(filed[tile].faces, before.tiles[tile], 2 * point + lane)
        + others.gives(tile, hashed, 2 * point + lane)
  }
}

// Only a point's own tile has inner faces that give it anything.
proof fn first_tiles_give(
  before: Colors,
  filed: [Tile],
  count: Int,
  lane: Int,
  tile: Int,
  point: Int,
  end: Int,
) {
  require are_inside(filed, before.bits, count), before.tiles.size == filed.size, 0 <= lane < 2
  require 0 <= tile < filed.size, 0 <= point < 1 << before.bits, 0 <= end <= filed.size

  spec (colors, id) = (before.lane(lane, count), id_in(tile, point, before.bits))

  decreases end

  claim meaning.gathered(inner_faces(filed, before.bits, end), colors, id)
    == if tile < end {
      inner_total(filed[tile].faces, before.tiles[tile], 2 * point + lane)
    } else {
      0
    }

  if end > 0 {
    first_tiles_give(before, filed, count, lane, tile, point, end - 1)
    faces_give(before, filed[end - 1].faces, end - 1, count, lane, tile, point)
  }
}

proof fn faces_give(
  before: Colors,
  faces: [Inner],
  index: Int,
  count: Int,
  lane: Int,
  tile: Int,
  point: Int,
) {
  require 0 <= index < before.tiles.size,
    count <= 1 << 31,
    every face in faces { is_inside(face, index, before.bits, count) }
  require 0 <= lane < 2, 0 <= tile, 0 <= point < 1 << before.bits

  spec (colors, id) = (before.lane(lane, count), id_in(tile, point, before.bits))

  decreases faces.size

  claim meaning.gathered(faces.map(face => placed(face, index, before.bits)), colors, id)
    == if tile == index { inner_total(faces, before.tiles[index], 2 * point + lane) } else { 0 }

  if faces.last() is some(face) {
    faces_give(before, faces[..faces.size - 1], index, count, lane, tile, point)
    has_colors(before, face, index, count, lane)

    prove meaning.given(placed(face, index, before.bits), colors, id)
      == if tile == index {
        added_by(face, hashes_of(face, before.tiles[index]), 2 * point + lane)
      } else {
        0
      }
  }
}

// An inner face's slots have the colors of its corners.
pub proof fn has_colors(all: Colors, face: Inner, tile: Int, count: Int, lane: Int) {
  require 0 <= tile < all.tiles.size, count <= 1 << 31, is_inside(face, tile, all.bits, count)

  spec (colors, own, by_id) = (all.lane(lane, count), all.tiles[tile], placed(face, tile, all.bits))
  claim by_id.a == id_in(tile, face.a / 2, all.bits)
    and meaning.color(colors, by_id.a) == meaning.color(own, face.a + lane)
  claim by_id.b == id_in(tile, face.b / 2, all.bits)
    and meaning.color(colors, by_id.b) == meaning.color(own, face.b + lane)
  claim by_id.c == id_in(tile, face.c / 2, all.bits)
    and meaning.color(colors, by_id.c) == meaning.color(own, face.c + lane)

  // Each corner's id leads back to its own tile and slot.
  model.id_splits(tile, face.a / 2, all.bits)
  model.id_splits(tile, face.b / 2, all.bits)
  model.id_splits(tile, face.c / 2, all.bits)
}
