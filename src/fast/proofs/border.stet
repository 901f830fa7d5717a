part of border

proof fn shares_add_up(shares: [Share], all: [Face], end: Int) {
  require 0 <= end <= share_count, shares.size == share_count
  require every k, share in shares {
    share.faces == all[all.size * k / share_count..all.size * (k + 1) / share_count]
  }

  decreases end
  claim shares[..end].flat_map(share => share.faces) == all[..all.size * end / share_count]

  if end > 0 { shares_add_up(shares, all, end - 1) }
}

// What the border gives to a word is what its faces give to that word's point.
pub proof fn gives_its_faces(
  others: Border,
  hashes: [List<Both>],
  colors: [u64],
  lane: Int,
  tile: Int,
  point: Int,
) {
  require others.is_hashed(hashes, colors, lane), 0 <= lane < 2
  require 0 <= tile < others.tile_count, 0 <= point < 1 << others.bits
  claim others.gives(tile, hashes, 2 * point + lane)
    == meaning.gathered(others.faces(), colors, id_in(tile, point, others.bits))

  first_shares_give(others, hashes, colors, lane, tile, point, others.shares.size)
}

proof fn first_shares_give(
  others: Border,
  hashes: [List<Both>],
  colors: [u64],
  lane: Int,
  tile: Int,
  point: Int,
  end: Int,
) {
  require others.is_hashed(hashes, colors, lane), 0 <= lane < 2, 0 <= end <= others.shares.size
  require 0 <= tile < others.tile_count, 0 <= point < 1 << others.bits
  decreases end
  claim others.total(tile, hashes, 2 * point + lane, end) == meaning.gathered(
    others.shares[..end].flat_map(share => share.faces),
    colors,
    id_in(tile, point, others.bits),
  )

  if end > 0 {
    spec faces = others.shares[end - 1].faces
    first_shares_give(others, hashes, colors, lane, tile, point, end - 1)
    first_faces_give(faces, hashes[end - 1], colors, lane, others.bits, tile, point, faces.size)
  }
}

proof fn first_faces_give(
  faces: [Face],
  hashes: [Both],
  colors: [u64],
  lane: Int,
  bits: TileBits,
  tile: Int,
  point: Int,
  end: Int,
) {
  require are_hashed(faces, hashes, colors, lane), 0 <= end <= faces.size, 3 * faces.size <= 1 << 32
  require 0 <= tile, 0 <= point < 1 << bits
  decreases end
  claim spokes_total(spokes_in(faces, bits, tile, 3 * end), hashes, 2 * point + lane)
    == meaning.gathered(faces[..end], colors, id_in(tile, point, bits))

  if end > 0 {
    first_faces_give(faces, hashes, colors, lane, bits, tile, point, end - 1)
    corner_gives(faces, hashes, lane, bits, tile, point, end - 1, 0)
    corner_gives(faces, hashes, lane, bits, tile, point, end - 1, 1)
    corner_gives(faces, hashes, lane, bits, tile, point, end - 1, 2)
  }
}

proof fn corner_gives(
  faces: [Face],
  hashes: [Both],
  lane: Int,
  bits: TileBits,
  tile: Int,
  point: Int,
  face: Int,
  corner: Int,
) {
  require 0 <= face < faces.size, hashes.size == faces.size, 3 * faces.size <= 1 << 32
  require 0 <= corner < 3, 0 <= lane < 2, 0 <= tile, 0 <= point < 1 << bits

  spec (at, id) = (3 * face + corner, faces[face].corners()[corner])
  claim spokes_total(spokes_in(faces, bits, tile, at + 1), hashes, 2 * point + lane)
    == spokes_total(spokes_in(faces, bits, tile, at), hashes, 2 * point + lane)
      + if id == id_in(tile, point, bits) { Int(hashes[face][lane]) } else { 0 }

  prove corners_of(faces)[at] == id
  prove (id == id_in(tile, point, bits))
      == (id >> bits == tile and tiles.slot_of(id, bits) == 2 * point) by {
    cases bits
  }

  prove spokes_in(faces, bits, tile, at + 1)
    == spokes_in(faces, bits, tile, at)
      + if id >> bits == tile {
        [Spoke { face: u32(face), slot: tiles.slot_of(id, bits) }]
      } else {
        []
      }
}

pub proof fn has_share(others: Border, k: Int) {
  require 0 <= k < others.share_count()
  claim every face in others.share(k) { others.faces().has(face) }
}
