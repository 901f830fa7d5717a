// The faces of a tiled scan that aren't inner ones. A pass over the scan hashes these first, while
// no tile is changing, and each tile then takes in the hashes at its own corners.
import parallel
import ../buckets { Order, bucket, having }
import ../hash
import ../meaning { color, wrapped }
import ../mesh { Face }
import ./cloud { TileBits }
import ./model { crossing_faces, faces_of, id_in }
import ./tiles { Numbered, Slot, Tile }

part proofs/border

// A tile's hashes take this many words, whatever its size, so that any slot is in range.
pub const words = 2 * cloud.max_tile_size

// The two words at a slot.
pub type Both = [u64; 2]

// The faces are in shares, so that they can be sorted and hashed on all cores.
pub type Border { shares: List<Share>, pub readonly bits: TileBits, pub readonly tile_count: Size }
  claim every share in @shares { share.is_spoked(@bits, @tile_count) }

// Two words for each face of each share.
pub type Hashes = List<List<Both>>

// Its spokes are the corners of its faces, by tile.
type Share { faces: List<Face>, spokes: List<Spoke>, starts: List<u32> }

type Spoke { face: u32, slot: Slot }

const share_count = 16

pub spec fn Border.faces(self) -> [Face] { @shares.flat_map(share => share.faces) }

// Takes the tiles' crossing faces, and some more.
pub fn Border.new(filed: [Tile], more: [Numbered], bits: TileBits) -> Border {
  claim result.faces() == crossing_faces(filed) + faces_of(more)
  claim result.bits == bits and result.tile_count == filed.size

  all = filed.flat_map(tile => tile.crossing.map(item => item.face)) + more.map(item => item.face)
  shares = parallel.filled_by(share_count, k => {
    Share.new(
      copy all[all.size * k / share_count..all.size * (k + 1) / share_count],
      bits,
      filed.size,
    )
  })

  proof shares_add_up(shares, all, share_count)
  Border { shares, bits, tile_count: filed.size }
}

pub fn Border.share_count(self) -> Size { @shares.size }

pub fn Border.share(self, k: Int) -> [Face] { @shares[k].faces }

pub fn Border.blank_hashes(self) -> Hashes {
  parallel.map(@shares, share => List.filled(share.faces.size, [u64(0); 2]))
}

// Whether the hashes in one lane are those of the faces, by these colors.
pub spec fn Border.is_hashed(self, hashes: [List<Both>], colors: [u64], lane: Int) -> Bool {
  hashes.size == @shares.size
    and every k, share in @shares { are_hashed(share.faces, hashes[k], colors, lane) }
}

pub spec fn are_hashed(faces: [Face], hashes: [Both], colors: [u64], lane: Int) -> Bool {
  0 <= lane < 2 and hashes.size == faces.size and every i, face in faces {
    hashes[i][lane]
      == hash.unordered(color(colors, face.a), color(colors, face.b), color(colors, face.c))
  }
}

// What the first shares give to one word of a tile.
pub spec fn Border.total(self, tile: Int, hashes: [List<Both>], word: Int, end: Int) -> Int {
  require end <= @shares.size
  decreases end

  if end <= 0 { return 0 }
  share = @shares[end - 1]
  @total(tile, hashes, word, end - 1)
    + spokes_total(bucket(share.spokes, share.starts, tile), hashes.get(end - 1) else [], word)
}

pub spec fn Border.gives(self, tile: Int, hashes: [List<Both>], word: Int) -> Int {
  @total(tile, hashes, word, @shares.size)
}

spec fn spokes_total(spokes: [Spoke], hashes: [Both], word: Int) -> Int {
  spokes.sum(spoke => added_at(spoke.slot, hashes.get(spoke.face) else [0, 0], word))
}

// Adds the faces' hashes to their corners in one tile.
pub simd fn Border.gather(self, tile: Int, hashes: Hashes, edit gathered: [u64]) {
  require gathered.size == words
  claim every word, total in gathered {
    total == wrapped((old gathered)[word] + @gives(tile, hashes, word))
  }

  for k, share in @shares {
    invariant every word, total in gathered {
      total == wrapped((old gathered)[word] + @total(tile, hashes, word, k))
    }

    add_spokes(buckets.of(share.spokes, share.starts, tile), hashes[k], edit gathered)
  }
}

inline fn add_spokes(spokes: [Spoke], hashes: [Both], edit gathered: [u64]) {
  require gathered.size == words
  claim every word, total in gathered {
    total == wrapped((old gathered)[word] + spokes_total(spokes, hashes, word))
  }

  for spoke in spokes { add_at(spoke.slot, hashes[spoke.face], edit gathered) }
}

// What `add_at` adds to one word.
pub spec fn added_at(slot: Int, mixed: Both, word: Int) -> Int {
  if word == slot { Int(mixed[0]) } else if word == slot + 1 { Int(mixed[1]) } else { 0 }
}

pub inline fn add_at(slot: Slot, mixed: Both, edit gathered: [u64]) {
  require gathered.size == words
  claim every word, total in gathered {
    total == wrapped((old gathered)[word] + added_at(slot, mixed, word))
  }

  var total = [u64(0); 2]
  for lane in 0..2 { total[lane] = gathered[Int(slot) + lane] +% mixed[lane] }
  for lane in 0..2 { gathered[Int(slot) + lane] = total[lane] }
}

spec fn corners_of(faces: [Face]) -> [u32] {
  range_list(0, 3 * faces.size).map(i => faces[i / 3].corners()[i % 3])
}

// The spokes of those of the first corners that are in one tile.
spec fn spokes_in(faces: [Face], bits: TileBits, tile: Int, end: Int) -> [Spoke] {
  require 0 <= end <= 3 * faces.size <= 1 << 32

  having(corners_of(faces).map(id => id >> bits), tile, end).map(i => {
    Spoke { face: u32(i / 3), slot: tiles.slot_of(corners_of(faces)[i], bits) }
  })
}

spec fn Share.is_spoked(self, bits: TileBits, tile_count: Int) -> Bool {
  3 * @faces.size <= 1 << 32 and every tile in 0..tile_count {
    bucket(@spokes, @starts, tile) == spokes_in(@faces, bits, tile, 3 * @faces.size)
  }
}

fn Share.new(take faces: List<Face>, bits: TileBits, tile_count: Size) -> Share {
  claim result.faces == old faces and result.is_spoked(bits, tile_count)

  corners = List.filled_by(u32(3 * faces.size), i => faces[i / 3].corners()[i % 3])
  keys = corners.map(id => id >> bits)
  prove corners == corners_of(faces)
  Order { indexes, starts } = take buckets.sort(keys, tile_count)
  spokes = indexes.map(i => Spoke { face: i / 3, slot: tiles.slot_of(corners[i], bits) })
  prove every tile in 0..tile_count {
    bucket(spokes, starts, tile) == spokes_in(faces, bits, tile, 3 * faces.size)
  }

  Share { faces, spokes, starts }
}
