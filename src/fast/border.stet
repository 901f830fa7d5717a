// The faces of a tiled scan that aren't inner ones. A pass over the scan hashes these first, while
// no tile is changing, and each tile then takes in the hashes at its own corners.
import parallel
import ../buckets { Order }
import ../mesh { Face }
import ./cloud { TileBits }
import ./tiles { Numbered, Slot, Tile }

// A tile's hashes take this many words, whatever its size, so that any slot is in range.
pub const words = 2 * cloud.max_tile_size

// The two words at a slot.
pub type Both = [u64; 2]

// The faces are in shares, so that they can be sorted and hashed on all cores.
pub type Border { shares: List<Share> }

// Two words for each face of each share.
pub type Hashes = List<List<Both>>

// Its spokes are the corners of its faces, by tile.
type Share { faces: List<Face>, spokes: List<Spoke>, starts: List<u32> }

type Spoke { face: u32, slot: Slot }

const share_count = 16

// Takes the tiles' crossing faces, and some more.
pub fn Border.new(filed: [Tile], more: [Numbered], bits: TileBits) -> Border {
  shares = parallel.filled_by(share_count, k => {
    var faces = List<Face>()
    for tile in nth_share(filed, k) { faces.append(tile.crossing.map(item => item.face)) }
    faces.append(nth_share(more, k).map(item => item.face))
    Share.new(copy faces[..], bits, filed.size)
  })

  Border { shares }
}

pub fn Border.blank_hashes(self) -> Hashes {
  parallel.map(@shares, share => List.filled(share.faces.size, [u64(0); 2]))
}

pub inline fn Border.hash_into(self, edit hashes: Hashes, hash_all: pure fn([Face], edit [Both])) {
  hashes.parallel_each((k, edit own) => hash_all(@shares[k].faces, edit own))
}

// Adds the faces' hashes to their corners in one tile.
pub simd fn Border.gather(self, tile: Int, hashes: Hashes, edit gathered: [u64]) {
  require gathered.size == words

  for k, share in @shares {
    own = hashes[k][..]
    for spoke in buckets.of(share.spokes, share.starts, tile) {
      add_at(spoke.slot, own[spoke.face], edit gathered)
    }
  }
}

pub inline fn add_at(slot: Slot, mixed: Both, edit gathered: [u64]) {
  require gathered.size == words

  var total = [u64(0); 2]
  for lane in 0..2 { total[lane] = gathered[Int(slot) + lane] +% mixed[lane] }
  for lane in 0..2 { gathered[Int(slot) + lane] = total[lane] }
}

fn nth_share<T>(items: [T], k: Int) -> [T] {
  items[items.size * k / share_count..items.size * (k + 1) / share_count]
}

fn Share.new(take faces: List<Face>, bits: TileBits, tile_count: Size) -> Share {
  var corners = List<u32>()
  corners.reserve_exact(3 * faces.size)
  for face in faces { corners.extend(face.corners()) }

  Order { indexes, starts } = take buckets.sort(corners.map(id => id >> bits), tile_count)
  spokes = indexes.map(i => Spoke { face: i / 3, slot: tiles.slot_of(corners[i], bits) })
  Share { faces, spokes, starts }
}
