// Puts the tests' meshes into the fast code's forms.
import ../mesh { Mesh, Point }
import ../samples
import ./batches { Input, Settings }
import ./cloud { Cloud, TileBits }
import ./overlap { Overlap }
import ../source { Source }
import ./tiles { Tile }

// From one point to a tile, up to more than most tests' meshes have.
pub type FewBits = Int where 0 <= it <= 6

pub const small_batches = Settings { batch_size: 400, is_hasty: false }

pub fn source_of(original: Mesh) -> Input {
  :obj(Source.bytes(samples.obj_text(original).into_bytes()))
}

pub fn tiled(original: Mesh, bits: TileBits) -> (Cloud, List<Tile>) {
  input = source_of(original)
  (parts, plan) = batches.read_points(input, small_batches)
  (points, ids, _) = Cloud.new(parts, bits)
  (points, tiles.read(input, plan, ids, points, true).0)
}

pub fn overlap_of(first: Mesh, second: Mesh, bits: TileBits, shift: Point?) -> Overlap {
  Overlap.new(source_of(first), source_of(second), small_batches, bits, shift)
}
