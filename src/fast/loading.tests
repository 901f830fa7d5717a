// Puts the tests' meshes into the fast code's forms.
import ../files { source_of }
import ../mesh { Mesh, Point }
import ../samples
import ./batches { Input, Settings }
import ./cloud { Cloud, TileBits }
import ./overlap { Overlap }
import ./tiles { Tile }

// From one point to a tile, up to more than most tests' meshes have.
pub type FewBits = Int where 0 <= it <= 6

pub const small_batches = Settings { batch_size: 400, is_hasty: false }

pub fn obj_input(text: Str) -> Input { :obj(source_of(text)) }

pub fn as_obj(original: Mesh) -> Input { obj_input(samples.obj_text(original)) }

// Returns none if the fast reader leaves the text to the general one.
pub fn fast_mesh(text: Str, settings: Settings) -> Mesh? {
  file = source_of(text)
  batches.with_retry(settings, attempt => batches.read_mesh(file, attempt)) catch _ { none }
}

pub fn tiled(original: Mesh, bits: TileBits) -> (Cloud, List<Tile>) {
  input = as_obj(original)
  (portions, plan) = batches.read_points(input, small_batches)
  (points, ids, _) = Cloud.new(portions, bits)
  (points, tiles.read(input, plan, ids, points, true).0)
}

pub fn overlap_of(first: Mesh, second: Mesh, bits: TileBits, shift: Point?) -> Overlap {
  Overlap.new(as_obj(first), as_obj(second), small_batches, bits, shift)
}
