// A scan has to get the same sums, report or refusal from the fast code as from the general code.
// These tests go from the text of a file to the lines that are printed, as main does.
import random { Rng }
import ../mesh { Mesh }
import ../obj
import ../report
import ../samples
import ../scan { Outline, Scan }
import ../variety { any_scan, any_text, harm, resaved, spoiled }
import ./batches { Input, Settings, with_retry }
import ./cloud
import ./comparing
import ./loading { fast_mesh, obj_input }
import ./overlap { Overlap }
import ./reports { general_report, report_lines }
import ./sums

// The sizes are small, so that a small file has many batches, waves and tiles.
data Sizes { settings: Settings, bits: cloud.TileBits }

fn any_sizes(edit rng: Rng) -> Sizes {
  batch_size = [70, 333, 2000, 1 << 19][rng.below(4)] + rng.below(9)
  Sizes { settings: Settings { batch_size }, bits: [5, 6, 7, cloud.max_tile_bits][rng.below(4)] }
}

fn any_obj(original: Mesh, edit rng: Rng) -> Input { obj_input(any_text(original, edit rng)) }

fn sum_lines(scanned: Outline) -> List<Text> {
  var lines: List<Text> = ["{scanned.whole.sums}"]
  report.list_pieces(scanned, line => lines.push(line))
  lines
}

// Each of these two returns none if the fast code leaves the work to the general code.
fn fast_sums(input: Input, sizes: Sizes) -> List<Text>? {
  sum_lines(
    with_retry(sizes.settings, settings => sums.of_file(input, settings, sizes.bits).0)
  ) catch _ {
    none
  }
}

fn fast_report(first: Input, second: Input, sizes: Sizes) -> List<Text>? {
  report_lines(with_retry(sizes.settings, settings => {
    comparing.compare(Overlap.new(first, second, settings, sizes.bits))
  })) catch _ {
    none
  }
}

fn fits_32_bits(scanned: Mesh) -> Bool { scanned.points.all(at => cloud.Spot.of(at) is not none) }

fn has_point_after_face(text: Str) -> Bool {
  keywords = text.split('\n').map(line => line.trim_prefix("\u{feff}").words().first() else "")
  keywords[keywords.find("f") else 0..].has("v")
}

test "both readers give the mesh that was written" (seed: u64) {
  var rng = random.new(seed)
  original = resaved(any_scan(edit rng), edit rng)
  text = any_text(original, edit rng)
  expect obj.parse(text) == original

  settings = any_sizes(edit rng).settings
  expected = if fits_32_bits(original) { original } else { none }
  careful = Settings { ..settings, is_hasty: false }
  expect fast_mesh(text, careful) == expected

  // In haste it may skip some points, and then take a face that names a later one for a bad line.
  hasty = fast_mesh(text, settings)
  expect hasty == expected or (hasty is none and has_point_after_face(text))
}

test "neither reader, and no command, accepts a bad line" (seed: u64) {
  var rng = random.new(seed)
  original = samples.terrain(5, seed)
  good = any_text(original, edit rng)
  for _ in 0..8 {
    (bad, sizes) = (spoiled(good, original.points.size, edit rng), any_sizes(edit rng))
    expect obj.parse(bad) fails :bad_line(_, _)
    expect fast_mesh(bad, sizes.settings) is none and fast_sums(obj_input(bad), sizes) is none
    expect fast_report(obj_input(bad), obj_input(good), sizes) is none
    expect fast_report(obj_input(good), obj_input(bad), sizes) is none
  }
}

// Each of these returns whether the fast code gave an answer.
fn try_sums(seed: u64) -> Bool {
  var rng = random.new(seed), original = any_scan(edit rng)
  for _ in 0..rng.below(4) { harm(edit original, edit rng) }
  copied = resaved(original, edit rng)
  (text, sizes) = (any_obj(copied, edit rng), any_sizes(edit rng))
  lines = fast_sums(text, sizes) else return false
  expect fast_sums(:mesh(copied), sizes) == lines
  expect lines == sum_lines(Scan.new(copied).outline())
  expect lines[0] == "{Scan.new(original).whole.sums}"
  true
}

fn try_report(seed: u64, harms: Int, in_memory: (Bool, Bool) = (false, false)) -> Bool {
  var rng = random.new(seed), before = any_scan(edit rng)
  if rng.below(3) == 0 { harm(edit before, edit rng) }
  var after = copy before
  for _ in 0..harms { harm(edit after, edit rng) }
  after = resaved(after, edit rng)
  if rng.below(2) == 0 { swap(edit before, edit after) }

  first: Input = if in_memory.0 { :mesh(before) } else { any_obj(before, edit rng) }
  second: Input = if in_memory.1 { :mesh(after) } else { any_obj(after, edit rng) }
  lines = fast_report(first, second, any_sizes(edit rng)) else return false
  expect lines == general_report(before, after)
  if harms == 0 { expect lines[0] == "same mesh" }
  true
}

test "any fast sums of a resaved scan are the general code's of the original" (seed: u64) {
  _ = try_sums(seed)
}

test "any fast report on a resaved scan is the general code's" (seed: u64) {
  _ = try_report(seed, 0)
}

test "any fast report on a harmed scan is the general code's" (seed: u64, harms: u8) {
  _ = try_report(seed, 1 + harms % 3)
}

test "any fast report on scans in memory is the general code's" (
  seed: u64,
  harms: u8,
  in_memory: (Bool, Bool),
) {
  _ = try_report(seed, harms % 4, in_memory)
}

// Code that always gave up would pass the tests above, and meet every claim.
test "the fast code answers for many of these scans" {
  set_time_limit(120s)
  seeds = List.filled_by(40, seed => u64(seed))
  expect seeds.count(seed => try_sums(seed)) >= 30
  expect seeds.count(seed => try_report(seed, 0)) >= 24
  expect seeds.count(seed => try_report(seed, 1)) >= 16
  expect seeds.count(seed => try_report(seed, 0, (true, true))) >= 24
}
