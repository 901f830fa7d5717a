// Works out which point is which when colors can't, because some points share both a place and
// their surroundings. That happens in a sheet with two sides, or where a scanner wrote 0 0 0 for
// each point that it missed.
//
// Each connected region of tied points is matched by a search that can back up. On a surface, one
// matched edge forces the rest of its region, so it seldom has to.
import ./hash
import ./pieces { Piece }
import ./pool { Pool }

// In general this is graph isomorphism, so some meshes would take forever.
pub type TooManyTies {}

// A step is a look at one corner. A piece that needs no backing up takes about 50 for each face.
pub fn step_limit(piece: Piece) -> Int { 100_000_000 + 200 * piece.faces.size }

// The other two points of a face, in order, as one of its corners sees them.
type Far { next: u32, previous: u32 }

type Side {
  starts: List<u32>,  // Where each point's part of `far` starts.
  far: List<Far>,
  colors: [u64],
  // A point's color, or once it's matched, a label that only its partner shares.
  labels: List<u64>,
  is_matched: List<Bool>,
}

type Search { one: Side, other: Side, partners: List<u32>, steps_left: Int }

// Returns new labels for the points of each piece, with no ties, or none if the pieces can't match.
pub fn untie(
  one: Piece,
  one_colors: [u64],
  other: Piece,
  other_colors: [u64],
  max_steps: Int,
) -> (List<u64>, List<u64>)? {
  partners = pool.pair_up(one_colors, other_colors, (_, _) => true)
  if one_colors.size != other_colors.size or partners.has(pool.unpaired) { return none }

  var tie_sizes = Map<u64, Int>()
  for color in one_colors { tie_sizes.increment(color) }
  var search = Search {
    one: Side.new(one, one_colors, tie_sizes),
    other: Side.new(other, other_colors, tie_sizes),
    partners,
    steps_left: max_steps,
  }

  // Each region starts from the point that has the fewest possible partners. All of a wide region
  // may have one color, so this goes by the points' neighbors too, which single out its rim.
  keys = search.one.keys()
  var key_counts = Map<u64, Int>()
  for key in keys { key_counts.increment(key) }
  var roots = List.filled_by(keys.size, point => u32(point))
  roots.sort_by_int(point => key_counts[keys[point]])
  var is_listed = copy search.one.is_matched, free = Pool.new(search.other.keys())
  for root in roots {
    if is_listed[root] { continue }
    region = search.one.region(root, edit is_listed)

    // A partner that an earlier region took is drawn too, so that it isn't met again.
    while not search.one.is_matched[root] {
      _ = try free.draw(
        keys[root],
        partner => search.other.is_matched[partner] or search.match_region(region, partner),
      )
    }
  }

  (search.one.labels, search.other.labels)
}

// Matches all of a region's points, starting with this partner for the first, or else none of them.
fn Search.match_region(edit self, region: [u32], first_partner: u32) -> Bool {
  // Each choice that's still to be tried is a position in the region, and a partner for that point.
  var choices = List<(Int, u32)>(), done = 0
  if @fits(region[0], first_partner) { choices.push((0, first_partner)) }

  while choices.pop() is some((position, partner)) {
    for point in region[position..done] { @unmatch(point) }
    @match_points(region[position], partner)
    done = position + 1
    if done == region.size { return true }

    for candidate in @candidates(region[done]) {
      if @fits(region[done], candidate) { choices.push((done, candidate)) }
    }
  }

  for point in region[..done] { @unmatch(point) }
  false
}

// A point's partner has to be next to the partner of each of its matched neighbors.
fn Search.candidates(edit self, point: u32) -> List<u32> {
  guide = @one.neighbors(point)
      .filter(neighbor => @one.is_matched[neighbor])
      .min_by(neighbor => @one.around(neighbor).size)
    else panic("a region is listed outward")
  @spend(@one.around(point).size + @one.around(guide).size)

  var found = @other.neighbors(@partners[guide])
  found.retain(other => not @other.is_matched[other] and @other.colors[other] == @one.colors[point])
  found.sort()
  found.dedup()
  found
}

fn Search.fits(edit self, point: u32, partner: u32) -> Bool {
  @spend(@one.around(point).size + @other.around(partner).size)
  @one.surroundings(point) == @other.surroundings(partner)
}

fn Search.spend(edit self, steps: Int) {
  @steps_left -= steps
  if @steps_left < 0 { fail TooManyTies {} }
}

fn Search.match_points(edit self, point: u32, partner: u32) {
  label = hash.pair(@one.colors[point], u64(point))
  @partners[point] = partner
  (@one.labels[point], @one.is_matched[point]) = (label, true)
  (@other.labels[partner], @other.is_matched[partner]) = (label, true)
}

fn Search.unmatch(edit self, point: u32) {
  partner = @partners[point]
  (@one.labels[point], @one.is_matched[point]) = (@one.colors[point], false)
  (@other.labels[partner], @other.is_matched[partner]) = (@other.colors[partner], false)
}

// A point whose color is its own starts out matched.
fn Side.new(piece: Piece, colors: [u64], tie_sizes: Map<u64, Int>) -> Side {
  from colors

  var starts = List.filled(piece.points.size + 1, u32(0))
  for face in piece.faces {
    for corner in face.corners() { starts[corner + 1] += 1 }
  }

  for point in 0..piece.points.size { starts[point + 1] += starts[point] }
  var far = List.filled(3 * piece.faces.size, Far { next: 0, previous: 0 }), next_free = copy starts
  for face in piece.faces {
    for turned in face.rotations() {
      far[next_free[turned.a]] = Far { next: turned.b, previous: turned.c }
      next_free[turned.a] += 1
    }
  }

  is_matched = colors.map(color => tie_sizes[color] == 1)
  Side { starts, far, colors, labels: copy colors, is_matched }
}

fn Side.around(self, point: u32) -> [Far] { @far[@starts[point]..@starts[point + 1]] }

fn Side.neighbors(self, point: u32) -> List<u32> {
  var found = List<u32>()
  for far in @around(point) { found.extend([far.next, far.previous]) }
  found
}

// Hashes each point's color with its surroundings. Only points with equal keys can be partners.
fn Side.keys(self) -> List<u64> {
  List.filled_by(@colors.size, point => hash.pair(@colors[point], @surroundings(u32(point))))
}

// Hashes the faces around a point by their labels. A face may use the point itself again.
fn Side.surroundings(self, point: u32) -> u64 {
  var sum: u64 = 0
  for far in @around(point) {
    next = if far.next == point { 0 } else { @labels[far.next] }
    previous = if far.previous == point { 0 } else { @labels[far.previous] }
    sum +%= hash.pair(next, previous)
  }

  sum
}

// Lists the unlisted points that can be reached from the root. A point that completes a face goes
// before one that only touches a listed point, since it has fewer possible partners.
fn Side.region(self, root: u32, edit is_listed: [Bool]) -> List<u32> {
  var region = List<u32>(), completing = Deque<u32>(), touching: List<u32> = [root]
  while (completing.pop_front() else touching.pop()) is some(point) {
    if is_listed[point] { continue }
    is_listed[point] = true
    region.push(point)
    for far in @around(point) {
      for (corner, third) in [(far.next, far.previous), (far.previous, far.next)] {
        if is_listed[corner] { continue }
        if is_listed[third] { completing.push_back(corner) } else { touching.push(corner) }
      }
    }
  }

  region
}
