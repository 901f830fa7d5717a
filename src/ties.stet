// Works out which point is which when colors can't, because some points share both a place and
// their surroundings. That happens in a sheet with two sides, or where a scanner wrote 0 0 0 for
// each point that it missed.
//
// It only guesses where refining can tell nothing more, and works out all that follows from one
// guess before it makes the next. So a wrong guess nearly always shows at once.
import ./partition { Mark, Partition }
import ./pieces { Piece }

// In general this is graph isomorphism, so some meshes would take forever.
pub type TooManyTies {}

// A step is a look at one corner. A piece that needs no backing up takes about 10 for each face.
pub fn step_limit(piece: Piece) -> Int { 100_000_000 + 200 * piece.faces.size }

// A prime above any number of points. Going through choices by it meets each once, and in an order
// that doesn't keep meeting the same wrong ones first.
const stride = 1_327_217_909

// A point whose partner is being guessed.
type Guess {
  point: u32,
  before: Mark,
  tries: Int = 0,
  border: List<u32> = [],  // The points that were still tied, next to those that this try matched.
}

// Returns new labels for the points of each piece, with no ties, or none if the pieces can't match.
pub fn untie(
  one: Piece,
  one_colors: [u64],
  other: Piece,
  other_colors: [u64],
  max_steps: Int,
) -> (List<u64>, List<u64>)? {
  var both = try Partition.of(one, one_colors, other, other_colors)

  // Each region starts from the point that has the fewest possible partners.
  var roots = List.filled_by(one.points.size, point => u32(point))
  roots.retain(point => both.choices(point) > 1)
  roots.sort_by_int(point => both.choices(point))
  for root in roots {
    if both.choices(root) > 1 and not match_region(edit both, root, max_steps) { return none }
  }

  both.labels()
}

// Matches all the tied points that are connected to the root, or returns false if it can't.
fn match_region(edit both: Partition, root: u32, max_steps: Int) -> Bool {
  var guesses: List<Guess> = [Guess { point: root, before: both.mark() }], needs_try = true
  while not guesses.is_empty() {
    edit latest = guesses[guesses.size - 1]
    if needs_try {
      needs_try = not latest.try_next(edit both, max_steps)
      if needs_try { _ = guesses.pop() }  // No partner fits, so the guess before it was wrong.
    } else if latest.border.pop() is some(point) {
      needs_try = both.choices(point) > 1
      if needs_try { guesses.push(Guess { point, before: both.mark() }) }
    } else {
      // What it has matched touches no tied point, so another try could help no later guess.
      _ = guesses.pop()
    }
  }

  not needs_try
}

// Goes on to the next partner that leads to no contradiction, if there is one.
fn Guess.try_next(edit self, edit both: Partition, max_steps: Int) -> Bool {
  loop {
    both.undo(@before)
    choices = both.choices(@point)
    if @tries == choices { return false }
    if both.steps > max_steps { fail TooManyTies {} }

    @tries += 1
    if both.guess(@point, (@point + @tries) * stride % choices) {
      @border = both.border_since(@before)
      return true
    }
  }
}
