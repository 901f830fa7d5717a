// Sorts the points of two pieces into cells, so that a point's partner can only be in its own cell.
// This is color refinement again, but it runs until no cell splits, looks only around the points
// that have just changed cells, and can be undone.
import ./hash
import ./pieces { Piece }

// The other two points of a face, in order, as one of its corners sees them.
type Far { next: u32, previous: u32 }

// The same range of each side's `order`, and the cell that it was split from.
type Cell { start: u32, end: u32, parent: u32 }

// Points of one cell stay together only if they have the same key.
type Keyed { cell: u32, key: u64, point: u32 }

// `key` gathers what the point has seen in this round, if it `is_touched`.
type Slot { cell: u32, position: u32, key: u64 = 0, is_touched: Bool = false }

type Side {
  starts: List<u32>,  // Where each point's part of `far` starts.
  far: List<Far>,
  slots: List<Slot>,        // One for each point.
  order: List<u32>,         // The points, cell by cell.
  swaps: List<(u32, u32)>,  // The positions in `order` that have been swapped, to undo that.
}

// A point is matched once its cell has just one point of each piece.
pub type Partition {
  one: Side,
  other: Side,
  cells: List<Cell>,
  matched: List<u32>,       // The first piece's points, in the order that they were matched.
  pub readonly steps: Int,  // A step is a look at one corner.
}

// A state to go back to.
pub type Mark { cell_count: Size, swap_count: Size, matched_count: Size }

// Returns none if the pieces can't match.
pub fn Partition.of(
  one: Piece,
  one_colors: [u64],
  other: Piece,
  other_colors: [u64],
) -> Partition? {
  var both = Partition {
    one: Side.new(one),
    other: Side.new(other),
    cells: [Cell { start: 0, end: u32(one.points.size), parent: 0 }],
    matched: [],
    steps: 0,
  }

  if not both.split(by_color(one_colors), by_color(other_colors)) { return none }

  // Colors match nearly every point of most scans, so only the others' faces are looked at.
  first_new = both.cells.size
  if not both.split(both.one.by_faces(both.cells), both.other.by_faces(both.cells)) { return none }
  if both.refine(first_new) { both } else { none }
}

fn by_color(colors: [u64]) -> List<Keyed> {
  List.filled_by(colors.size, point => Keyed { cell: 0, key: colors[point], point: u32(point) })
}

// How many partners are possible for a point of the first piece.
pub fn Partition.choices(self, point: u32) -> Int { @cells[@one.slots[point].cell].size() }

fn Cell.size(self) -> Int { @end - @start }

// Matches a point with one of its `choices`, and works out all that follows. Returns false if
// that's a contradiction, which the caller has to undo.
pub fn Partition.guess(edit self, point: u32, choice: Int) -> Bool {
  (cell, first_new) = (@one.slots[point].cell, @cells.size)
  partner = @other.order[@cells[cell].start + choice]
  @split_cell([Keyed { cell, key: 0, point }], [Keyed { cell, key: 0, point: partner }])
  @refine(first_new)
}

pub fn Partition.mark(self) -> Mark {
  Mark { cell_count: @cells.size, swap_count: @one.swaps.size, matched_count: @matched.size }
}

// This also puts each point's choices back in their order.
pub fn Partition.undo(edit self, mark: Mark) {
  for index in reverse mark.cell_count..@cells.size {
    Cell { start, end, parent } = @cells[index]
    @assign(start, end, parent)
    edit whole = @cells[parent]
    (whole.start, whole.end) = (min(whole.start, start), max(whole.end, end))
  }

  @cells.truncate(mark.cell_count)
  @matched.truncate(mark.matched_count)
  @one.undo_swaps(mark.swap_count)
  @other.undo_swaps(mark.swap_count)
}

// The first piece's unmatched points that share a face with one that was matched after the mark.
pub fn Partition.border_since(self, mark: Mark) -> List<u32> {
  var border = List<u32>()
  for point in @matched[mark.matched_count..] {
    for far in @one.around(point) {
      for neighbor in [far.next, far.previous] {
        if @choices(neighbor) > 1 { border.push(neighbor) }
      }
    }
  }

  border
}

// A hash of each point's cell, for each piece.
pub fn Partition.labels(self) -> (List<u64>, List<u64>) { (@one.labels(), @other.labels()) }

// Splits cells by their points' faces, given that those before `first_new` have had their effect.
fn Partition.refine(edit self, first_new: Size) -> Bool {
  var done = first_new
  while done < @cells.size {
    one = @one.look_around(@cells[done..], edit @steps)
    other = @other.look_around(@cells[done..], edit @steps)
    done = @cells.size
    if not @split(one, other) { return false }
  }

  true
}

// Returns false, and changes nothing, unless each cell has the same keys in both pieces.
fn Partition.split(edit self, take one: List<Keyed>, take other: List<Keyed>) -> Bool {
  if one.size != other.size { return false }
  sort_by_cell_and_key(edit one)
  sort_by_cell_and_key(edit other)
  for i, own in one {
    if own.cell != other[i].cell or own.key != other[i].key { return false }
  }

  var at = 0
  for in_cell in one.chunks_by(own => own.cell) {
    if @cells[in_cell[0].cell].size() > 1 { @split_cell(in_cell, other[at..at + in_cell.size]) }
    at += in_cell.size
  }

  true
}

fn sort_by_cell_and_key(edit points: [Keyed]) {
  points.sort_by_int(own => Int.wrap(own.key))
  points.sort_by_int(own => own.cell)
}

// Takes some of one cell's points, sorted by key. The cell's other points stay together.
fn Partition.split_cell(edit self, one: [Keyed], other: [Keyed]) {
  parent = one[0].cell
  whole = @cells[parent]
  var parts = List<Cell>(), start = whole.end - u32(one.size)
  @one.move_to(start, one)
  @other.move_to(start, other)
  if whole.start < start { parts.push(Cell { start: whole.start, end: start, parent }) }
  for alike in one.chunks_by(own => own.key) {
    parts.push(Cell { start, end: start + u32(alike.size), parent })
    start += u32(alike.size)
  }

  // The largest part stays the cell that it was, so a point's cell halves whenever it's looked
  // around. That's what keeps the steps in proportion to the faces.
  largest = parts.find_max_by(part => part.size())
  for k, part in parts {
    if k == largest {
      @cells[parent] = Cell { ..part, parent: whole.parent }
    } else {
      @assign(part.start, part.end, u32(@cells.size))
      @cells.push(part)
    }

    if part.size() == 1 { @matched.push(@one.order[part.start]) }
  }
}

fn Partition.assign(edit self, start: u32, end: u32, cell: u32) {
  for position in start..end {
    @one.slots[@one.order[position]].cell = cell
    @other.slots[@other.order[position]].cell = cell
  }
}

// All of its points start in cell 0.
fn Side.new(piece: Piece) -> Side {
  var starts = List.filled(piece.points.size + 1, u32(0))
  for face in piece.faces {
    for corner in face.corners() { starts[corner + 1] += 1 }
  }

  for point in 0..piece.points.size { starts[point + 1] += starts[point] }
  var far = List.filled(3 * piece.faces.size, Far { next: 0, previous: 0 }), next_free = copy starts
  for face in piece.faces {
    for turned in face.rotations() {
      far[next_free[turned.a]] = Far { next: turned.b, previous: turned.c }
      next_free[turned.a] += 1
    }
  }

  order = List.filled_by(piece.points.size, point => u32(point))
  Side { starts, far, slots: order.map(position => Slot { cell: 0, position }), order, swaps: [] }
}

fn Side.around(self, point: u32) -> [Far] { @far[@starts[point]..@starts[point + 1]] }

fn Side.labels(self) -> List<u64> { @slots.map(slot => hash.pair(0, u64(slot.cell))) }

// Returns the unmatched points, each with a hash of its faces.
fn Side.by_faces(self, cells: [Cell]) -> List<Keyed> {
  var tied = List<Keyed>()
  for point, slot in @slots {
    if cells[slot.cell].size() == 1 { continue }
    var key: u64 = 0
    for far in @around(u32(point)) {
      key +%= hash.pair(u64(@slots[far.next].cell), u64(@slots[far.previous].cell))
    }

    tied.push(Keyed { cell: slot.cell, key, point: u32(point) })
  }

  tied
}

// Returns the points that share a face with one in these cells, each with a hash of those faces.
fn Side.look_around(edit self, cells: [Cell], edit steps: Int) -> List<Keyed> {
  var touched = List<Keyed>()
  for cell in cells {
    for position in cell.start..cell.end {
      point = @order[position]
      own = u64(@slots[point].cell)
      steps += @around(point).size
      for corner in @starts[point]..@starts[point + 1] {
        Far { next, previous } = @far[corner]
        @touch(next, hash.pair(2 * own, u64(@slots[previous].cell)), edit touched)
        @touch(previous, hash.pair(2 * own + 1, u64(@slots[next].cell)), edit touched)
      }
    }
  }

  for edit found in touched {
    edit slot = @slots[found.point]
    found.key = slot.key
    (slot.key, slot.is_touched) = (0, false)
  }

  touched
}

inline fn Side.touch(edit self, point: u32, face_hash: u64, edit touched: List<Keyed>) {
  edit slot = @slots[point]
  if not slot.is_touched { touched.push(Keyed { cell: slot.cell, key: 0, point }) }
  slot.is_touched = true
  slot.key +%= face_hash
}

fn Side.move_to(edit self, start: u32, points: [Keyed]) {
  for i, own in points {
    (here, there) = (@slots[own.point].position, start + u32(i))
    @swap(here, there)
    @swaps.push((here, there))
  }
}

fn Side.undo_swaps(edit self, count: Size) {
  while @swaps.size > count and @swaps.pop() is some((here, there)) { @swap(here, there) }
}

fn Side.swap(edit self, here: u32, there: u32) {
  @order.swap(here, there)
  @slots[@order[here]].position = here
  @slots[@order[there]].position = there
}
