// A bit for each of some items.

pub spec fn is_marked(marks: [u64], at: Int) -> Bool {
  at >= 0 and marks.get(at / 64) is some(word) and (word >> (at % 64)) & 1 == 1
}

// Whether just one more item is marked than before.
pub spec fn is_one_more(marks: [u64], before: [u64], at: Int) -> Bool {
  not is_marked(before, at)
    and every k: Size { is_marked(marks, k) == (k == at or is_marked(before, k)) }
}

pub fn no_marks(count: Size) -> List<u64> {
  claim result.size == count.ceil_div(64) and every at: Size { not is_marked(result, at) }

  List.filled(count.ceil_div(64), u64(0))
}

// Returns false if the item was marked already.
pub inline fn mark(edit marks: [u64], at: Size) -> Bool {
  claim if result { is_one_more(marks, old marks, at) } else { marks == old marks }

  edit word = marks[at / 64]
  bit = u64(1) << (at % 64)
  if word & bit != 0 { return false }

  word |= bit
  true
}

pub fn has(marks: [u64], at: Size) -> Bool { (marks[at / 64] >> (at % 64)) & 1 == 1 }
