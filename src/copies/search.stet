// Finds which members are copies. Equal sums only propose a copy, and the two files are then
// compared.
import ../compare
import ../fast/comparing
import ../messages { Trouble, report_trouble, too_many_ties }
import ../scan { Sums }
import ../scan_file
import ./same_file { Collection, FileId, is_one_file }

// Two members of a collection, by their indexes.
pub data Spare { index: Int, original: Int }

// The search among the members that have the same sums, by their indexes.
type Group {
  indexes: List<Int> = [],
  done: Size = 0,  // How many of those have been sorted out.
  originals: List<Int> = [],
  copies: Map<Int, Int> = Map(),  // Each with its original.
  seen: Set<FileId> = Set(),      // The files of the originals and the copies.
}

// A member that couldn't be read again.
type Lost { index: Int, trouble: Trouble }

// A file that has changed or gone since it was summed is reported, and left out.
pub fn find_spares(all: Collection, should_weld: Bool, edit exit_code: u8) -> List<Spare> {
  // Each copy comes after its original, and was compared with it.
  claim every spare in result {
    0 <= spare.original < spare.index < all.members.size
      and is_copy(index: spare.index, original: spare.original) returned true
  }

  // The copies are in the order given, and each is listed once.
  claim every k in 1..result.size { result[k - 1].index < result[k].index }

  // Deleting all the copies leaves every original.
  claim every one in result {
    every other in result { not is_one_file(all.members, one.index, other.original) }
  }

  var groups = Map<Sums, Group>()
  for index, member in all.members {
    invariant every sums, group in groups { group.is_sound(all, sums, index) }
    invariant every _, group in groups {
      every spare, original in group.copies {
        is_copy(index: spare, original: original) returned true
      }
    }

    edit alike = groups.get_or_insert(member.sums, Group {})
    alike.add(all, index, should_weld, edit exit_code)
  }

  var spares = List<Spare>()
  for index, member in all.members {
    invariant every spare in spares {
      0 <= spare.index < index
        and groups.get(all.members[spare.index].sums) is some(group)
        and group.copies.get(spare.index) == spare.original
    }

    if groups[member.sums].copies.get(index) is some(original) {
      spares.push(Spare { index, original })
    }
  }

  spares
}

fn Group.add(edit self, all: Collection, index: Int, should_weld: Bool, edit exit_code: u8) {
  proved require 0 <= index < all.members.size and @is_sound(all, all.members[index].sums, index)
  claim @is_sound(all, all.members[index].sums, index + 1)
  claim every spare, original in @copies {
    (old @copies).get(spare) == original or is_copy(index: spare, original: original) returned true
  }

  @indexes.push(index)
  while @done < @indexes.size {
    // Losing a member keeps this too, since no copy outlasts its original.
    invariant @is_sound(all, all.members[index].sums, index + 1)
    invariant every spare, original in @copies {
      (old @copies).get(spare) == original
        or is_copy(index: spare, original: original) returned true
    }

    @sort_out_next(all, should_weld) catch lost {
      exit_code = report_trouble(lost.trouble.message)
      at = @indexes.find(lost.index) else panic("only its own members are read")
      _ = @indexes.remove(at)

      // It was an original, so its copies and its other names have to be sorted out again.
      if at < @done { self = Group { indexes: @indexes.take() } }
    }
  }
}

// Changes nothing if it fails.
fn Group.sort_out_next(edit self, all: Collection, should_weld: Bool) {
  index = @indexes[@done]
  if not @seen.has(all.ids[index]) {
    found = @originals.first_where(earlier => is_copy(all, index, earlier, should_weld))
    if found is some(original) { @copies[index] = original } else { @originals.push(index) }
    @seen.add(all.ids[index])
  }

  @done += 1
}

fn is_copy(all: Collection, index: Int, original: Int, should_weld: Bool) -> Bool {
  claim if succeeds {
    all.ids.get(index)?.is_outdated == false and all.ids.get(original)?.is_outdated == false
  }

  claim if succeeds and result {
    (any comparing.compare(_) returned fast { fast.found.is_same() })
      or any compare.compare(_, _) returned general { general.is_same() }
  }

  // Neither is read until both are known to be there.
  (earlier, later) = (all.members[original], all.members[index])
  first = earlier.reopen(all.ids[original].is_outdated) catch e { fail Lost(original, e) }
  second = later.reopen(all.ids[index].is_outdated) catch e { fail Lost(index, e) }
  verdict = scan_file.compare(
    first.load(should_weld) catch e { fail Lost(original, e) },
    second.load(should_weld) catch e { fail Lost(index, e) },
  ) catch e {
    match e {
      :bad_first(trouble) => fail Lost(original, trouble)
      :bad_second(trouble) => fail Lost(index, trouble)
      :too_many_ties => {
        question = "whether {later.file.text()} is a copy of {earlier.file.text()}"
        _ = report_trouble("can't tell {question}: {too_many_ties}")
        return false
      }
    }
  }

  verdict.found.is_same()
}

fn Lost.new(index: Int, take trouble: Trouble) -> Lost { Lost { index, trouble } }

// Whether it's a search of members before `end` that have these sums.
spec fn Group.is_sound(self, all: Collection, sums: Sums, end: Int) -> Bool {
  next = @indexes.get(@done) else end
  @done <= @indexes.size
    and end <= all.members.size
    and (every k, own in @indexes {
      0 <= own < end and all.members[own].sums == sums and every j in 0..k { @indexes[j] < own }
    })
    and (every own in @originals { @has_taken(all, sums, own) and own < next })
    and every spare, original in @copies {
      @has_taken(all, sums, spare)
        and @originals.has(original)
        and 0 <= original < spare < next
        and all.ids.get(spare)?.is_outdated == false
        and all.ids.get(original)?.is_outdated == false
        // A copy never joins the originals, so no later file can be paired with it.
        and every own in @originals { all.ids.get(own) != all.ids.get(spare) }
    }
}

spec fn Group.has_taken(self, all: Collection, sums: Sums, index: Int) -> Bool {
  all.members.get(index)?.sums == sums and all.ids.get(index) is some(id) and @seen.has(id)
}
