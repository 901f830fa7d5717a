// Finds the spare copies in a collection, for `sum --copies`. Equal sums only propose a copy, and
// the two files are then compared.
part of main

// A file that has been summed. A collection doesn't fit in memory, so only its sums are kept.
type Member {
  file: cli.FileOrDash,
  sums: Sums,
  opened: io.Stat?,
  held: Mesh?,  // Standard input and pipes can't be opened again, so their meshes are kept too.
  is_outdated: Bool = false,  // Its inode held something else by the time a later one was summed.
}

// What the names of one file have in common: its device and inode, and if it's outdated, its sums.
type FileId = (Int, Int, Sums?)

// Two members of a collection, by their indexes.
type Spare { index: Int, original: Int }

fn sum_member(file: cli.FileOrDash, should_weld: Bool, edit members: List<Member>) -> Outline {
  (name, source) = (file.text(), open_source(file))
  opened = source.opened()
  can_reopen = opened is not none and file.file() is not none
  var input = input_of(name, source, should_weld), held: Mesh? = none
  if not can_reopen {
    whole = read_mesh(name, input)
    held = whole
    input = :mesh(whole)
  }

  scanned = sum_input(name, input)
  members.push(Member { file, sums: scanned.whole.sums, opened, held })
  scanned
}

fn Member.id(self) -> FileId? {
  stat = try @opened
  (stat.device, stat.inode, if @is_outdated { @sums } else { none })
}

// A disk may give a removed file's inode to a new one, so two members with one inode needn't be one
// file. Only the last can still be as it was summed.
fn mark_outdated(edit members: [Member]) {
  var last_owners = Map<(Int, Int), Int>()
  for index in reverse 0..members.size {
    stat = members[index].opened else continue
    last = last_owners.get_or_insert((stat.device, stat.inode), index)
    members[index].is_outdated = last != index and members[index].gave_way_to(members[last])
  }
}

// Takes a later member that had the same inode.
fn Member.gave_way_to(self, later: Member) -> Bool {
  if @sums != later.sums { return true }
  match @is_in_place() {
    some(is_in_place) => not is_in_place and later.is_in_place() == true
    none => @opened != later.opened  // It may only have been renamed.
  }
}

// Whether its name still leads to the inode that was summed. It's none if that leads nowhere.
fn Member.is_in_place(self, follow: Bool = true) -> Bool? {
  path = @file.path() else return true
  (opened, now) = (try @opened, try (file_details.metadata(path, follow) catch _ { none }))
  now.device == opened.device and now.inode == opened.inode
}

fn Member.reopen(self, should_weld: Bool) -> Input {
  name = @file.text()
  changed = Trouble { name, message: "{name}: it has changed since it was read" }
  if @held is some(whole) {
    if @is_outdated { fail changed }
    return :mesh(whole)
  }

  source = open_source(@file)
  if @is_outdated or source.opened() != @opened { fail changed }
  input_of(name, source, should_weld)
}

// A file that has changed or gone since it was summed is reported. The search then starts over
// without it, since it may have been the original of some that were already found.
fn list_spares(take members: List<Member>, should_weld: Bool) -> u8 {
  mark_outdated(edit members)
  var exit_code: u8 = 0
  loop {
    spares = find_spares(members, should_weld) catch e {
      exit_code = report_trouble(e.message)
      members.retain(member => member.file.text() != e.name)
      continue
    }

    print_spares(members, spares)
    return exit_code
  }
}

fn print_spares(members: [Member], spares: [Spare]) {
  for k, name in best_names(members, spares) {
    (spare, original) = (members[name].file, members[spares[k].original].file)
    Console.print("identical: {shown_name(spare)} is a copy of {shown_name(original)}")
  }
}

// Deleting a link frees nothing, so each spare goes by the first of its names that isn't one.
fn best_names(members: [Member], spares: [Spare]) -> List<Int> {
  claim result.size == spares.size
    and every k, name in result { is_one_file(members, name, spares[k].index) }

  var names = spares.map(spare => spare.index), unnamed = Map<FileId, Int>()
  for k, spare in spares {
    if members[spare.index].id() is some(id) { unnamed[id] = k }
  }

  for index, member in members {
    id = member.id() else continue
    if unnamed.has(id) and member.is_named_directly() and unnamed.swap_remove(id) is some(k) {
      names[k] = index
    }
  }

  names
}

// It's false for a symbolic link, and for a name that has gone or been given to another file.
fn Member.is_named_directly(self) -> Bool { @is_in_place(follow: false) == true }

fn find_spares(members: [Member], should_weld: Bool) -> List<Spare> {
  // Each copy comes after its original, and was compared with it.
  claim if succeeds {
    every spare in result {
      0 <= spare.original < spare.index < members.size
        and is_copy(index: spare.index, original: spare.original) returned true
    }
  }

  // The copies are in the order given, and each is listed once.
  claim if succeeds {
    every k in 1..result.size { result[k - 1].index < result[k].index }
  }

  // Deleting all the copies leaves every original.
  claim if succeeds {
    every one in result {
      every other in result { not is_one_file(members, one.index, other.original) }
    }
  }

  var spares = List<Spare>(), originals = Map<Sums, List<Int>>(), seen = Set<FileId>()
  spec var kept: [Int] = []  // The members that have been taken, as originals or as copies.
  for index, member in members {
    invariant every _, group in originals {
      every earlier in group { kept.has(earlier) }
    }

    invariant every k in kept { 0 <= k < index and is_among(members[k], seen) }
    invariant every one in kept {
      every other in kept { one == other or not is_one_file(members, one, other) }
    }

    invariant every spare in spares {
      0 <= spare.original < spare.index < index
        and kept.has(spare.index)
        and kept.has(spare.original)
        and is_copy(index: spare.index, original: spare.original) returned true
    }

    invariant every spare in spares {
      every _, group in originals { not group.has(spare.index) }
    }

    // A copy never joins the originals, so no later file can be paired with it.
    invariant every one in spares {
      every other in spares { one.index != other.original }
    }

    // Another path or a link to the same file is no spare: deleting it could delete the only one.
    if member.id() is some(id) and not seen.add(id) { continue }

    spec kept = kept + [index]
    edit alike = originals.get_or_insert(member.sums, [])
    found = alike.first_where(earlier => is_copy(members, index, earlier, should_weld))
    if found is some(original) { spares.push(Spare { index, original }) } else { alike.push(index) }
  }

  spares
}

spec fn is_among(member: Member, seen: Set<FileId>) -> Bool {
  if member.id() is some(id) { seen.has(id) } else { true }
}

spec fn is_one_file(members: [Member], one: Int, other: Int) -> Bool {
  one == other
    or (members.get(one)?.opened is some(first)
      and members.get(other)?.opened is some(second)
      and first.is_same_file(second))
}

fn is_copy(members: [Member], index: Int, original: Int, should_weld: Bool) -> Bool {
  claim if succeeds and result {
    (any comparing.compare(_) returned fast { fast.found.is_same() })
      or any compare.compare(_, _) returned general { general.is_same() }
  }

  (first, second) = (members[original], members[index])
  (first_name, second_name) = (first.file.text(), second.file.text())
  verdict = compare_inputs(
    first_name,
    first.reopen(should_weld),
    second_name,
    second.reopen(should_weld),
  ) catch ties.TooManyTies(_) {
    _ = report_trouble(
      "can't tell whether {second_name} is a copy of {first_name}: {too_many_ties}"
    )
    return false
  }

  verdict.found.is_same()
}
