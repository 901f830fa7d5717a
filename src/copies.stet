// Finds the spare copies in a collection, for `sum --copies`. Equal sums only propose a copy, and
// the two files are then compared.
part of main

// A file that has been summed. A collection doesn't fit in memory, so only its sums are kept.
type Member {
  file: cli.FileOrDash,
  sums: Sums,
  opened: io.Stat?,
  held: Mesh?,  // Standard input and pipes can't be opened again, so their meshes are kept too.
  is_outdated: Bool = false,  // Its inode held something else by the time a later one was summed.
}

// What the names of one file have in common: its device and inode, and if it's outdated, its sums.
type FileId = (Int, Int, Sums?)

// Two members of a collection, by their indexes.
type Spare { index: Int, original: Int }

// A member that couldn't be read again.
type Lost { index: Int, trouble: Trouble }

// A member that's as it was when it was summed, and hasn't been read again yet.
type Reopened = on_disk(OpenFile) | held(name: Str, whole: read Mesh)

// The search among the members that have the same sums, by their indexes.
type Group {
  indexes: List<Int> = [],
  done: Size = 0,  // How many of those have been sorted out.
  originals: List<Int> = [],
  copies: Map<Int, Int> = Map(),  // Each with its original.
  seen: Set<FileId> = Set(),      // The files of the originals and the copies.
}

fn sum_member(file: cli.FileOrDash, should_weld: Bool, edit members: List<Member>) -> Outline {
  open = scan_file.open(file)
  opened = open.source.opened()
  can_reopen = opened is not none and file.file() is not none
  var loaded = open.load(should_weld), held: Mesh? = none
  if not can_reopen {
    whole = loaded.into_mesh()
    held = whole
    loaded = ScanFile.of_mesh(file.text(), whole)
  }

  scanned = loaded.sum()
  members.push(Member { file, sums: scanned.whole.sums, opened, held })
  scanned
}

fn Member.id(self) -> FileId? {
  stat = try @opened
  (stat.device, stat.inode, if @is_outdated { @sums } else { none })
}

// A disk may give a removed file's inode to a new one, so two members with one inode needn't be one
// file. Only the last can still be as it was summed.
fn mark_outdated(edit members: [Member]) {
  claim are_marked(members)

  var last_owners = Map<(Int, Int), Int>()
  for index in reverse 0..members.size {
    invariant every k in index..members.size {
      if members[k].opened is some(own) and not members[k].is_outdated {
        last_owners.get((own.device, own.inode)) is some(last)
          and members[last].sums == members[k].sums
      }
    }

    stat = members[index].opened else continue
    last = last_owners.get_or_insert((stat.device, stat.inode), index)
    members[index].is_outdated = last != index and members[index].gave_way_to(members[last])
  }
}

// Takes a later member that had the same inode.
fn Member.gave_way_to(self, later: Member) -> Bool {
  if @sums != later.sums { return true }
  match @is_in_place() {
    some(is_in_place) => not is_in_place and later.is_in_place() == true
    none => @opened != later.opened  // It may only have been renamed.
  }
}

// Whether its name still leads to the inode that was summed. It's none if that leads nowhere.
fn Member.is_in_place(self, follow: Bool = true) -> Bool? {
  path = @file.path() else return true
  (opened, now) = (try @opened, try (file_details.metadata(path, follow) catch _ { none }))
  now.device == opened.device and now.inode == opened.inode
}

fn Member.reopen(self) -> Reopened {
  claim if succeeds { not @is_outdated }

  name = @file.text()
  again: Reopened = if @held is some(whole) {
    :held(name, whole)
  } else {
    :on_disk(scan_file.open(@file))
  }

  if @is_outdated or (again is :on_disk(open) and open.source.opened() != @opened) {
    fail Trouble { message: "{name}: it has changed since it was read" }
  }

  again
}

fn Reopened.load(take self, should_weld: Bool) -> ScanFile {
  match take self {
    :on_disk(open) => open.load(should_weld)
    :held(name, whole) => ScanFile.of_mesh(name, whole)
  }
}

fn list_spares(take members: List<Member>, should_weld: Bool) -> u8 {
  var exit_code: u8 = 0
  mark_outdated(edit members)
  print_spares(members, find_spares(members, should_weld, edit exit_code))
  exit_code
}

fn print_spares(members: [Member], spares: [Spare]) {
  for k, name in best_names(members, spares) {
    (spare, original) = (members[name].file, members[spares[k].original].file)
    Console.print("identical: {shown_name(spare)} is a copy of {shown_name(original)}")
  }
}

// Deleting a link frees nothing, so each spare goes by the first of its names that isn't one.
fn best_names(members: [Member], spares: [Spare]) -> List<Int> {
  claim result.size == spares.size
    and every k, name in result { is_one_file(members, name, spares[k].index) }

  var names = spares.map(spare => spare.index), unnamed = Map<FileId, Int>()
  for k, spare in spares {
    if members[spare.index].id() is some(id) { unnamed[id] = k }
  }

  for index, member in members {
    invariant every id, own in unnamed {
      spares.get(own) is some(listed) and members.get(listed.index)?.id() == id
    }

    id = member.id() else continue
    if unnamed.has(id) and member.is_named_directly() and unnamed.swap_remove(id) is some(k) {
      names[k] = index
    }
  }

  names
}

// It's false for a symbolic link, and for a name that has gone or been given to another file.
fn Member.is_named_directly(self) -> Bool { @is_in_place(follow: false) == true }

// A file that has changed or gone since it was summed is reported, and left out.
fn find_spares(members: [Member], should_weld: Bool, edit exit_code: u8) -> List<Spare> {
  proved require are_marked(members)

  // Each copy comes after its original, and was compared with it.
  claim every spare in result {
    0 <= spare.original < spare.index < members.size
      and is_copy(index: spare.index, original: spare.original) returned true
  }

  // The copies are in the order given, and each is listed once.
  claim every k in 1..result.size { result[k - 1].index < result[k].index }

  // Deleting all the copies leaves every original.
  claim every one in result {
    every other in result { not is_one_file(members, one.index, other.original) }
  }

  var groups = Map<Sums, Group>()
  for index, member in members {
    invariant every sums, group in groups { group.is_sound(members, sums, index) }
    invariant every _, group in groups {
      every spare, original in group.copies {
        is_copy(index: spare, original: original) returned true
      }
    }

    edit alike = groups.get_or_insert(member.sums, Group {})
    alike.add(members, index, should_weld, edit exit_code)
  }

  var spares = List<Spare>()
  for index, member in members {
    invariant every spare in spares {
      0 <= spare.index < index
        and groups.get(members[spare.index].sums) is some(group)
        and group.copies.get(spare.index) == spare.original
    }

    if groups[member.sums].copies.get(index) is some(original) {
      spares.push(Spare { index, original })
    }
  }

  spares
}

fn Group.add(edit self, members: [Member], index: Int, should_weld: Bool, edit exit_code: u8) {
  proved require 0 <= index < members.size and @is_sound(members, members[index].sums, index)
  claim @is_sound(members, members[index].sums, index + 1)
  claim every spare, original in @copies {
    (old @copies).get(spare) == original or is_copy(index: spare, original: original) returned true
  }

  @indexes.push(index)
  while @done < @indexes.size {
    // Losing a member keeps this too, since no copy outlasts its original.
    invariant @is_sound(members, members[index].sums, index + 1)
    invariant every spare, original in @copies {
      (old @copies).get(spare) == original
        or is_copy(index: spare, original: original) returned true
    }

    @sort_out_next(members, should_weld) catch e {
      exit_code = report_trouble(e.trouble.message)
      lost = @indexes.find(e.index) else panic("only its own members are read")
      _ = @indexes.remove(lost)

      // It was an original, so its copies and its other names have to be sorted out again.
      if lost < @done { self = Group { indexes: @indexes.take() } }
    }
  }
}

// Changes nothing if it fails.
fn Group.sort_out_next(edit self, members: [Member], should_weld: Bool) {
  (index, id) = (@indexes[@done], members[@indexes[@done]].id())

  // Another path or a link to the same file is no spare: deleting it could delete the only one.
  if not (id is some(known) and @seen.has(known)) {
    found = @originals.first_where(earlier => is_copy(members, index, earlier, should_weld))
    if found is some(original) { @copies[index] = original } else { @originals.push(index) }
    if id is some(new) { @seen.add(new) }
  }

  @done += 1
}

// Whether it's a search of members before `end` that have these sums.
spec fn Group.is_sound(self, members: [Member], sums: Sums, end: Int) -> Bool {
  next = @indexes.get(@done) else end
  @done <= @indexes.size
    and end <= members.size
    and (every k, own in @indexes {
      0 <= own < end and members[own].sums == sums and every j in 0..k { @indexes[j] < own }
    })
    and (every own in @originals { @has_taken(members, sums, own) and own < next })
    and every spare, original in @copies {
      @has_taken(members, sums, spare)
        and @originals.has(original)
        and 0 <= original < spare < next
        and not members[spare].is_outdated
        and not members[original].is_outdated
        // A copy never joins the originals, so no later file can be paired with it.
        and every own in @originals {
          members.get(own)?.is_outdated == true or not is_one_file(members, spare, own)
        }
    }
}

spec fn Group.has_taken(self, members: [Member], sums: Sums, index: Int) -> Bool {
  members.get(index) is some(member) and member.sums == sums and is_among(member, @seen)
}

// Whether a file's names all have the same sums, apart from outdated ones.
spec fn are_marked(members: [Member]) -> Bool {
  every one, first in members {
    every other, second in members {
      first.is_outdated
        or second.is_outdated
        or first.sums == second.sums
        or not is_one_file(members, one, other)
    }
  }
}

spec fn is_among(member: Member, seen: Set<FileId>) -> Bool {
  if member.id() is some(id) { seen.has(id) } else { true }
}

spec fn is_one_file(members: [Member], one: Int, other: Int) -> Bool {
  one == other
    or (members.get(one)?.opened is some(first)
      and members.get(other)?.opened is some(second)
      and first.is_same_file(second))
}

fn is_copy(members: [Member], index: Int, original: Int, should_weld: Bool) -> Bool {
  claim if succeeds {
    members.get(index)?.is_outdated == false and members.get(original)?.is_outdated == false
  }

  claim if succeeds and result {
    (any comparing.compare(_) returned fast { fast.found.is_same() })
      or any compare.compare(_, _) returned general { general.is_same() }
  }

  // Neither is read until both are known to be there.
  first = members[original].reopen() catch e { fail Lost { index: original, trouble: e } }
  second = members[index].reopen() catch e { fail Lost { index, trouble: e } }
  verdict = scan_file.compare(
    first.load(should_weld) catch e { fail Lost { index: original, trouble: e } },
    second.load(should_weld) catch e { fail Lost { index, trouble: e } },
  ) catch e {
    match e {
      :bad_first(trouble) => fail Lost { index: original, trouble }
      :bad_second(trouble) => fail Lost { index, trouble }
      :too_many_ties => {
        (name, earlier) = (members[index].file.text(), members[original].file.text())
        _ = report_trouble("can't tell whether {name} is a copy of {earlier}: {too_many_ties}")
        return false
      }
    }
  }

  verdict.found.is_same()
}
