// Finds the spare copies in a collection, for `sum --copies`. Equal sums only propose a copy, and
// the two files are then compared.
part of main

// A file that has been summed. A collection doesn't fit in memory, so only its sums are kept.
type Member {
  file: cli.FileOrDash,
  sums: Sums,
  opened: io.Stat?,
  held: Mesh?,  // Standard input and pipes can't be opened again, so their meshes are kept too.
}

// Two members of a collection, by their indexes.
type Spare { index: Int, original: Int }

fn sum_member(file: cli.FileOrDash, should_weld: Bool, edit members: List<Member>) -> Outline {
  (name, source) = (file.text(), open_source(file))
  opened = source.opened()
  can_reopen = opened is not none and file.file() is not none
  var input = input_of(name, source, should_weld), held: Mesh? = none
  if not can_reopen {
    whole = read_mesh(name, input)
    held = whole
    input = :mesh(whole)
  }

  scanned = sum_input(name, input)
  members.push(Member { file, sums: scanned.whole.sums, opened, held })
  scanned
}

fn Member.reopen(self, should_weld: Bool) -> Input {
  if @held is some(whole) { return :mesh(whole) }

  (name, source) = (@file.text(), open_source(@file))
  if source.opened() != @opened {
    fail Trouble { name, message: "{name}: it has changed since it was read" }
  }

  input_of(name, source, should_weld)
}

// A file that has changed or gone since it was summed is reported. The search then starts over
// without it, since it may have been the original of some that were already found.
fn list_spares(take members: List<Member>, should_weld: Bool) -> u8 {
  var exit_code: u8 = 0
  loop {
    spares = find_spares(members, should_weld) catch e {
      exit_code = report_trouble(e.message)
      members.retain(member => member.file.text() != e.name)
      continue
    }

    for spare in spares { print_spare(members[spare.index], members[spare.original]) }
    return exit_code
  }
}

fn print_spare(spare: Member, original: Member) {
  Console.print("identical: {shown_name(spare.file)} is a copy of {shown_name(original.file)}")
}

fn find_spares(members: [Member], should_weld: Bool) -> List<Spare> {
  var spares = List<Spare>(), originals = Map<Sums, List<Int>>(), seen = Set<(Int, Int)>()
  for index, member in members {
    // Another path or a link to the same file is no spare: deleting it could delete the only one.
    if member.opened is some(stat) and not seen.add((stat.device, stat.inode)) { continue }

    edit alike = originals.get_or_insert(member.sums, [])
    found = alike.first_where(earlier => is_copy(members, index, earlier, should_weld))
    if found is some(original) { spares.push(Spare { index, original }) } else { alike.push(index) }
  }

  spares
}

fn is_copy(members: [Member], index: Int, original: Int, should_weld: Bool) -> Bool {
  (first, second) = (members[original], members[index])
  (first_name, second_name) = (first.file.text(), second.file.text())
  verdict = compare_inputs(
    first_name,
    first.reopen(should_weld),
    second_name,
    second.reopen(should_weld),
  ) catch ties.TooManyTies(_) {
    _ = report_trouble(
      "can't tell whether {second_name} is a copy of {first_name}: {too_many_ties}"
    )
    return false
  }

  verdict.found.is_same()
}
