// Finds the spare copies in a collection, for `sum --copies`. Equal sums only propose a copy, and
// the two files are then compared.
part of main

// A file that has been summed. A collection doesn't fit in memory, so only its sums are kept.
type Member {
  file: cli.FileOrDash,
  sums: Sums,
  opened: io.Stat?,
  held: Mesh?,  // Standard input and pipes can't be opened again, so their meshes are kept too.
}

// Two members of a collection, by their indexes.
type Spare { index: Int, original: Int }

fn sum_member(file: cli.FileOrDash, should_weld: Bool, edit members: List<Member>) -> Outline {
  (name, source) = (file.text(), open_source(file))
  opened = source.opened()
  can_reopen = opened is not none and file.file() is not none
  var input = input_of(name, source, should_weld), held: Mesh? = none
  if not can_reopen {
    whole = read_mesh(name, input)
    held = whole
    input = :mesh(whole)
  }

  scanned = sum_input(name, input)
  members.push(Member { file, sums: scanned.whole.sums, opened, held })
  scanned
}

fn Member.reopen(self, should_weld: Bool) -> Input {
  if @held is some(whole) { return :mesh(whole) }
  open_file(@file, should_weld)
}

fn list_spares(members: [Member], should_weld: Bool) {
  for spare in find_spares(members, should_weld) {
    (name, original) =
      (shown_name(members[spare.index].file), shown_name(members[spare.original].file))
    Console.print("identical: {name} is a copy of {original}")
  }
}

fn find_spares(members: [Member], should_weld: Bool) -> List<Spare> {
  var spares = List<Spare>(), originals = Map<Sums, List<Int>>(), seen = Set<(Int, Int)>()
  for index, member in members {
    // Another path or a link to the same file is no spare: deleting it could delete the only one.
    if member.opened is some(stat) and not seen.add((stat.device, stat.inode)) { continue }

    edit alike = originals.get_or_insert(member.sums, [])
    found = alike.first_where(earlier => is_copy(members, index, earlier, should_weld))
    if found is some(original) { spares.push(Spare { index, original }) } else { alike.push(index) }
  }

  spares
}

fn is_copy(members: [Member], index: Int, original: Int, should_weld: Bool) -> Bool {
  (first, second) = (members[original], members[index])
  (first_name, second_name) = (first.file.text(), second.file.text())
  verdict = compare_inputs(
    first_name,
    first.reopen(should_weld),
    second_name,
    second.reopen(should_weld),
  ) catch ties.TooManyTies(_) {
    _ = report_trouble(
      "can't tell whether {second_name} is a copy of {first_name}: {too_many_ties}"
    )
    return false
  }

  verdict.found.is_same()
}
