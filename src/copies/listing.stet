// Prints the spare copies, each under the name that's best to delete.
import ../messages { shown_name }
import ./same_file { Collection, FileId, is_named_directly, is_one_file }
import ./search { Spare }

pub fn print_spares(all: Collection, spares: [Spare]) {
  for k, name in best_names(all, spares) {
    (spare, original) = (all.members[name].file, all.members[spares[k].original].file)
    Console.print("identical: {shown_name(spare)} is a copy of {shown_name(original)}")
  }
}

// Deleting a link frees nothing, so each spare goes by the first of its names that isn't one.
fn best_names(all: Collection, spares: [Spare]) -> List<Int> {
  claim result.size == spares.size
    and every k, name in result { is_one_file(all.members, name, spares[k].index) }

  var names = spares.map(spare => spare.index), unnamed = Map<FileId, Int>()
  for k, spare in spares { unnamed[all.ids[spare.index]] = k }

  for index, id in all.ids {
    invariant every its_id, own in unnamed {
      spares.get(own) is some(listed) and all.ids.get(listed.index) == its_id
    }

    if unnamed.has(id)
        and is_named_directly(all.members[index])
        and unnamed.swap_remove(id) is some(k) {
      names[k] = index
    }
  }

  names
}
