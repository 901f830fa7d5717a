// Tells which names are one file. Such a name is no spare: deleting it could delete the only one.
// A name may simply be given twice, or may be another path or a link, which has the same inode.
import cli
import file_details
import ./member { Member }

// The names that have been given so far, including those whose files were refused.
pub type Names { given: Set<Text> }

// Members that have the same sums are one file just if they have the same FileId.
pub data FileId {
  last: Int,  // The last member that had its inode. For a pipe, that's itself.

  // Whether the inode held something else by the time that the last was summed. A file can be
  // written over, and a disk may give a removed file's inode to a new one.
  is_outdated: Bool,
}

// All the members, in the order given, and which file each one is.
pub type Collection { pub readonly members: List<Member>, pub readonly ids: List<FileId> }
  claim are_identified(@members, @ids)

// Where a member's name leads now.
type Destination = summed_inode | another_inode | nowhere

pub fn Names.new() -> Names { Names { given: Set() } }

// Also notes the name.
pub fn Names.is_repeat(edit self, file: cli.FileOrDash) -> Bool { not @given.add(file.text()) }

pub fn Collection.new(take members: List<Member>) -> Collection {
  var ids = List.filled_by(members.size, index => FileId { last: index, is_outdated: false })
  var last_owners = Map<(Int, Int), Int>()
  for index in reverse 0..members.size {
    invariant every inode, last in last_owners { inode_of(members, last) == inode }
    invariant every k, id in ids {
      if k >= index and inode_of(members, k) is some(inode) {
        last_owners.get(inode) == id.last
          and (id.is_outdated or members[id.last].sums == members[k].sums)
      } else {
        id.last == k
      }
    }

    stat = members[index].opened else continue
    last = last_owners.get_or_insert((stat.device, stat.inode), index)
    is_outdated = last != index and gave_way(members[index], members[last])
    ids[index] = FileId { last, is_outdated }
  }

  Collection { members, ids }
}

// Takes two members that had the same inode.
fn gave_way(earlier: Member, later: Member) -> Bool {
  if earlier.sums != later.sums { return true }
  match destination(earlier, follow_links: true) {
    :summed_inode => false
    :another_inode => destination(later, follow_links: true) == :summed_inode
    :nowhere => earlier.opened != later.opened  // It may only have been renamed.
  }
}

// It's false for a symbolic link, and for a name that has gone or been given to another file.
pub fn is_named_directly(named: Member) -> Bool {
  destination(named, follow_links: false) == :summed_inode
}

// Standard input has no name that could change, and a named pipe has no inode to look for.
fn destination(named: Member, follow_links: Bool) -> Destination {
  path = named.file.path() else return :summed_inode
  opened = named.opened else return :nowhere
  now = (file_details.metadata(path, follow_links) catch _ { none }) else return :nowhere
  if now.device == opened.device and now.inode == opened.inode {
    :summed_inode
  } else {
    :another_inode
  }
}

// Whether a file's names have one `last`, and its sums unless they're outdated.
spec fn are_identified(members: [Member], ids: [FileId]) -> Bool {
  ids.size == members.size and every one, id in ids {
    (id.is_outdated or members.get(id.last)?.sums == members[one].sums)
      and every other, its_id in ids {
        (id.last == its_id.last) == is_one_file(members, one, other)
      }
  }
}

spec fn inode_of(members: [Member], index: Int) -> (Int, Int)? {
  stat = try members.get(index)?.opened
  (stat.device, stat.inode)
}

pub spec fn is_one_file(members: [Member], one: Int, other: Int) -> Bool {
  one == other
    or (members.get(one)?.opened is some(first)
      and members.get(other)?.opened is some(second)
      and first.is_same_file(second))
}
