// `sum --copies`, which finds the spare copies in a collection. It sums each file, and keeps it as
// a member. At the end it does three jobs, each of which has a module in copies/: it tells which
// members are one file, searches for the copies, and lists them.
import cli
import ./copies/listing
import ./copies/member { Member }
import ./copies/same_file { Collection, Names }
import ./copies/search
import ./scan { Outline }
import ./scan_file

pub type Finder { should_weld: Bool, names: Names, members: List<Member> }

pub fn Finder.new(should_weld: Bool) -> Finder {
  Finder { should_weld, names: Names.new(), members: [] }
}

pub fn Finder.sum(edit self, file: cli.FileOrDash) -> Outline {
  if @names.is_repeat(file) { return scan_file.open(file).load(@should_weld).sum() }
  (summed, scanned) = member.sum(file, @should_weld)
  @members.push(summed)
  scanned
}

// Returns the exit code.
pub fn Finder.list_spares(take self) -> u8 {
  var exit_code: u8 = 0
  collection = Collection.new(take @members)
  listing.print_spares(collection, search.find_spares(collection, @should_weld, edit exit_code))
  exit_code
}
