// What's kept of a file between summing it and comparing it.
import cli
import io
import ../mesh { Mesh }
import ../messages { Trouble }
import ../scan { Outline, Sums }
import ../scan_file { OpenFile, ScanFile }

// A name that has been summed. A collection doesn't fit in memory, so only its sums are kept.
pub type Member {
  pub readonly file: cli.FileOrDash,
  pub readonly sums: Sums,
  pub readonly opened: io.Stat?,  // A pipe has none.
  held: Mesh?,  // Standard input and pipes can't be opened again, so their meshes are kept too.
}

// A member that's as it was when it was summed, and hasn't been read again yet.
pub type Reopened = on_disk(OpenFile) | held(name: Str, whole: read Mesh)

pub fn sum(file: cli.FileOrDash, should_weld: Bool) -> (Member, Outline) {
  open = scan_file.open(file)
  opened = open.source.opened()
  can_reopen = opened is not none and file.file() is not none
  var loaded = open.load(should_weld), held: Mesh? = none
  if not can_reopen {
    whole = loaded.into_mesh()
    held = whole
    loaded = ScanFile.of_mesh(file.text(), whole)
  }

  scanned = loaded.sum()
  (Member { file, sums: scanned.whole.sums, opened, held }, scanned)
}

// An outdated member has changed, whatever its size and time say. It's opened all the same, so that
// one which has gone is reported as that.
pub fn Member.reopen(self, is_outdated: Bool) -> Reopened {
  claim if succeeds { not is_outdated }

  name = @file.text()
  again: Reopened = if @held is some(whole) {
    :held(name, whole)
  } else {
    :on_disk(scan_file.open(@file))
  }

  if is_outdated or (again is :on_disk(open) and open.source.opened() != @opened) {
    fail Trouble { message: "{name}: it has changed since it was read" }
  }

  again
}

pub fn Reopened.load(take self, should_weld: Bool) -> ScanFile {
  match take self {
    :on_disk(open) => open.load(should_weld)
    :held(name, whole) => ScanFile.of_mesh(name, whole)
  }
}
