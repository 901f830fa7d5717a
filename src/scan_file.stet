// Takes a file that the user named to its sums, or two to a verdict. A file is first opened, which
// gives an OpenFile, and then loaded, which gives a ScanFile. Each job on that goes to the fast
// code if it can, and to the general code otherwise.
import cli
import cores
import io
import parallel
import ./compare as general_compare
import ./fast/batches { Input, Settings }
import ./fast/cloud
import ./fast/comparing { Verdict }
import ./fast/overlap { Overlap }
import ./fast/sums
import ./formats { Format }
import ./mesh { Mesh }
import ./messages { Trouble }
import ./refusal { Refusal }
import ./scan { Outline, Scan }
import ./source { Source }
import ./ties
import ./weld

// With fewer bytes than this, the general code is done before the fast code has started its
// threads.
pub const small_file = 100_000

// A file whose bytes haven't been looked at yet.
pub data OpenFile { name: Text, source: Source }

// A file whose format is known. It's a mesh in memory by now, unless it's an OBJ that needs no
// welding. That's left for the fast code to read as it goes, so it may yet be refused.
pub data ScanFile { name: Text, input: Input }

pub type NoVerdict = bad_first(Trouble) | bad_second(Trouble) | too_many_ties

pub fn open(file: cli.FileOrDash) -> OpenFile {
  OpenFile {
    name: file.text(),
    source: naming_failures(file.text(), () => Source.open(file.path())),
  }
}

pub fn OpenFile.load(take self, should_weld: Bool) -> ScanFile {
  OpenFile { name, source } = take self
  format = naming_failures(name, () => Format.of(source))
  naming_failures(name, () => format.look_over(source))
  input: Input = if format == :obj {
    :obj(source)
  } else {
    if source.size() >= small_file { cores.use_huge_pages() }
    :mesh(naming_failures(name, () => format.read(source)))
  }

  if not should_weld or format.is_welded { return ScanFile { name, input } }
  ScanFile.of_mesh(name, weld.welded(ScanFile { name, input }.into_mesh()))
}

pub fn ScanFile.of_mesh(name: Str, take whole: Mesh) -> ScanFile {
  ScanFile { name, input: :mesh(whole) }
}

pub fn ScanFile.into_mesh(take self) -> Mesh {
  if @input is :obj(file)
      and try_fast(file.size(), settings => batches.read_mesh(file, settings)) is some(whole) {
    return whole
  }

  @into_mesh_by_general_code()
}

fn ScanFile.into_mesh_by_general_code(take self) -> Mesh {
  ScanFile { name, input } = take self
  match take input {
    :obj(file) => naming_failures(name, () => Format.obj.read(file))
    :mesh(whole) => whole
  }
}

pub fn ScanFile.sum(take self) -> Outline {
  try_fast(@input.size(), settings => sums.of_file(@input, settings, cloud.max_tile_bits).0)
    else Scan.new(@into_mesh_by_general_code()).outline()
}

pub fn compare(take first: ScanFile, take second: ScanFile) -> Verdict {
  fast_verdict = try_fast(first.input.size(), settings => {
    comparing.compare(Overlap.new(first.input, second.input, settings, cloud.max_tile_bits))
  })

  fast_verdict else {
    first_mesh = first.into_mesh() catch e { fail NoVerdict.bad_first(e) }
    second_mesh = second.into_mesh() catch e { fail NoVerdict.bad_second(e) }
    compare_by_general_code(first_mesh, second_mesh)
  }
}

fn compare_by_general_code(take first_mesh: Mesh, take second_mesh: Mesh) -> Verdict {
  (first, second) =
    parallel.both_complete(() => Scan.new(first_mesh.take()), () => Scan.new(second_mesh.take()))
  found = general_compare.compare(first, second) catch ties.TooManyTies(_) {
    fail NoVerdict.too_many_ties
  }

  Verdict { first: first.outline(), second: second.outline(), found }
}

// Runs the fast code, and returns none if the general code has to take over. That's also what says
// why a file is bad.
fn try_fast<T: Owned, E>(size: Size, attempt: fn(Settings) -> T fails E | batches.TooHasty) -> T? {
  if size < small_file { return none }
  cores.use_huge_pages()
  batches.with_retry(Settings {}, attempt) catch _ { none }
}

// Puts what goes wrong in reading a file into words.
fn naming_failures<T: Owned>(name: Str, work: fn() -> T fails Refusal | io.Error) -> T {
  work() catch e {
    fail match e {
      Refusal(error) => Trouble { message: "{name}: {error}" }
      io.Error(error) => Trouble { message: error.unquoted() }
    }
  }
}
