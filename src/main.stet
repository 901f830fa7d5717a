// meshsum sum [--weld] [--pieces] [--copies] FILE...
// meshsum compare [--weld] [--all-faces] FIRST SECOND
import cli
import cores
import file_details
import io
import parallel
import printf
import system
import ./compare
import ./fast/batches { Input, Settings }
import ./fast/cloud
import ./fast/comparing { Verdict }
import ./fast/overlap { Overlap }
import ./source { Source }
import ./fast/sums
import ./formats { Format }
import ./mesh { Mesh }
import ./refusal { Refusal }
import ./report
import ./scan { Outline, Scan, Sums }
import ./ties
import ./weld

part copies

// Fingerprints triangle meshes in OBJ, PLY and STL files, however they're numbered.
data Options { command: Command }

type Command =
  // print each mesh's connections, shape and facing sums
  | sum(files: Files, SumOptions)
  // list what matches and what differs
  | compare(first: cli.FileOrDash, second: cli.FileOrDash, CompareOptions)

type Files = List<cli.FileOrDash> where it.size > 0

data SumOptions {
  weld: Bool,    // first make points that are at the same place into one
  pieces: Bool,  // also print the sums of each connected piece
  copies: Bool,  // then list each file that's identical to an earlier one
}

data CompareOptions {
  weld: Bool,       // first make points that are at the same place into one
  all_faces: Bool,  // list every face of a patch, and not just the first ten
}

Options is cli.Cli { command as "COMMAND" }
SumOptions is cli.Cli {}
CompareOptions is cli.Cli {}

const exit_different: u8 = 1
const exit_trouble: u8 = 2

const too_many_ties = "too many of their points coincide"

// With fewer bytes than this, the general code is done before the fast code has started its
// threads.
const small_file = 100_000

// No report is printed unless one of the two comparisons returned it.
claim before report.list_comparison(_, _, found, _) {
  (any comparing.compare(_) returned verdict { verdict.found == found })
    or any compare.compare(_, _) returned general { general == found }
}

// A file that couldn't be read, with the message for the user.
type Trouble { name: Text, message: Text }

// Puts what goes wrong in reading a file into words.
fn reading<T: Owned>(name: Str, work: fn() -> T fails Refusal | io.Error) -> T {
  work() catch e {
    fail match e {
      Refusal(error) => Trouble { name, message: "{name}: {error}" }
      io.Error(error) => Trouble { name, message: error.unquoted() }
    }
  }
}

fn open_source(file: cli.FileOrDash) -> Source {
  reading(file.text(), () => Source.open(file.path()))
}

fn open_file(file: cli.FileOrDash, should_weld: Bool) -> Input {
  input_of(file.text(), open_source(file), should_weld)
}

// An OBJ file is left for the fast code to read as it goes, unless it's to be welded.
fn input_of(name: Str, take source: Source, should_weld: Bool) -> Input {
  format = reading(name, () => Format.of(source))
  reading(name, () => format.look_over(source))
  input: Input = if format == :obj {
    :obj(source)
  } else {
    if source.size() >= small_file { cores.use_huge_pages() }
    :mesh(reading(name, () => format.read(source)))
  }

  if not should_weld or format.is_welded { return input }
  :mesh(weld.welded(read_mesh(name, input)))
}

// Runs the fast code, and returns none if the general code has to take over. That's also what says
// why a file is bad.
fn try_fast<T: Owned, E>(size: Size, attempt: fn(Settings) -> T fails E | batches.TooHasty) -> T? {
  if size < small_file { return none }
  cores.use_huge_pages()
  batches.with_retry(Settings {}, attempt) catch _ { none }
}

fn read_mesh(name: Str, take input: Input) -> Mesh {
  if input is :obj(file)
      and try_fast(file.size(), settings => batches.read_mesh(file, settings)) is some(whole) {
    return whole
  }

  parse(name, input)
}

fn parse(name: Str, take input: Input) -> Mesh {
  match take input {
    :obj(file) => reading(name, () => Format.obj.read(file))
    :mesh(whole) => whole
  }
}

fn sum_file(file: cli.FileOrDash, should_weld: Bool) -> Outline {
  sum_input(file.text(), open_file(file, should_weld))
}

fn sum_input(name: Str, take input: Input) -> Outline {
  try_fast(input.size(), settings => sums.of_file(input, settings, cloud.max_tile_bits).0)
    else Scan.new(parse(name, input)).outline()
}

fn report_trouble(message: Str) -> u8 {
  io.report(exit_trouble, "meshsum: {system.unquoted_line(message)}")
}

// A file that can't be read doesn't stop the others from being summed.
fn sum(files: [cli.FileOrDash], options: SumOptions) -> u8 {
  var exit_code: u8 = 0, members = List<Member>(), names = Set<Text>()
  for file in files {
    is_member = options.copies and names.add(file.text())
    scanned = {
      if is_member {
        sum_member(file, options.weld, edit members)
      } else {
        sum_file(file, options.weld)
      }
    } catch e {
      exit_code = report_trouble(e.message)
      continue
    }

    Console.print("{scanned.whole.sums}  {shown_name(file)}")
    if options.pieces { report.list_pieces(scanned, line => Console.print(line)) }
  }

  max(exit_code, list_spares(members, options.weld))
}

fn shown_name(file: cli.FileOrDash) -> Text { printf.replace_control_chars(file.text()) }

fn compare_files(
  first_file: cli.FileOrDash,
  second_file: cli.FileOrDash,
  options: CompareOptions,
) -> u8 {
  if first_file.file() is none and second_file.file() is none {
    return report_trouble("only one of the scans can come from standard input")
  }

  first = open_file(first_file, options.weld)
  second = open_file(second_file, options.weld) catch e {
    _ = read_mesh(first_file.text(), first)  // What's wrong with the first is reported first.
    fail e
  }

  verdict = compare_inputs(
    first_file.text(),
    first,
    second_file.text(),
    second,
  ) catch ties.TooManyTies(_) {
    return report_trouble("can't tell whether two pieces are identical: {too_many_ties}")
  }

  report.list_comparison(verdict.first, verdict.second, verdict.found, line => Console.print(line))
  report.list_patches(verdict.found.changes, options.all_faces, line => Console.print(line))
  if verdict.found.is_same() { 0 } else { exit_different }
}

fn compare_inputs(
  first_name: Str,
  take first: Input,
  second_name: Str,
  take second: Input,
) -> Verdict {
  fast_verdict = try_fast(first.size(), settings => {
    comparing.compare(Overlap.new(first, second, settings, cloud.max_tile_bits))
  })

  fast_verdict else compare_meshes(read_mesh(first_name, first), read_mesh(second_name, second))
}

fn compare_meshes(take first_mesh: Mesh, take second_mesh: Mesh) -> Verdict {
  (first, second) =
    parallel.both_complete(() => Scan.new(first_mesh.take()), () => Scan.new(second_mesh.take()))
  found = compare.compare(first, second)
  Verdict { first: first.outline(), second: second.outline(), found }
}

pub fn main() -> u8 {
  options = cli.read<Options>("meshsum") catch e { return cli.report(e) }
  match options.command {
    :sum(files, sum_options) => sum(files, sum_options)
    :compare(first, second, compare_options) => {
      compare_files(first, second, compare_options) catch e { report_trouble(e.message) }
    }
  }
}
