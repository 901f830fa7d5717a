// meshsum sum [--weld] [--pieces] [--copies] FILE...
// meshsum compare [--weld] [--all-faces] FIRST SECOND
import cli
import ./compare
import ./copies
import ./fast/comparing
import ./messages { report_trouble, shown_name, too_many_ties }
import ./report
import ./scan_file

// Fingerprints triangle meshes in OBJ, PLY and STL files, however they're numbered.
data Options { command: Command }

type Command =
  // print each mesh's connections, shape and facing sums
  | sum(files: Files, SumOptions)
  // list what matches and what differs
  | compare(first: cli.FileOrDash, second: cli.FileOrDash, CompareOptions)

type Files = List<cli.FileOrDash> where it.size > 0

data SumOptions {
  weld: Bool,    // first make points that are at the same place into one
  pieces: Bool,  // also print the sums of each connected piece
  copies: Bool,  // then list each file that's identical to an earlier one
}

data CompareOptions {
  weld: Bool,       // first make points that are at the same place into one
  all_faces: Bool,  // list every face of a patch, and not just the first ten
}

Options is cli.Cli { command as "COMMAND" }
SumOptions is cli.Cli {}
CompareOptions is cli.Cli {}

const exit_different: u8 = 1

// No report is printed unless one of the two comparisons returned it.
claim before report.list_comparison(_, _, found, _) {
  (any comparing.compare(_) returned verdict { verdict.found == found })
    or any compare.compare(_, _) returned general { general == found }
}

// A file that can't be read doesn't stop the others from being summed.
fn sum(files: [cli.FileOrDash], options: SumOptions) -> u8 {
  var exit_code: u8 = 0, finder = copies.Finder.new(options.weld)
  for file in files {
    scanned = {
      if options.copies { finder.sum(file) } else { scan_file.open(file).load(options.weld).sum() }
    } catch e {
      exit_code = report_trouble(e.message)
      continue
    }

    Console.print("{scanned.whole.sums}  {shown_name(file)}")
    if options.pieces { report.list_pieces(scanned, line => Console.print(line)) }
  }

  max(exit_code, finder.list_spares())
}

fn compare_files(
  first_file: cli.FileOrDash,
  second_file: cli.FileOrDash,
  options: CompareOptions,
) -> u8 {
  if first_file.file() is none and second_file.file() is none {
    return report_trouble("only one of the scans can come from standard input")
  }

  first = scan_file.open(first_file).load(options.weld)
  second = scan_file.open(second_file).load(options.weld) catch e {
    _ = first.into_mesh()  // What's wrong with the first is reported first.
    fail e
  }

  verdict = scan_file.compare(first, second) catch e {
    return match e {
      :bad_first(trouble) | :bad_second(trouble) => report_trouble(trouble.message)
      :too_many_ties =>
        report_trouble("can't tell whether two pieces are identical: {too_many_ties}")
    }
  }

  report.list_comparison(verdict.first, verdict.second, verdict.found, line => Console.print(line))
  report.list_patches(verdict.found.changes, options.all_faces, line => Console.print(line))
  if verdict.found.is_same() { 0 } else { exit_different }
}

pub fn main() -> u8 {
  options = cli.read<Options>("meshsum") catch e { return cli.report(e) }
  match options.command {
    :sum(files, sum_options) => sum(files, sum_options)
    :compare(first, second, compare_options) => {
      compare_files(first, second, compare_options) catch e { report_trouble(e.message) }
    }
  }
}
