// meshsum sum [--pieces] FILE...
import cli
import io
import printf
import system
import ./mesh { Mesh }
import ./obj
import ./report
import ./scan { Scan }

// Fingerprints triangle meshes in OBJ files, however their points and faces are numbered.
data Options { command: Command }

type Command =
  | sum(files: Files, SumOptions)  // print each mesh's connections, shape and facing sums

type Files = List<cli.FileOrDash> where it.size > 0

data SumOptions {
  pieces: Bool,  // also print the sums of each connected piece
}

Options is cli.Cli { command as "COMMAND" }
SumOptions is cli.Cli {}

const exit_trouble: u8 = 2

// Something that stopped the work, with the message for the user.
type Trouble { message: Text }

fn read_mesh(file: cli.FileOrDash) -> Mesh {
  contents = io.reader_or_stdin(file.path()).read_all() catch e {
    fail Trouble { message: e.unquoted() }
  }

  obj.parse(contents) catch e { fail Trouble { message: "{file.text()}: {e}" } }
}

fn report_trouble(trouble: Trouble) -> u8 {
  io.report(exit_trouble, "meshsum: {system.unquoted_line(trouble.message)}")
}

// A file that can't be read doesn't stop the others from being summed.
fn sum(files: [cli.FileOrDash], options: SumOptions) -> u8 {
  var exit_code: u8 = 0
  for file in files {
    scanned = Scan.new(read_mesh(file)) catch e {
      exit_code = report_trouble(e)
      continue
    }

    Console.print("{scanned.whole.sums}  {printf.replace_control_chars(file.text())}")
    if options.pieces { report.list_pieces(scanned, line => Console.print(line)) }
  }

  exit_code
}

fn main() -> u8 {
  options = cli.read<Options>("meshsum") catch e { return cli.report(e) }
  match options.command {
    :sum(files, sum_options) => sum(files, sum_options)
  }
}
