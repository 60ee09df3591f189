import cli
import io
import ./walk

// Finds the families of files that are using up an account's file slots.
data Options { folder: cli.File }

Options is cli.Cli { folder as "FOLDER" }

fn main() -> u8 {
  options = cli.read<Options>("filefactory") catch e { return cli.report(e) }
  var seen = 0
  _ = walk.walk(options.folder.path(), :dates, (_, files) => { seen += files.size }) catch e {
    return io.report(2, "filefactory: {e}")
  }

  Console.print("{seen.with_commas()} files seen")
  0
}
