import cli
import io
import ./survey

// Finds the families of files that are using up an account's file slots.
data Options { folder: cli.File }

Options is cli.Cli { folder as "FOLDER" }

fn main() -> u8 {
  options = cli.read<Options>("filefactory") catch e { return cli.report(e) }
  found = survey.run(options.folder.path()) catch e { return io.report(2, "filefactory: {e}") }
  Console.print("{found.counts.seen.with_commas()} files seen")
  0
}
