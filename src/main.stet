// copywatch SOURCE
import cli
import io
import ./source

// Surveys the folder that a copy reads from.
data Options { source: cli.File }

Options is cli.Cli { source as "SOURCE" }

fn main() -> u8 {
  options = cli.read<Options>("copywatch") catch e { return cli.report(e) }
  tree = source.survey_folder(options.source.path()) catch e {
    return io.report(2, "copywatch: {e}")
  }

  Console.print("{tree.files.size} files, {tree.total_bytes} bytes")
  0
}
