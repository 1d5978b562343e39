import cli
import io
import ./scan

// Prints an outline of a folder that fits on one page.
data Options {
  folder: cli.File?,  // the folder to outline, or else the current one
}

Options is cli.Cli { folder as "FOLDER" }

fn main() -> u8 {
  options = cli.read<Options>("bigtree") catch e { return cli.report(e) }
  path: Path = if options.folder is some(folder) { folder.path() } else { "." }
  tree = scan.read_tree(path, options.folder?.text() else ".") catch e {
    return io.report(2, "bigtree: {e}")
  }

  io.write_stdout("{tree.entry_count().with_noun("entry", "entries")}\n") catch e {
    return io.report(3, "bigtree: the output is incomplete: {e}")
  }

  0
}
