import cli
import io
import unix { Terminal }
import ./draw
import ./page { Budget }
import ./rows { Survey }
import ./scan

const usual_page: Budget = 60

// Prints an outline of a folder that fits on one page. The first column says how many entries each
// line stands for, and the second how many bytes.
data Options {
  folder: cli.File?,  // the folder to outline, or else the current one
  lines: Budget?,     // the most lines to print, or else what fits on the terminal, or else 60
}

Options is cli.Cli { folder as "FOLDER", lines as "-n --lines N" }

// On a terminal, this leaves a row for the prompt.
fn default_budget() -> Budget {
  if not Terminal.is_terminal(:output) { return usual_page }
  :ok(_, height) = Terminal.size(:output) else return usual_page
  Budget.of(height - 1) else usual_page
}

fn print_outline(survey: Survey, budget: Budget) {
  claim if succeeds {
    io.printed() is some(text) and 1 <= draw.line_count(text) <= budget
  }

  io.with_stdout(add => add(draw.outline_text(survey, budget)))
}

fn main() -> u8 {
  options = cli.read<Options>("bigtree") catch e { return cli.report(e) }
  path: Path = if options.folder is some(folder) { folder.path() } else { "." }
  tree = scan.read_tree(path, options.folder?.text() else ".") catch e {
    return io.report(2, "bigtree: {e}")
  }

  print_outline(Survey(tree), options.lines else default_budget()) catch e {
    return io.report(3, "bigtree: the output is incomplete: {e}")
  }

  0
}
