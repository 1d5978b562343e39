import cli
import io
import unix { Terminal }
import ./draw { Width }
import ./page { Budget }
import ./scan
import ./survey { Survey }

const usual_page: Budget = 60

// A shell adds a slash when it completes a folder's name.
fn without_end_slashes(name: Str) -> Str { name.trim_end_chars("/") }

type FolderName = Text
  where not without_end_slashes(it).is_empty() and not without_end_slashes(it).has('/'),
    "has to be a folder's name, and not a path"

// Prints an outline of a folder that fits on one page. The first column says how many entries each
// line stands for, and the second how many bytes.
data Options {
  folder: cli.File?,       // the folder to outline, or else the current one
  lines: Budget?,          // the most lines to print, or else what fits on the terminal, or else 60
  width: Width?,           // the most columns in a line, or else the terminal's, or else any number
  no_series: Bool,         // don't fold series, or compare folders that are only similar
  skip: List<FolderName>,  // leave every folder with this name unopened, at any depth
}

Options is cli.Cli {
  folder as "FOLDER",
  lines as "-n --lines N",
  width as "-w --width N",
  no_series as "--no-series",
  skip as "--skip NAME"
}

// Returns the columns and rows of the terminal that the output goes to.
fn terminal_size() -> (Int, Int)? {
  if not Terminal.is_terminal(:output) { return none }
  :ok(columns, height) = Terminal.size(:output) else return none
  (columns, height)
}

// On a terminal, this leaves a row for the prompt.
fn default_budget() -> Budget {
  (_, height) = terminal_size() else return usual_page
  max(height, 2) - 1
}

fn default_width() -> Width? { Width.of((try terminal_size()).0) }

fn print_outline(survey: Survey, budget: Budget, width: Width?) {
  claim if succeeds {
    io.printed() is some(text)
      and 1 <= draw.line_count(text) <= budget
      and draw.total_count(text) == survey.tree.entry_count()
      and draw.has_plain_lines(text)
  }

  io.with_stdout(add => add(draw.outline_text(survey, budget, width)))
}

fn main() -> u8 {
  // What's outlined is what was scanned, and a budget from the command line is the one that's used.
  claim before print_outline(survey, budget, _) {
    (any scan.read_tree returned tree { identical(survey.tree, tree) })
      and any cli.read<Options>(_, _, _, _, _) returned options {
        options.lines is none or options.lines == budget
      }
  }

  // Nothing else is printed, apart from help with the options.
  claim print_outline.calls.size <= 1
  claim never uses Stdout except [print_outline, cli.read, cli.report]

  options = cli.read<Options>("bigtree") catch e { return cli.report(e) }
  path: Path = if options.folder is some(folder) { folder.path() } else { "." }
  skipped_names: List<Text> = options.skip.map(name => without_end_slashes(name))
  tree = scan.read_tree(path, options.folder?.text() else ".", skipped_names) catch e {
    return io.report(2, "bigtree: {e}")
  }

  budget = options.lines else default_budget()
  survey = Survey(tree, finds_series: not options.no_series)
  print_outline(survey, budget, options.width else default_width()) catch e {
    return io.report(3, "bigtree: the output is incomplete: {e}")
  }

  0
}
