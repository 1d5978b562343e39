// Draws generated trees, reads the text back as a person would, and checks what it says against a
// plain set of paths. The checks use nothing from the program.
import ./draw
import ./helpers { tree_of }
import ./rows { Survey }

// There are few names, so that folders often match and numbers often touch.
table Name | text: Str {
  x        | "x"
  y        | "y"
  n1       | "n1"
  n2       | "n2"
  n3       | "n3"
  n03      | "n03"
  n9       | "n9"
  n10      | "n10"
}

type Where = top | under(Name) | deep(Name, Name)
type Step = file(Where, Name) | folder(Where, Name) | lock(Where, Name) | copy_folder(Name, Name)

// Folders' paths end in a slash, and their names begin with d, so that no file has the same name.
type Model { paths: Set<Text> = Set.of([""]), locked: Set<Text> = Set() }

fn Model.make(edit self, at: Where) -> Text {
  var path = ""
  way: List<Name> = match at {
    :top => []
    :under(a) => [a]
    :deep(a, b) => [a, b]
  }

  for name in way {
    path.add("d{name.text}/")
    @paths.add(path)
  }

  path
}

fn Model.apply(edit self, step: Step) {
  match step {
    :file(at, name) => _ = @paths.add(@make(at) + name.text)
    :folder(at, name) => _ = @paths.add("{@make(at)}d{name.text}/")
    :lock(at, name) => {
      path = "{@make(at)}d{name.text}/"
      @paths.add(path)
      @locked.add(path)
    }
    :copy_folder(from, to) => for rest in @tails("d{from.text}/") {
      @paths.add("d{to.text}/{rest}")
    }
  }
}

// Returns the rest of each path that starts with this folder's, including its own.
fn Model.tails(self, folder: Str) -> List<Text> {
  @paths.keys().filter(path => path.starts_with(folder)).map(path => "{path[folder.size..]}")
}

fn is_folder(path: Str) -> Bool { path.is_empty() or path.ends_with("/") }

fn Model.size_of(self, path: Str) -> Int {
  if is_folder(path) { @tails(path).size } else { 1 }
}

fn Model.structure(self, folder: Str, keeps_numbers: Bool) -> Text {
  var parts = List<Text>()
  for tail in @tails(folder) {
    if tail.is_empty() or tail.trim_suffix("/").has('/') { continue }
    name = if keeps_numbers {
      tail
    } else {
      tail.bytes.filter(byte => not byte.is_digit()).utf8_lossy()
    }

    parts.push(
      if is_folder(tail) { "{name}({@structure(folder + tail, keeps_numbers)})" } else { name }
    )
  }

  parts.sorted().join(" ")
}

type Printed { count: Int, depth: Int, label: Text, remarks: Text }

fn read_line(line: Str) -> Printed {
  (count, rest) = line.trim_start().cut_text("  ")
  (indent, after) = (rest else "").cut_text("─ ")
  (label, remarks) = (after else indent).cut_text("  ")
  Printed {
    count: count.to_int() else panic("no count in {line}"),
    depth: if after is none { 0 } else { indent.char_count() / 3 + 1 },
    label,
    remarks: remarks else "",
  }
}

// Returns the names that a label spells out, and how many more it counts.
fn spelled(label: Str) -> (List<Text>, Int) {
  (prefix, some(rest)) = label.cut_text(" ×").0.cut('{') else return ([label], 0)
  (inside, suffix) = rest.cut('}')
  var found = List<Text>(), more = 0
  for part in inside.split(',').map(each => each.trim()) {
    if part.strip_suffix(" more")?.to_int() is some(count) {
      more += count
    } else if part.cut_text("..") is (first, some(last)) {
      for number in (first.to_int() else panic("{label}"))..=(last.to_int() else panic("{label}")) {
        found.push(number.zero_pad(first.size))
      }
    } else {
      found.push(part)
    }
  }

  (found.map(middle => "{prefix}{middle}{suffix else ""}"), more)
}

fn locked_folders_in(remarks: Str) -> Int {
  pieces = remarks.split_text("locked folder").list()
  pieces[..pieces.size - 1].sum(before => before.words().last()?.to_int() else 1)
}

// Checks the line at `at`, which names entries of the folder `parent`, and the lines below it.
fn check_line(model: Model, lines: [Printed], at: Int, parent: Str) {
  line = lines[at]
  if line.label.starts_with("…") { return }
  (spellings, more) = spelled(line.label)
  paths: List<Text> = if at == 0 { [""] } else { spellings.map(name => parent + name) }
  expect paths.all(path => model.paths.has(path))

  if line.label.contains("×") {
    keeps_numbers = not line.remarks.contains("but for numbers")
    expect line.label.ends_with("×{paths.size + more}")
    for path in paths {
      expect model.structure(path, keeps_numbers) == model.structure(paths[0], keeps_numbers)
      expect not model.locked.any(locked => locked.starts_with(path))
    }
  }

  var end = at + 1
  while end < lines.size and lines[end].depth > line.depth { end += 1 }
  passed_folders = if at == 0 { 0 } else { max(line.label.count("/") - 1, 0) }
  expect lines[at..end].sum(each => each.count)
    == (paths.size + more) * model.size_of(paths[0]) + passed_folders

  (_, showing) = line.remarks.cut_text("showing ")
  example = if showing is some(rest) { parent + rest.cut(',').0 } else { paths[0] }
  for inner in at + 1..end {
    if lines[inner].depth == line.depth + 1 { check_line(model, lines, inner, example) }
  }
}

test "an outline only says what's true of the tree" (steps: List<Step>, extra_lines: u8) {
  var model = Model {}
  for step in steps { model.apply(step) }
  tree = tree_of(model.paths.keys() + model.locked.map(path => "{path}!"))
  budget = 1 + Int(extra_lines) % 40
  lines = draw.outline_text(Survey(tree), budget, none).lines().map(line => read_line(line))

  expect lines.size <= budget
  expect lines.sum(line => line.count) == model.paths.size
  check_line(model, lines, 0, "")

  // The top line has every locked folder, and so do the other lines between them.
  expect locked_folders_in(lines[0].remarks) == model.locked.size
  if lines.size > 1 {
    expect lines[1..].sum(line => locked_folders_in(line.remarks)) == model.locked.size
  }

  // Nothing is lumped together while there are lines to spare.
  expect lines.size == budget or not lines.any(line => line.label.starts_with("…"))
}
