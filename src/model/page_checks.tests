// Draws a model tree, reads the text back, and checks all that it says against the model. The
// checks go from the whole page down to the parts of one line.
import printf
import ../draw
import ../survey { Survey }
import ./nodes { Node, in_order, place_of, without_numbers }
import ./oddities { judged }
import ./reader { Printed, Spelled }
import ./rows { number_in, series_among }

// Checks a tree's outline with series and without, and returns both.
pub fn check_outlines(top: Node, budgets: [Int]) -> Text {
  var pages = ""
  for finds_series in [false, true] {
    (model, survey) = (judged(top, finds_series), Survey(top.to_tree(), finds_series))
    for budget in budgets { pages.add(check_outline(model, survey, budget)) }
  }

  pages
}

// Returns the outline. `top` has to be judged already.
pub fn check_outline(top: Node, survey: Survey, budget: Int) -> Text {
  text = draw.outline_text(survey, budget, none)
  expect text.char_list().all(char => char == '\n' or not char.is_unsafe_to_print())
  lines = reader.read_page(text)

  expect lines.size <= budget
  expect lines.sum(line => line.count) == top.total(_ => 1)
  check_folder(Node { name: "home", kind: :folder, children: [top] }, lines)
  check_top_warning(top, lines)

  // Only the top line counts the skipped folders.
  skipped = top.total(node => if node.kind is :skipped { 1 } else { 0 })
  expect text.count(" skipped") == min(skipped, 1)
  expect skipped == 0 or lines[0].note.ends_with(", {skipped.with_noun("folder")} skipped)")

  // Nothing is lumped together while there are lines to spare.
  expect lines.size == budget or not lines.any(line => line.label.starts_with("…"))
  text
}

// The top line has every oddity, and so do the other lines between them.
fn check_top_warning(top: Node, lines: [Printed]) {
  told = lines[0].told(1)
  for (oddity, _) in reader.oddities {
    if oddity == "gap" { continue }
    expect ((if lines.size == 1 { told.own } else { told.in_all }).get(oddity) else 0)
      == top.total(node => if node.has(oddity) { 1 } else { 0 })
  }

  // The model has no count of gaps, so the page has to agree with itself.
  gaps = lines.sum(line => line.told(1).own.get("gap") else 0)
  expect lines.size == 1 or gaps == (told.in_all.get("gap") else 0)
}

// Checks that the lines below a folder's have each of its entries once, and are in order of name.
fn check_folder(folder: Node, lines: [Printed]) {
  var left = copy folder.children, at = 0, places = List<List<(Int, Int)>>()
  while at < lines.size {
    line = lines[at]
    end = at
      + 1
      + (lines[at + 1..].find_where(next => next.depth <= line.depth) else lines.size - at - 1)
    expect line.depth == lines[0].depth
    if line.label.starts_with("…") {
      expect at == lines.size - 1
      check_lumped(line, folder, left)
      check_counts(line, left, [])
      check_path(line, folder, left)
      return
    }

    members = check_row(folder, line, lines[at + 1..end])
    expect members.all(member => left.has(member))
    left.retain(child => not members.has(child))

    places.push(place_of_row(line, members))
    expect places.is_sorted()
    at = end
  }

  expect left.is_empty()
}

// Alike folders and series go by the least of their names, and a range of files by the first that
// it spells.
fn place_of_row(line: Printed, members: [Node]) -> List<(Int, Int)> {
  if members[0].kind.is_folder or members[0].series is not none {
    members.map(member => place_of(member.name)).sorted()[0]
  } else {
    place_of(reader.spelled(line.label).names[0])
  }
}

// Checks that a line such as "… a, b{#}-{#} and 5 more" stands for all that's `left` of a folder.
fn check_lumped(line: Printed, folder: Node, left: [Node]) {
  (labels, more) = reader.lumped(line.label)
  var totals: List<Int> = [more]
  for label in labels.map(text => reader.spelled(text)) {
    // Two series can have one label, as those of files and of links can.
    candidates: List<List<Node>> = if label.stencil is none {
      [members_of(folder, label)]
    } else {
      fitting_series(left, label)
    }

    expect candidates.all(row => row.all(each => left.has(each)))
    totals = totals.flat_map(total => candidates.map(row => total + row.size))
  }

  expect totals.has(left.size)
}

// Checks a line that names entries of `parent`, and the lines below it. Returns those entries.
fn check_row(parent: Node, line: Printed, below: [Printed]) -> List<Node> {
  way = if line.label.contains("/ ") { [line.label[..]] } else { line.label.split('/').list() }
  label = reader.spelled(way[0])
  members = members_on(line, label, parent)
  shown = end_of_passage(rows.outsized(members) else in_order(members)[0], way[1..])
  is_open = not below.is_empty()

  check_note(line, label, members, shown, is_open)
  check_warning(line, parent, members, shown, is_open)
  check_counts(line, members, if is_open { shown.children } else { [] })
  if is_open { check_folder(shown, below) }
  members
}

// Returns the entries of `parent` that a line stands for.
fn members_on(line: Printed, label: Spelled, parent: Node) -> List<Node> {
  members = if label.stencil is none {
    members_of(parent, label)
  } else {
    series_of(parent, line, label)
  }

  expect (line.ends() is none) == (label.stencil is none)
  expect line.label.has('/') == members[0].kind.is_folder
  members
}

// Returns the entries of `parent` that a label stands for, including those that it only counts.
fn members_of(parent: Node, label: Spelled) -> List<Node> {
  // Every name that's spelled out is there.
  named = label.names.map(name => parent.child(name) else panic("there's no {name}"))
  (prefix, suffix) = label.around else {
    expect named[0].series is none
    return [named[0]]
  }

  members = if named[0].series is not none {
    series_among(parent.children).first_where(each => each.has(named[0])) else []
  } else if label.times is some(times) {
    group = rows.folder_rows(parent).first_where(each => each.has(named[0])) else []
    expect group.size == times

    // A bare count is for exact copies, and only for them.
    expect label.is_marked == group.any(each => each.structure(true) != named[0].structure(true))
    group
  } else {
    parent.children.filter(
      child => child.kind == named[0].kind and number_in(child.name, prefix, suffix) is not none
    )
  }

  expect named.all(each => members.has(each)) and Set.of(label.names).size == named.size
  expect members.size == named.size + label.more and is_counted_right(label, members)
  members
}

// A series has no ×, and only a series of folders is called similar.
fn is_counted_right(label: Spelled, members: [Node]) -> Bool {
  if members[0].series is none { return label.similar is none }
  label.times is none
    and label.similar == if members[0].kind.is_folder { some(members.size) } else { none }
}

// Returns each series among `entries` that a label with {#} could stand for.
fn fitting_series(entries: [Node], label: Spelled) -> List<List<Node>> {
  series_among(entries).filter(
    members => rows.range_of(members) is none
      and rows.stencil_of(members) == label.stencil
      and is_counted_right(label, members)
  )
}

// Returns the series of a line whose label has {#}.
fn series_of(parent: Node, line: Printed, label: Spelled) -> List<Node> {
  (first, last) = line.ends() else panic("the note gives the first and last")
  members = fitting_series(parent.children, label).first_where(each => each[0].name == first)
    else panic("no such series starts with {first}")
  expect members[members.size - 1].name == last
  members
}

// A label such as a/b/c/ goes on through folders that hold nothing else. Returns the last.
fn end_of_passage(start: Node, names: [Str]) -> Node {
  var node = copy start
  for name in names.filter(each => not each.is_empty()) {
    expect node.children.map(child => child.name) == [reader.unescaped(name)]
    node = node.children[0]
    expect node.kind is :folder
  }

  node
}

// `shown` is the entry whose contents go on the lines below, if the line is open.
fn check_note(line: Printed, label: Spelled, members: [Node], shown: Node, is_open: Bool) {
  check_outsized(line, members)
  check_skipped(line, members, shown)
  if label.times is not none { check_alike(line, members, shown, is_open) }
  if label.similar is not none { check_similar(line, members, shown, is_open) }

  if members.size > 1 and not shown.kind.is_folder {
    expect line.note.starts_with("({members.size} ") and not is_open
  } else if not shown.target.is_empty() {
    expect reader.unescaped(line.note) == "(link to {shown.target})"
  }
}

// Checks that a note names the row's outsized entry with its real bytes, and names none otherwise.
fn check_outsized(line: Printed, members: [Node]) {
  member = rows.outsized(members) else {
    expect line.outsized() is none
    return
  }

  name = member.name + if member.kind.is_folder { "/" } else { "" }
  expect line.outsized() == (printf.format_size(member.all_bytes(), :decimal), name)
}

// A skipped folder says so, on a line of its own that has no warning.
fn check_skipped(line: Printed, members: [Node], shown: Node) {
  expect (line.note == "(skipped)") == (shown.kind is :skipped)
  if shown.kind is :skipped { expect members.size == 1 and line.warning.is_empty() }
}

// Only exact copies are called just "alike".
fn check_alike(line: Printed, members: [Node], shown: Node, is_open: Bool) {
  are_copies = members.all(each => each.structure(true) == shown.structure(true))
  expect line.note.starts_with(if are_copies { "(alike," } else { "(alike but for numbers," })
  expect not is_open or reader.unescaped(line.note).contains("showing {shown.name}/")
}

// Checks the note of a series of folders, from after its first and last to before the usual type.
fn check_similar(line: Printed, members: [Node], shown: Node, is_open: Bool) {
  var figures = List<Text>()
  for (noun, is_folder) in [("folder", true), ("file", false)] {
    counts = members
      .map(member => own_total(member.children, [], node => if node.kind.is_folder == is_folder {
        1
      } else {
        0
      }))
      .sorted()
    (least, most) = (counts[0], counts[counts.size - 1])
    start = if least < most { "{least.with_commas()} to " } else { "" }
    if most > 0 { figures.push(start + most.with_noun(noun)) }
  }

  showing = if is_open { "showing {shown.name}/, " } else { "" }
  start = if line.ends() is none { "(" } else { "/, " }
  said = "{start}{showing}each holds {figures.join(" and ")}"
  note = reader.unescaped(line.note)
  ending = if line.outsized() is some((size, name)) { ", {size} in {name})" } else { ")" }
  expect note.ends_with(said + ending) or (not is_open and note.contains("{said}, "))
  expect not note.contains("alike")
}

// Checks a warning's words. `check_counts` checks how many oddities it tells of.
fn check_warning(line: Printed, parent: Node, members: [Node], shown: Node, is_open: Bool) {
  check_gap(line, parent, members)
  check_crowd(line, parent, members[0])
  if members[0].odd is some(odd) {
    expect reader.unescaped(line.warning).contains(" out {odd.words}")
  }

  if members.size == 1 {
    check_path(line, shown, shown.children)
  } else {
    check_path(line, parent, members.filter(each => not is_open or each != shown))
  }
}

// A range is flagged if it's nearly whole and a number is missing, in any padding, unless it's
// an odd one out even without series.
fn check_gap(line: Printed, parent: Node, members: [Node]) {
  told = line.warning.cut_text("gap: skips ").1?.trim_suffix("]").cut(';').0
  if members[0].odd is some(odd) and not odd.rule.needs_series {
    expect told is none
  } else {
    expect told == rows.gap_words(members, parent)
  }
}

// Whatever rule found an odd folder, the crowd that its warning names has to be what's usual among
// folders of that sort: at least three quarters of those in its family, or among all the siblings.
// And unless it's odd for how much it holds, more are known to be like that than weren't read.
fn check_crowd(line: Printed, parent: Node, odd: Node) {
  (count, some(rest)) =
    (line.warning.cut_text(" out beside ").1 else "").cut_text(" like ") else return
  usual = parent.child(reader.unescaped(rest.cut('/').0)) else panic("it's a sibling")
  similar = parent.children.filter(child => child.is_similar(usual))
  family = similar.filter(child => without_numbers(child.name) == without_numbers(odd.name))
  crowd = reader.number(count)
  peers = if family.has(usual) and crowd <= family.size { family.size } else { similar.size }
  expect crowd <= peers and 4 * crowd >= 3 * peers

  unread = parent.unread_folders()
  unread_kin = unread.count(child => without_numbers(child.name) == without_numbers(odd.name))
  expect crowd > unread.size
    or (family.has(usual) and crowd > unread_kin)
    or rest.contains(", usually ")
}

// Checks that the path in a warning leads through one of `starts`, in `parent`, to such an oddity.
fn check_path(line: Printed, parent: Node, starts: [Node]) {
  (oddity, path) = line.told(1).path else return
  var node = Node { ..parent, children: starts }
  (way, times) = path.cut_text("/ ")
  labels = way.trim_suffix("/").split('/').list()
  for at, label in labels {
    if at == labels.size - 1 and times is some(count) {
      _ = members_of(if at == 0 { parent } else { node }, reader.spelled("{label}/ {count}"))
    }

    names = reader.spelled(label).names
    expect names.all(name => node.child(name) is not none)
    node = node.child(names[0]) else return
  }

  expect if oddity == "gap" { path.has('\{') } else { node.has(oddity) }
}

// Checks what a line counts, which is its members less the entries that have lines `below`.
fn check_counts(line: Printed, members: [Node], below: [Node]) {
  expect line.count == own_total(members, below, _ => 1)
  bytes = own_total(members, below, node => node.bytes)
  expect line.size == if bytes == 0 { "" } else { printf.format_size(bytes, :decimal) }

  told = line.told(members.size).own
  for (oddity, _) in reader.oddities {
    if oddity == "gap" { continue }
    expect (told.get(oddity) else 0)
      == own_total(members, below, node => if node.has(oddity) { 1 } else { 0 })
  }
}

fn own_total(members: [Node], below: [Node], measure: fn(Node) -> Int) -> Int {
  members.sum(node => node.total(measure)) - below.sum(node => node.total(measure))
}
