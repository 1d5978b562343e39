// Works out a model folder's rows, their gaps and its series, slowly, by the rules in NOTES.md.
import ./nodes { Node, in_order, without_numbers }

// Cuts a name into its numbers and what's between them.
fn parts_of(name: Str) -> List<Text> {
  name.bytes.chunks_by(byte => byte.is_digit()).map(part => part.utf8_lossy())
}

pub fn number_in(name: Str, prefix: Str, suffix: Str) -> Int? {
  name.strip_prefix(prefix)?.strip_suffix(suffix)?.parse_digits(10)
}

// Returns the rows of all that's in a folder but its subfolders.
pub fn file_rows(folder: Node) -> List<List<Node>> {
  var rows = List<List<Node>>()
  files = folder.children.filter(child => not child.kind.is_folder)
  for _, family in files.group_by(file => (file.kind, without_numbers(file.name))) {
    var best = family.map(file => List.filled(1, file))
    for at, part in reverse parts_of(family[0].name) {
      if not part[0].is_digit() { continue }
      groups = family.group_by(file => parts_of(file.name)[..at] + parts_of(file.name)[at + 1..])
      var folded = List<List<Node>>()
      for _, group in groups {
        folded.append(
          group.chunks(if group.size < 3 { 1 } else { group.size }).map(row => copy row)
        )
      }

      if folded.size < best.size { best = folded }
    }

    rows.append(best)
  }

  rows
}

// Leaves out the folders that couldn't be read in full.
pub fn folder_rows(folder: Node) -> List<List<Node>> {
  folder.alike_groups()
    .flat_map(group => group.group_by(each => each.odd?.apart_as).values())
    .flat_map(shared => parts_by_name(shared))
}

// Three or more that are named the same but for numbers leave a row if they're a quarter of it.
fn parts_by_name(shared: [Node]) -> List<List<Node>> {
  var rows = List<List<Node>>(), rest = List<Node>()
  for _, family in shared.group_by(each => without_numbers(each.name)) {
    if family.size >= 3 and F64(family.size) >= 0.25 * F64(shared.size) {
      rows.push(family)
    } else {
      rest.extend(family)
    }
  }

  if rest.is_empty() { rows } else { rows + [rest] }
}

// Writes the names as one, with {#} for each number that isn't the same in them all.
pub fn stencil_of(members: [Node]) -> Text {
  var label = ""
  for at, part in parts_of(members[0].name) {
    label.add(if members.all(each => parts_of(each.name)[at] == part) { part } else { `{#}` })
  }

  label
}

// Returns what's before and after the number, if the names make one range.
pub fn range_of(members: [Node]) -> (Text, Text)? {
  pattern = without_numbers(members[0].name)
  if members.size < 3 or members.any(each => without_numbers(each.name) != pattern) { return none }
  label = stencil_of(members)
  [prefix, suffix] = label.split_text(`{#}`).list()[..] else return none
  (prefix, suffix)
}

// Returns what follows "gap: skips ", if the members make a range that has most of its numbers,
// and just a few of them are on no name in `parent`, in any padding.
pub fn gap_words(members: [Node], parent: Node) -> Text? {
  (prefix, suffix) = try range_of(members)
  digits = members.map(member => member.name[prefix.size..member.name.size - suffix.size])
  present = parent.children.filter_map(child => number_in(child.name, prefix, suffix))
  numbers = Set.of(digits.map(each => value_of(each))).keys().sorted()
  size = numbers[numbers.size - 1] - numbers[0] + 1
  if 2 * numbers.size <= size { return none }
  missing = List.filled_by(size, at => numbers[0] + at).filter(number => not present.has(number))
  if members.size < 5 * missing.size * missing.size { return none }
  first = try missing.first()

  // It's padded like the widest name of the number before it.
  before = digits.filter(each => value_of(each) < first).max_by(each => (value_of(each), each.size))
    else panic("a gap follows a number")
  first.zero_pad(before.size) + if missing.size == 1 { "" } else { " and {missing.size - 1} more" }
}

fn value_of(digits: Str) -> Int { digits.parse_digits(10) else panic("no number: {digits}") }

// Returns the member that holds over half of a row's bytes, and over four times their median.
pub fn outsized(members: [Node]) -> read Node? {
  sizes = members.map(member => member.all_bytes())
  median = try sizes.filter(size => 2 * sizes.count(other => other <= size) >= sizes.size).min()
  members[try sizes.find_where(size => size > sizes.sum() - size and size > 4 * median)]
}

fn belong_together(a: Node, b: Node) -> Bool {
  Node { ..a, target: "" }.is_counterpart(Node { ..b, target: "" })
}

// Gives each entry that's in a series the first name of that series.
pub fn mark_series(edit folder: Node) {
  for edit child in folder.children { mark_series(edit child) }

  var gathered = List<List<List<Node>>>()
  for row in file_rows(folder) + folder_rows(folder) {
    has_warning = not row[0].kind.oddity.is_empty()
      or row.any(each => each.odd is not none)
      or gap_words(row, folder) is not none
    if has_warning or not row.all(each => belong_together(each, row[0])) { continue }
    if edit gathered.first_where(each => belong_together(each[0][0], row[0])) is some(rows) {
      rows.push(row)
    } else {
      gathered.push([row])
    }
  }

  for rows in gathered {
    left = rows.filter(row => row.size <= rows.sum(each => each.size) / 2)
    if left.size < 4 { continue }
    names = in_order(left.flat_map(row => row)).map(member => member.name)
    for edit child in folder.children {
      if names.has(child.name) { child.series = names[0] }
    }
  }
}

// Returns the series among these entries, each in order of name.
pub fn series_among(entries: [Node]) -> List<List<Node>> {
  in_order(entries.filter(entry => entry.series is not none))
    .group_by(entry => entry.series)
    .values()
}
