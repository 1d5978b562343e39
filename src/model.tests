// Draws generated trees, reads the text back, and checks all that it says against a plain model.
import printf
import random
import unicode
import ./draw
import ./model/generators { crowded_tree, random_tree, varied_tree }
import ./model/nodes { Kind, Node, in_order, place_of, without_numbers }
import ./model/oddities { judged }
import ./model/rows as model_rows { number_in, series_among }
import ./model/wordings as model_alerts
import ./model/reader { Printed, Spelled }
import ./rows { Survey }

// Returns the entries of `parent` that a label stands for, including those that it only counts.
fn members_of(parent: Node, label: Spelled) -> List<Node> {
  // Every name that's spelled out is there.
  named = label.names.map(name => parent.child(name) else panic("there's no {name}"))
  (prefix, suffix) = label.around else {
    expect named[0].series is none
    return [named[0]]
  }

  members = if named[0].series is not none {
    series_among(parent.children).first_where(each => each.has(named[0])) else []
  } else if label.times is some(times) {
    group = model_rows.folder_rows(parent).first_where(each => each.has(named[0])) else []
    expect group.size == times

    // A bare count is for exact copies, and only for them.
    expect label.is_marked == group.any(each => each.structure(true) != named[0].structure(true))
    group
  } else {
    parent.children.filter(
      child => child.kind == named[0].kind and number_in(child.name, prefix, suffix) is not none
    )
  }

  expect named.all(each => members.has(each)) and Set.of(label.names).size == named.size
  expect members.size == named.size + label.more and is_counted_right(label, members)
  members
}

// A series has no ×, and only a series of folders is called similar.
fn is_counted_right(label: Spelled, members: [Node]) -> Bool {
  if members[0].series is none { return label.similar is none }
  label.times is none
    and label.similar == if members[0].kind.is_folder { some(members.size) } else { none }
}

// Returns each series among `entries` that a label with {#} could stand for.
fn fitting_series(entries: [Node], label: Spelled) -> List<List<Node>> {
  series_among(entries).filter(
    members => model_rows.range_of(members) is none
      and model_rows.stencil_of(members) == label.stencil
      and is_counted_right(label, members)
  )
}

// Returns the series of a line whose label has {#}.
fn series_of(parent: Node, line: Printed, label: Spelled) -> List<Node> {
  (first, last) = line.ends() else panic("the note gives the first and last")
  members = fitting_series(parent.children, label).first_where(each => each[0].name == first)
    else panic("no such series starts with {first}")
  expect members[members.size - 1].name == last
  members
}

// Checks what a line counts, which is its members less the `shown` entries that have lines below.
fn check_counts(line: Printed, members: [Node], shown: [Node]) {
  expect line.count == own_total(members, shown, _ => 1)
  bytes = own_total(members, shown, node => node.bytes)
  expect line.size == if bytes == 0 { "" } else { printf.format_size(bytes, :decimal) }

  told = line.warnings(members.size).own
  for (oddity, _) in reader.oddities {
    if oddity == "gap" { continue }
    expect (told.get(oddity) else 0)
      == own_total(members, shown, node => if node.has(oddity) { 1 } else { 0 })
  }
}

// Checks that the path in a warning leads through one of `starts`, in `parent`, to such an oddity.
fn check_example(line: Printed, parent: Node, starts: [Node]) {
  (oddity, path) = line.warnings(1).example else return
  var node = Node { ..parent, children: starts }
  (way, times) = path.cut_text("/ ")
  labels = way.trim_suffix("/").split('/').list()
  for at, label in labels {
    if at == labels.size - 1 and times is some(count) {
      _ = members_of(if at == 0 { parent } else { node }, reader.spelled("{label}/ {count}"))
    }

    names = reader.spelled(label).names
    expect names.all(name => node.child(name) is not none)
    node = node.child(names[0]) else return
  }

  expect if oddity == "gap" { path.has('\{') } else { node.has(oddity) }
}

// A range is flagged if it's nearly whole and a number is missing, in any padding, unless it's
// an odd one out even without series.
fn check_gap(line: Printed, parent: Node, members: [Node]) {
  told = line.alert.cut_text("gap: skips ").1?.trim_suffix("]").cut(';').0
  if members[0].is_odd_one_out and members[0].news is none {
    expect told is none
  } else {
    expect told == model_rows.skips(members, parent)
  }
}

// Whatever rule found an odd folder, the crowd that its warning names has to be what's usual among
// folders of that sort: at least three quarters of those in its family, or among all the siblings.
// And unless it's odd for how much it holds, more are known to be like that than weren't read.
fn check_crowd(line: Printed, parent: Node, odd: Node) {
  (count, some(rest)) =
    (line.alert.cut_text(" out beside ").1 else "").cut_text(" like ") else return
  example = parent.child(reader.unescaped(rest.cut('/').0)) else panic("it's a sibling")
  similar = parent.children.filter(child => child.is_similar(example))
  family = similar.filter(child => without_numbers(child.name) == without_numbers(odd.name))
  crowd = reader.number(count)
  peers = if family.has(example) and crowd <= family.size { family.size } else { similar.size }
  expect crowd <= peers and 4 * crowd >= 3 * peers

  unread = parent.unread_folders()
  unread_kin = unread.count(child => without_numbers(child.name) == without_numbers(odd.name))
  expect crowd > unread.size
    or (family.has(example) and crowd > unread_kin)
    or rest.contains(", usually ")
}

// Checks that a note names the row's outsized entry with its real bytes, and names none otherwise.
// Returns the member to show on the lines below.
fn check_outsized(line: Printed, members: [Node]) -> Node {
  member = model_rows.outsized(members) else {
    expect line.outsized() is none
    return in_order(members)[0]
  }

  name = member.name + if member.kind.is_folder { "/" } else { "" }
  expect line.outsized() == (printf.format_size(member.all_bytes(), :decimal), name)
  member
}

// Checks the note of a series of folders, from after its first and last to before the usual type.
fn check_similar(line: Printed, members: [Node], example: Node, is_open: Bool) {
  var figures = List<Text>()
  for (noun, is_folder) in [("folder", true), ("file", false)] {
    counts = members
      .map(member => own_total(member.children, [], node => if node.kind.is_folder == is_folder {
        1
      } else {
        0
      }))
      .sorted()
    (least, most) = (counts[0], counts[counts.size - 1])
    start = if least < most { "{least.with_commas()} to " } else { "" }
    if most > 0 { figures.push(start + most.with_noun(noun)) }
  }

  showing = if is_open { "showing {example.name}/, " } else { "" }
  start = if line.ends() is none { "(" } else { "/, " }
  said = "{start}{showing}each holds {figures.join(" and ")}"
  note = reader.unescaped(line.note)
  ending = if line.outsized() is some((size, name)) { ", {size} in {name})" } else { ")" }
  expect note.ends_with(said + ending) or (not is_open and note.contains("{said}, "))
  expect not note.contains("alike")
}

fn own_total(members: [Node], shown: [Node], measure: fn(Node) -> Int) -> Int {
  members.sum(node => node.total(measure)) - shown.sum(node => node.total(measure))
}

// Checks a line that names entries of `parent`, and the lines below it. Returns those entries.
fn check_row(parent: Node, line: Printed, below: [Printed]) -> List<Node> {
  // A label such as a/b/c/ goes on through folders that hold nothing else.
  way = if line.label.contains("/ ") { [line.label[..]] } else { line.label.split('/').list() }
  label = reader.spelled(way[0])
  members = if label.stencil is none {
    members_of(parent, label)
  } else {
    series_of(parent, line, label)
  }

  expect (line.ends() is none) == (label.stencil is none)
  expect line.label.has('/') == members[0].kind.is_folder

  var example = check_outsized(line, members)
  for name in way[1..].filter(each => not each.is_empty()) {
    expect example.children.map(child => child.name) == [reader.unescaped(name)]
    example = example.children[0]
    expect example.kind is :folder
  }

  expect (line.note == "(skipped)") == (example.kind is :skipped)
  if example.kind is :skipped { expect members.size == 1 and line.alert.is_empty() }

  if label.times is not none {
    are_copies = members.all(each => each.structure(true) == example.structure(true))
    expect line.note.starts_with(if are_copies { "(alike," } else { "(alike but for numbers," })
    expect below.is_empty() or reader.unescaped(line.note).contains("showing {example.name}/")
  }

  if label.similar is not none {
    check_similar(line, members, example, is_open: not below.is_empty())
  }

  check_gap(line, parent, members)
  check_crowd(line, parent, members[0])
  if members.size > 1 and not example.kind.is_folder {
    expect line.note.starts_with("({members.size} ") and below.is_empty()
  } else if not example.target.is_empty() {
    expect reader.unescaped(line.note) == "(link to {example.target})"
  }

  if (members[0].crowd else members[0].news) is some(words) {
    expect reader.unescaped(line.alert).contains(" out {words}")
  }

  if members.size == 1 {
    check_example(line, example, example.children)
  } else {
    check_example(line, parent, members.filter(each => below.is_empty() or each != example))
  }

  check_counts(line, members, if below.is_empty() { [] } else { example.children })
  if not below.is_empty() { check_folder(example, below) }
  members
}

// Checks that a line such as "… a, b{#}-{#} and 5 more" stands for all that's `left` of a folder.
fn check_lumped(line: Printed, folder: Node, left: [Node]) {
  (labels, more) = reader.lumped(line.label)
  var totals: List<Int> = [more]
  for label in labels.map(text => reader.spelled(text)) {
    // Two series can have one label, as those of files and of links can.
    rows: List<List<Node>> = if label.stencil is none {
      [members_of(folder, label)]
    } else {
      fitting_series(left, label)
    }

    expect rows.all(row => row.all(each => left.has(each)))
    totals = totals.flat_map(total => rows.map(row => total + row.size))
  }

  expect totals.has(left.size)
}

// Checks that the lines below a folder's have each of its entries once, and are in order of name.
fn check_folder(folder: Node, lines: [Printed]) {
  var left = copy folder.children, at = 0, places = List<List<(Int, Int)>>()
  while at < lines.size {
    line = lines[at]
    end = at
      + 1
      + (lines[at + 1..].find_where(next => next.depth <= line.depth) else lines.size - at - 1)
    expect line.depth == lines[0].depth
    if line.label.starts_with("…") {
      expect at == lines.size - 1
      check_lumped(line, folder, left)
      check_counts(line, left, [])
      check_example(line, folder, left)
      return
    }

    members = check_row(folder, line, lines[at + 1..end])
    expect members.all(member => left.has(member))
    left.retain(child => not members.has(child))

    // Alike folders and series go by the least of their names, and a range of files by the first
    // that it spells.
    first = if members[0].kind.is_folder or members[0].series is not none {
      members.map(member => place_of(member.name)).sorted()[0]
    } else {
      place_of(reader.spelled(line.label).names[0])
    }

    places.push(first)
    expect places.is_sorted()
    at = end
  }

  expect left.is_empty()
}

// Checks a tree's outline with series and without, and returns both.
fn check_outlines(top: Node, budgets: [Int]) -> Text {
  var pages = ""
  for finds_series in [false, true] {
    (model, survey) = (judged(top, finds_series), Survey(top.to_tree(), finds_series))
    for budget in budgets { pages.add(check_outline(model, survey, budget)) }
  }

  pages
}

// Returns the outline.
fn check_outline(top: Node, survey: Survey, budget: Int) -> Text {
  text = draw.outline_text(survey, budget, none)
  expect text.char_list().all(char => char == '\n' or not char.is_unsafe_to_print())
  lines = reader.read_page(text)

  expect lines.size <= budget
  expect lines.sum(line => line.count) == top.total(_ => 1)
  check_folder(Node { name: "home", kind: :folder, children: [top] }, lines)

  // The top line has every oddity, and so do the other lines between them.
  told = lines[0].warnings(1)
  for (oddity, _) in reader.oddities {
    if oddity == "gap" { continue }
    expect ((if lines.size == 1 { told.own } else { told.in_all }).get(oddity) else 0)
      == top.total(node => if node.has(oddity) { 1 } else { 0 })
  }

  // Only the top line counts the skipped folders.
  skipped = top.total(node => if node.kind is :skipped { 1 } else { 0 })
  expect text.count(" skipped") == min(skipped, 1)
  expect skipped == 0 or lines[0].note.ends_with(", {skipped.with_noun("folder")} skipped)")

  // The model has no count of gaps, so the page has to agree with itself.
  gaps = lines.sum(line => line.warnings(1).own.get("gap") else 0)
  expect lines.size == 1 or gaps == (told.in_all.get("gap") else 0)

  // Nothing is lumped together while there are lines to spare.
  expect lines.size == budget or not lines.any(line => line.label.starts_with("…"))
  text
}

test "an outline only says what's true of the tree" (seed: u64, extra_lines: u8) {
  _ = check_outlines(random_tree(seed), [1, 2 + Int(extra_lines) % 20, 1000])
}

test "so does that of a tree whose folders differ in quantity" (seed: u64, extra_lines: u8) {
  _ = check_outlines(varied_tree(seed), [1, 2 + Int(extra_lines) % 20, 1000])
}

test "so does that of a folder with rival crowds" (seed: u64, extra_lines: u8) {
  _ = check_outlines(crowded_tree(seed), [1, 2 + Int(extra_lines) % 20, 1000])
}

// Up to 15 more folders are named like the rest, or aren't, and each hides something in some way.
test "so does that of one whose crowds have unread folders beside them" (seed: u64, count: u8) {
  var top = crowded_tree(seed), rng = random.new(seed)
  kin_share = F64(rng.below(3)) / 2.0
  for at in 0..Int(count) % 16 {
    name = "{if rng.chance(kin_share) { "n" } else { "p" }}{200 + at}"
    kind = [Kind.skipped, :locked, :failed, :mounted, :unknown][rng.below(5)]
    way: List<Text> = if kind is :unknown or rng.chance(0.5) { [name] } else { [] }
    merge(edit top, way, Node { name, kind })
  }

  _ = check_outlines(top, [1000])
}

test "a fixed sample of those trees reaches every kind of line" {
  set_time_limit(120s)
  var pages = List<Text>()
  for seed in 0..1000 {
    pages.push(check_outlines(random_tree(u64(seed)), [1 + seed % 12, 1000]))
  }

  for sign in [
    "(alike,",
    "but for numbers",
    "~, ",
    " more,",
    " more}",
    "… ",
    " kB ",
    "}.jpg",
    `}\x0a`,
    `\xff`,
    "[! locked folder",
    "[! unreadable entry",
    "mounted inside",
    "(skipped)",
    "folders skipped)",
    "B in ",
    "special files]",
    "among",
    "beside",
    "gap: skips",
    ", as at",
    "[! loop]",
    "[! broken link]",
    "looping links)",
    `(link to \x1b`,
  ] {
    expect pages.count(page => page.contains(sign)) >= 5
  }
}

test "a fixed sample of varied trees reaches every kind of series, and of new warning" {
  set_time_limit(120s)
  pages =
    List.filled_by(300, seed => check_outlines(varied_tree(u64(seed)), [1, 2 + seed % 12, 1000]))
  for sign in [
    " files, first ",
    " links, first ",
    "similar  (first ",
    "similar  (showing ",
    "similar  (each holds ",
    "similar  [! gap: skips",
    "similar  [! 1 ",
    "similar]",
    "similar, ",
    "each holds 1 to ",
    ", usually ",
    "B in ",
    `\x20more, last `,
  ] {
    expect pages.count(page => page.contains(sign)) >= 3
  }
}

test "a fixed sample of rival crowds reaches every kind of odd folder" {
  set_time_limit(120s)
  pages = List.filled_by(600, seed => check_outlines(crowded_tree(u64(seed)), [1000]))
  for sign in [
    ": adds ",
    " and not ",
    "numbered differently",
    ", usually ",
    "odd ones out beside",
    "(skipped)",
  ] {
    expect pages.count(page => page.contains(sign)) >= 3
  }
}

fn numbers_in(line: Str) -> List<Text> {
  line.bytes
    .split_where(byte => not byte.is_digit() and byte != ',' and byte != '.')
    .map(part => part.trim_chars(ascii_set(",.")).utf8_lossy())
    .filter(part => not part.is_empty())
}

// Returns each count that follows a ×, with its mark.
fn alike_counts(line: Str) -> List<Text> {
  line.split_text("/ ×")
    .list()[1..]
    .map(rest => copy rest[..rest.bytes.skip(0, ascii_set("0123456789,~"))].trim_suffix(","))
    .filter(count => not count.is_empty())
}

// Returns each count that follows a folder's label, with as many bytes after it as " similar" has.
fn similar_counts(line: Str) -> List<Text> {
  line.split_text("/ ")
    .filter(rest => rest.get(0)?.is_digit() == true)
    .map(
      rest => copy rest.first_bytes(rest.bytes.skip(0, ascii_set("0123456789,")) + " similar".size)
    )
}

fn check_cut(top: Node, budget: Int, width: Int) {
  for finds_series in [false, true] {
    check_cut_of(Survey(top.to_tree(), finds_series), budget, width)
  }
}

fn check_cut_of(survey: Survey, budget: Int, width: Int) {
  text = draw.outline_text(survey, budget, none)
  (whole, printed) = (text.lines(), reader.read_page(text))
  cut = draw.outline_text(survey, budget, width).lines()
  count_columns = printed.map(line => line.count.with_commas().size).max() else 0
  top_starts = text.find_bytes("top/") else panic("the first line is the top's")
  expect cut.size == whole.size
  for at, line in cut {
    expect line[..count_columns] == whole[at][..count_columns]
    expect unicode.display_width(line) <= max(width, count_columns)
    expect line == whole[at] or unicode.display_width(whole[at]) > width

    // No number is cut in two, and no range is cut short. The only new one is the sum of "other".
    wordings = model_alerts.wordings(printed[at].alert)
    known = numbers_in("{whole[at]} {wordings.join(" ")}")
    expect numbers_in(line).all(number => known.has(number))

    // Nor does a count of alike folders lose its mark.
    counts = alike_counts(line)
    expect counts == alike_counts(whole[at]).first_items(counts.size)
      or counts == alike_counts(printed[at].alert)

    // Nor is the count of a series parted from "similar". A note has none, but may quote a link's
    // target.
    expect similar_counts(line[count_columns..].cut_text("  (").0)
      .all(count => count.ends_with(" similar"))

    room = width - top_starts - 3 * printed[at].depth
    if not wordings.is_empty() { check_alert(line, printed[at], wordings, room) }
  }
}

// Checks how a line with a warning shares out the `room` after its branches.
fn check_alert(line: Str, whole: Printed, wordings: [Text], room: Int) {
  needs = wordings.map(wording => 2 + unicode.display_width(wording))
  label_needs = unicode.display_width(whole.label)
  shown = wordings.find_where(wording => line.contains("  {wording}"))

  // A wording only gives way if it needs the name's third of the room.
  expect needs[..shown else needs.size].all(need => need + min(label_needs, room / 3) > room)
  at = shown else {
    // It's the last wording that's cut, and on the top line, only once the name has gone.
    expect whole.depth > 0 or needs[needs.size - 1] + 1 > room
    (start, some(rest)) = line.cut_text("  [!") else return
    expect wordings[wordings.size - 1].starts_with("[!{rest.trim_suffix("…")}")
    expect rest.ends_with("…") and (whole.depth > 0 or start.ends_with("  …"))
    return
  }

  // The note goes first, and the name gets what's left.
  expect at == 0 or line.ends_with(wordings[at])
  expect line.contains("{whole.label}  [!") == (label_needs + needs[at] <= room)
}

test "cutting to a width loses no count, and makes up no number" (seed: u64, extra_columns: u8) {
  check_cut(random_tree(seed), 1 + Int(seed % 30), 1 + Int(extra_columns) % 120)
}

test "nor does cutting a series" (seed: u64, extra_columns: u8) {
  check_cut(varied_tree(seed), 1 + Int(seed % 30), 1 + Int(extra_columns) % 120)
}

test "nor at any width, on a fixed sample" {
  set_time_limit(120s)
  for seed in 0..1200 {
    check_cut(random_tree(u64(seed)), 1 + seed % 29, 1 + seed % 120)
  }
}

// There are few names, so that folders often match by chance and numbers often touch.
type Name = x | y | n1 | n2 | n3 | n03 | n9 | n10
type Where = top | under(Name) | deep(Name, Name)
type Step = file(Where, Name) | folder(Where, Name) | lock(Where, Name) | copy_folder(Name, Name)

// Folders' names begin with d, so that no file has the same name.
fn Where.folders(self) -> List<Text> {
  match self {
    :top => []
    :under(a) => ["d{a.name}"]
    :deep(a, b) => ["d{a.name}", "d{b.name}"]
  }
}

// Adds an entry at the end of a way of folders. If the name is taken, it merges the two.
fn merge(edit folder: Node, way: [Text], entry: Node) {
  if way.size > 0 {
    var inner = Node { name: way[0], kind: :folder }
    merge(edit inner, way[1..], entry)
    merge(edit folder, [], inner)
  } else if edit folder.children.first_where(child => child.name == entry.name) is some(known) {
    if entry.kind is :locked { known.kind = :locked }
    for child in entry.children { merge(edit known, [], child) }
  } else {
    folder.children.push(entry)
  }
}

test "it's true of small trees that are built a step at a time" (
  steps: List<Step>,
  extra_lines: u8,
) {
  var top = Node { name: "top", kind: :folder }
  for step in steps {
    match step {
      :file(at, name) => merge(edit top, at.folders(), Node { name: name.name, kind: :file })
      :folder(at, name) =>
        merge(edit top, at.folders(), Node { name: "d{name.name}", kind: :folder })
      :lock(at, name) => merge(edit top, at.folders(), Node { name: "d{name.name}", kind: :locked })
      :copy_folder(from, to) => if top.child("d{from.name}") is some(original) {
        merge(edit top, [], Node { ..original, name: "d{to.name}", kind: :folder })
      }
    }
  }

  _ = check_outlines(top, [1 + Int(extra_lines) % 40])
}

// The two folders only differ in the digits that go in place of each #.
test "a digit only parts two folders if it's in a file's type" {
  template = each(
    "s#.mp#",
    "s#.#z",
    "s#.M#A",
    "s#.tar.bz#",
    "s#.r0#",
    "s#.#",
    "s#.~#~",
    "s.#g#",
    "s#.h#.gz",
    "s#mp#",
    ".mp#",
    "s#.h#.",
  )
  kind = each(Kind.file, Kind.folder, Kind.link, Kind.pipe)
  (first, second) = each(("1", "4"), ("2", "3"), ("1", "33"))
  (start, end) = template.cut_last('#')
  var top = Node { name: "top", kind: :folder }
  for (folder, one, other) in [("a", "1", "3"), ("b", first, second)] {
    name = "{start.replace("#", one)}{other}{end else ""}"
    merge(edit top, [folder], Node {
      name,
      kind,
      target: if kind is :link { "/{one}.h{one}" } else { "" },
    })
  }

  expect check_outlines(top, [10]).contains("×2") == (top.alike_groups().size == 1)
}

// Starts from f1 to f24, less `lost`. Each stray has a number up to 26 and a padding, and if it's a
// folder, it may be unlike the rest.
test "gaps are found among names of any padding" (
  lost: [u8; 2],
  strays: List<(u8, u8, Bool)>,
  are_folders: Bool,
) {
  kind: Kind = if are_folders { :folder } else { :file }
  var top = Node { name: "top", kind: :folder }
  for number in 1..=24 {
    if lost.all(each => each % 27 != number) {
      merge(edit top, [], Node { name: "f{number}", kind })
    }
  }

  for (number, width, is_unlike) in strays {
    name = "f{Int(number % 27).zero_pad(width % 5)}"
    merge(edit top, [], Node { name, kind })
    if are_folders and is_unlike { merge(edit top, [name], Node { name: "x", kind: :file }) }
  }

  _ = check_outlines(top, [1000])
}

// Starts from f1 to f24, less `lost`. Up to nine of them are then replaced by something that's left
// out of the range, in any padding. This doesn't use the model's rule for gaps.
test "the number that's lost is the only gap, whatever takes the place of others" (
  lost: u8,
  changes: List<(u8, u8, Kind)>,
  are_folders: Bool,
) {
  kind: Kind = if are_folders { :folder } else { :file }
  var nodes = List.filled_by(24, at => Node { name: "f{at + 1}.dat", kind })
  for (at, width, other) in changes.first_items(9) {
    // The ends stay, so that the lost number is always between them.
    number = 2 + Int(at) % 22
    nodes[number - 1] = Node {
      name: "f{number.zero_pad(width % 4)}.dat",
      kind: if other is :file and not are_folders { :link } else { other },
    }
  }

  for edit node in nodes {
    if node.kind is :link | :broken_link | :looping_link { node.target = "f1.dat" }
    if node.kind is :folder and node.name.starts_with("f0") {
      node.children = [Node { name: "x", kind: :file }]
    }
  }

  gap = 2 + Int(lost) % 23
  if gap < 24 { _ = nodes.remove(gap - 1) }
  pages = check_outlines(Node { name: "top", kind: :folder, children: nodes }, [1000])
  told = pages.split_text("gap: skips ").list()[1..].map(rest => reader.number(rest.cut(']').0))
  expect if gap < 24 {
    told.size >= 2 and told.all(number => number == gap)
  } else {
    told.is_empty()
  }
}

// Drawn trees seldom have this. Two groups of similar folders tie, and a stray is similar to one.
test "a tie between similar crowds is settled among the folders that are counted" {
  var top = Node { name: "top", kind: :folder }
  for (stem, numbers) in [("x", each([1, 2, 3], [1, 5, 6])), ("y", [4, 7, 8])] {
    for at, number in numbers {
      for file in 0..=at {
        merge(edit top, ["n{number}"], Node { name: "{stem}{file}", kind: :file })
      }
    }
  }

  merge(edit top, [each("a", "n0", "z")], Node { name: each("x1", "y1"), kind: :file })
  merge(edit top, [each("n9", "odd")], Node { name: "z", kind: :file })
  expect check_outlines(top, [1000]).contains("odd one out beside")
}

// The others have up to eight patterns of name, and outnumber the range by up to three to one.
test "alike folders with other names change nothing that's said of a range" (
  size: u8,
  lost: u8,
  others: List<u8>,
) {
  var top = Node { name: "top", kind: :folder }
  file = Node { name: "x", kind: :file }
  for number in 1..=4 + size % 12 {
    if number != lost % 16 { merge(edit top, ["sub-{number}"], file) }
  }

  alone = reader.read_page(draw.outline_text(Survey(top.to_tree()), 1000, none))[1]
  for at, other in others.first_items(3 * top.children.size) {
    name = ["a#", "z#", "sub#", "sub-#_old", "#", "b#", "sub-#-1", "t".repeat(at + 1)][other % 8]
    merge(edit top, [name.replace("#", "{at}")], file)
  }

  said = "─ {alone.label}  {if alone.alert.is_empty() { alone.note } else { alone.alert }}"
  expect check_outlines(top, [1000]).count(said) == 2
}

// Gives the file at this position among all the files that many bytes, and returns its name.
fn enlarge(edit node: Node, edit position: Int, bytes: Int) -> Text? {
  if node.kind is :file {
    position -= 1
    if position < 0 {
      node.bytes = bytes
      return node.name
    }
  }

  for edit child in node.children {
    if enlarge(edit child, edit position, bytes) is some(name) { return name }
  }

  none
}

test "a file that dwarfs all the rest is named with its size, wherever it is" (
  seed: u64,
  choice: u16,
) {
  var top = each(random_tree(seed), varied_tree(seed), crowded_tree(seed))
  files = top.total(node => if node.kind is :file { 1 } else { 0 })
  var position = Int(choice) % max(files, 1)
  name = enlarge(edit top, edit position, 10.pow(18)) else return
  finds_series = each(false, true)
  text = check_outline(judged(top, finds_series), Survey(top.to_tree(), finds_series), 100_000)
  expect reader.read_page(text).any(line => {
    is_alone = line.size == "1.0 EB" and reader.unescaped(line.label) == name
    is_alone or line.outsized() == ("1.0 EB", name)
  })
}
