// A plain model of a folder, written from NOTES.md. Only `to_tree` uses anything from the program.
import random { Rng }
import ./links
import ./tree { Entry, FolderId, Link, Tree }

// `oddity` is how the outline has to count an entry of this kind.
pub table Kind | is_folder: Bool | is_read: Bool | oddity: Str {
  file         | false           | true          | ""
  folder       | true            | true          | ""
  locked       | true            | false         | "locked folder"
  failed       | true            | false         | "unreadable entry"
  mounted      | true            | false         | "loop"
  skipped      | true            | false         | ""
  link         | false           | true          | ""
  broken_link  | false           | true          | "broken link"
  looping_link | false           | true          | "loop"
  pipe         | false           | true          | "special file"
  socket       | false           | true          | "special file"
  device       | false           | true          | "special file"
  unknown      | false           | false         | "unreadable entry"
}

pub data Node {
  name: Text,
  kind: Kind,
  bytes: Int = 0,
  target: Text = "",  // only for a link
  is_odd_one_out: Bool = false,
  apart_as: Text? = none,  // the pattern of its name, if it's odd among the folders that share that
  crowd: Text? = none,     // how its warning goes on, if it's odd beside alike folders
  news: Text? = none,      // how its warning goes on, if it's only odd when series are on
  series: Text? = none,    // the first name of the series that it's in
  children: List<Node> = [],
}

pub fn Node.has(self, oddity: Str) -> Bool {
  if oddity == "odd one out" { @is_odd_one_out } else { @kind.oddity == oddity }
}

pub fn Node.child(self, name: Str) -> read Node? {
  @children.first_where(each => each.name == name)
}

// Adds up a measure of this entry and of all that's below it.
pub fn Node.total(self, measure: fn(Node) -> Int) -> Int {
  var sum = measure(self)
  for child in @children { sum += child.total(measure) }
  sum
}

pub fn Node.all_bytes(self) -> Int { @total(node => node.bytes) }

pub fn without_numbers(name: Str) -> Text {
  name.bytes
    .chunks_by(byte => byte.is_digit())
    .map(part => if part[0].is_digit() { "#" } else { part.utf8_lossy() })
    .join("")
}

// An extension such as mp3, with a letter and just one digit, or else "". A folder has none.
fn Node.file_type(self) -> Text {
  (stem, some(ending)) = @name.cut_last('.') else return ""
  is_type =
    ending.bytes.any(byte => byte.is_letter()) and ending.bytes.count(byte => byte.is_digit()) == 1
  if is_type and not stem.is_empty() and not @kind.is_folder { ending } else { "" }
}

// Spells out all that's below a folder, or returns none if some of it couldn't be read.
pub fn Node.structure(self, keeps_numbers: Bool) -> Text? {
  if not @kind.is_read { return none }
  var parts = List<Text>()
  for child in @children {
    label = "{child.name}/{child.kind.name}<{child.target}>"
    compared = if keeps_numbers { label } else { without_numbers(label) + child.file_type() }
    parts.push("{compared}({try child.structure(keeps_numbers)})")
  }

  parts.sorted().join("/")
}

// Returns the subfolders that couldn't be read in full.
pub fn Node.unread_folders(self) -> List<Node> {
  @children.filter(child => child.kind.is_folder and child.structure(true) is none)
}

// Returns the groups of subfolders that are alike, leaving out those that couldn't be read in full.
pub fn Node.alike_groups(self) -> List<List<Node>> {
  var groups = List<List<Node>>()
  folders = @children.filter(child => child.kind.is_folder and child.structure(true) is not none)
  for _, group in folders.group_by(folder => folder.structure(false)) {
    copies = group.group_by(folder => folder.structure(true)).values()
    most = copies.first_where(each => 2 * each.size > group.size) else group
    groups.push(most)
    if most.size < group.size { groups.push(group.filter(folder => not most.has(folder))) }
  }

  groups
}

// Compares two entries, apart from their own names.
pub fn Node.is_similar(self, other: Node) -> Bool {
  @kind.is_read
    and @kind == other.kind
    and without_numbers(@target) == without_numbers(other.target)
    and @children.all(child => child.has_counterpart(other))
    and other.children.all(child => child.has_counterpart(self))
}

pub fn Node.is_counterpart(self, other: Node) -> Bool {
  without_numbers(@name) == without_numbers(other.name)
    and @file_type() == other.file_type()
    and @is_similar(other)
}

fn Node.has_counterpart(self, folder: Node) -> Bool {
  folder.children.any(other => @is_counterpart(other))
}

// Reads a name from the left, as characters and whole numbers. A number comes before any character.
pub fn place_of(name: Str) -> List<(Int, Int)> {
  name.bytes.chunks_by(byte => byte.is_digit()).flat_map(part => if part[0].is_digit() {
    List.filled(1, (0, part.parse_digits(10) else panic("{name} has a huge number")))
  } else {
    part.map(byte => (Int(byte), 0))
  })
}

pub fn in_order(nodes: [Node]) -> List<Node> {
  nodes.sorted_by(node => (place_of(node.name), node.name.size, node.name))
}

// Returns the groups of subfolders that are similar, in order of name, leaving out those that
// couldn't be read in full.
pub fn Node.similar_groups(self) -> List<List<Node>> {
  var groups = List<List<Node>>()
  for child in in_order(@children) {
    if not child.kind.is_folder or child.structure(true) is none { continue }
    if edit groups.first_where(each => each[0].is_similar(child)) is some(group) {
      group.push(child)
    } else {
      groups.push([child])
    }
  }

  groups
}

pub fn Node.to_tree(self) -> Tree {
  var tree = Tree { name: @name }
  @fill(edit tree, tree.top())
  links.judge(edit tree, "/home/top")
  tree
}

fn Node.fill(self, edit tree: Tree, id: FolderId) {
  if @kind is :locked { tree.folders[id].obstacle = :failed(:denied) }
  if @kind is :failed { tree.folders[id].obstacle = :failed(:other) }
  if @kind is :mounted { tree.folders[id].obstacle = :mount_loop }
  if @kind is :skipped { tree.folders[id].obstacle = :skipped }
  for child in @children {
    name = child.name
    match child.kind {
      :folder | :locked | :failed | :mounted | :skipped =>
        child.fill(edit tree, tree.add_folder(id, name))
      :file => tree.add(id, Entry { name, kind: :file, bytes: child.bytes })
      :link | :broken_link | :looping_link =>
        tree.add(id, Entry { name, kind: :link(Link { target: child.target }) })
      :pipe => tree.add(id, Entry { name, kind: :pipe })
      :socket => tree.add(id, Entry { name, kind: :socket })
      :device => tree.add(id, Entry { name, kind: :device })
      :unknown => tree.add(id, Entry { name, kind: :unknown(:denied) })
    }
  }
}

// A number goes in place of each #. U+10FEFF stands for the byte 0xff, which isn't UTF-8.
const templates: List<Text> = [
  "x",
  "y",
  "n#",
  "n#",
  "#",
  "#.jpg",
  "#.jpg",
  "a#.JPG",
  "x.exe",
  "a.mp#",
  "#.cr2",
  "log.#",
  "c1f#",
  "c2f#",
  "c#f1",
  "#-#",
  "#\n",
  "\u{1b}[#m",
  "#.\u{9b}\u{202e}",
  "\u{10feff}#",
  `{#}`,
  `#\x0a`,
  "#..9",
  "a,#",
  "a, #",
  "… #",
  "x and # more",
  " #  ",
  "日本#é",
  "{"long".repeat(12)}#",
]

fn pick<T: Copy>(edit rng: Rng, choices: [T]) -> T { choices[rng.below(choices.size)] }

const targets: List<Text> = [
  ".",
  "..",
  "../x",
  "x",
  "y",
  "x/",
  "n1",
  "n1/x",
  "../n1",
  "../n2",
  "../y",
  "/home/top",
  "/etc/n1",
  "/home/top/x",
  "/home/top/n1",
  "/home/top/n2",
  "\u{1b}]0;1\u{7}",
  "1\n",
]

// Its links and odd ones out aren't judged yet.
pub fn random_tree(seed: u64) -> Node {
  var rng = random.new(seed)
  Node { name: "top", kind: :folder, children: random_children(edit rng, 3) }
}

// Makes a few series of entries, each of copies of one, so that there's plenty to fold.
fn random_children(edit rng: Rng, levels: Int) -> List<Node> {
  var children = List<Node>()
  for _ in 0..rng.between(levels / 2, levels + 1) {
    original = random_entry(edit rng, levels)
    template = pick(edit rng, templates)
    is_large = original.total(_ => 1) > 6
    count = pick(edit rng, if is_large { [1, 1, 1, 2, 3, 4] } else { [1, 1, 3, 5, 14, 25] })
    (first, width) = pick(edit rng, [(1, 1), (1, 1), (0, 2), (8, 1), (98, 3)])
    is_renumbered = rng.chance(0.3)
    skips = pick(edit rng, [0.0, 0.05, 0.3])
    for number in first..first + count {
      name = template.replace("#", number.zero_pad(width))
      if rng.chance(skips) or children.any(child => child.name == name) { continue }
      var entry = Node { ..original, name }
      if is_renumbered and entry.children.size > 0 { entry.renumber(number) }
      if rng.chance(0.1) { entry.disturb(edit rng) }
      children.push(entry)
    }
  }

  if rng.chance(0.1) { link_siblings(edit rng, edit children) }
  rng.shuffle(edit children)
  children
}

// Gives each folder a link to a sibling, which often makes a loop of several links.
fn link_siblings(edit rng: Rng, edit siblings: List<Node>) {
  names = siblings.map(sibling => sibling.name)
  for edit sibling in siblings {
    if sibling.kind is not :folder { continue }
    sibling.children.push(Node { name: "peer", kind: :link, target: "../{pick(edit rng, names)}" })
  }
}

fn random_entry(edit rng: Rng, levels: Int) -> Node {
  var kind = if rng.chance(0.2) { pick(edit rng, Kind.all) } else { :file }
  if rng.chance(0.2) { kind = :link }
  if levels > 0 and rng.chance(0.5) { kind = :folder }
  bytes = if kind is :file { pick(edit rng, [0, 1, 7, 1500, 1 << 40]) } else { 0 }
  is_opened = kind.is_folder and kind is not :skipped
  children = if is_opened and levels > 0 { random_children(edit rng, levels - 1) } else { [] }
  target = if kind is :link | :broken_link | :looping_link { pick(edit rng, targets) } else { "" }
  Node { name: pick(edit rng, templates).replace("#", "1"), kind, bytes, target, children }
}

fn Node.renumber(edit self, number: Int) {
  for edit child in @children {
    child.name = child.name.replace("1", "1{number}")
    if number % 4 == 0 { child.name = child.name.replace(".cr2", ".cr3") }
    child.target = child.target.replace("1", "1{number}")
  }
}

// Changes one thing, at any depth.
fn Node.disturb(edit self, edit rng: Rng) {
  if @children.is_empty() {
    self = Node { ..random_entry(edit rng, 1), name: @name }
  } else if rng.chance(0.3) {
    _ = @children.pop()
  } else {
    @children[rng.below(@children.size)].disturb(edit rng)
  }
}

// Makes siblings that mostly differ in quantity, and names with several numbers.
pub fn varied_tree(seed: u64) -> Node {
  var rng = random.new(seed)
  Node { name: "top", kind: :folder, children: varied_children(edit rng, 2) }
}

// Each # gets a number of its own.
const varied_templates: List<Text> = [
  "n#",
  "n#",
  "n#",
  "#-#",
  "c#f#.jpg",
  "#_#.mp#",
  "7-#-#.log",
  "#, # more",
  " #  #\n",
  `{#}#`,
]

fn varied_children(edit rng: Rng, levels: Int) -> List<Node> {
  var children = List<Node>()
  for _ in 0..rng.between(1, 2) {
    var original = random_entry(edit rng, 0)
    if levels > 0 and rng.chance(0.4 * F64(levels)) {
      original = Node { name: "", kind: :folder, children: varied_children(edit rng, levels - 1) }
    }

    template = pick(edit rng, varied_templates)
    parts = template.split('#').list()
    count = pick(edit rng, if original.total(_ => 1) > 20 { [2, 4, 5, 6] } else { [1, 6, 9, 16] })
    for number in 1..=count {
      var name = "{parts[0]}"
      for at, text in parts[1..] {
        value = if parts.size == 2 {
          number
        } else {
          1 + rng.below(if at == 0 { 12 } else { 3 })
        }

        name.add("{value.zero_pad(if rng.chance(0.03) { 2 } else { 1 })}{text}")
      }

      if rng.chance(0.06) or children.any(child => child.name == name) { continue }
      var entry = Node { ..original, name }
      entry.vary(edit rng)
      if rng.chance(0.05) { entry.disturb(edit rng) }
      children.push(entry)
    }
  }

  rng.shuffle(edit children)
  children
}

// Drops some or all of the entries that have a counterpart beside them, at any depth.
fn Node.vary(edit self, edit rng: Rng) {
  chance = pick(edit rng, [0.0, 0.1, 0.2, 0.3, 0.3, 0.4, 0.5, 1.0])
  var kept = List<Node>()
  for child in @children {
    if not rng.chance(chance) or not kept.any(other => other.is_counterpart(child)) {
      kept.push(child)
    }
  }

  for edit child in kept { child.vary(edit rng) }
  @children = kept
}

// Makes a few groups of alike siblings, whose sizes often tie. Some are similar to each other, and
// some have names of several patterns.
pub fn crowded_tree(seed: u64) -> Node {
  var rng = random.new(seed), folders = List<Node>()
  for _ in 0..rng.between(2, 6) {
    stem = pick(edit rng, ["x", "x", "x", "y", "y", "z"])
    (first, count) = pick(edit rng, [(1, 1), (2, 1), (1, 2), (1, 3), (1, 9)])
    children = List.filled_by(count, at => Node { name: "{stem}{first + at}", kind: :file })
    for _ in 0..pick(edit rng, [1, 1, 1, 1, 2, 3, 3, 3, 4, 6, 9, 12]) {
      kind: Kind = if rng.chance(0.02) { :locked } else { :folder }
      folders.push(
        if rng.chance(0.02) {
          Node { name: "", kind: :skipped }
        } else {
          Node { name: "", kind, children }
        }
      )
    }
  }

  if rng.chance(0.5) { rng.shuffle(edit folders) }
  strays = pick(edit rng, [0.0, 0.1, 0.4])
  var number = 0
  for edit folder in folders {
    number += if rng.chance(0.05) { 2 } else { 1 }
    folder.name = "{if rng.chance(strays) { pick(edit rng, ["a", "z"]) } else { "n" }}{number}"
  }

  rng.shuffle(edit folders)
  Node { name: "top", kind: :folder, children: folders }
}
