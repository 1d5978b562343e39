// A plain model of a folder, written from NOTES.md. Only `to_tree` uses anything from the program.
import ../links
import ../tree { Entry, FolderId, Link, Tree }

// `oddity` is how the outline has to count an entry of this kind.
pub table Kind | is_folder: Bool | is_read: Bool | oddity: Str {
  file         | false           | true          | ""
  folder       | true            | true          | ""
  locked       | true            | false         | "locked folder"
  failed       | true            | false         | "unreadable entry"
  mounted      | true            | false         | "loop"
  skipped      | true            | false         | ""
  link         | false           | true          | ""
  broken_link  | false           | true          | "broken link"
  looping_link | false           | true          | "loop"
  pipe         | false           | true          | "special file"
  socket       | false           | true          | "special file"
  device       | false           | true          | "special file"
  unknown      | false           | false         | "unreadable entry"
}

// The rules that make an entry an odd one out.
pub table Rule  | needs_series: Bool {
  file_type     | false
  alike_crowd   | false
  similar_crowd | true
  size          | true
}

pub data Oddness {
  rule: Rule,
  words: Text,             // how its warning goes on after "odd one out"
  apart_as: Text? = none,  // the pattern of its name, if it's odd within its family
}

// A link's exact kind, `odd` and `series` are only set once the tree has been judged.
pub data Node {
  name: Text,
  kind: Kind,
  bytes: Int = 0,
  target: Text = "",  // only for a link
  odd: Oddness? = none,
  series: Text? = none,  // the first name of the series that it's in
  children: List<Node> = [],
}

pub fn Node.has(self, oddity: Str) -> Bool {
  if oddity == "odd one out" { @odd is not none } else { @kind.oddity == oddity }
}

pub fn Node.child(self, name: Str) -> read Node? {
  @children.first_where(each => each.name == name)
}

// Adds up a measure of this entry and of all that's below it.
pub fn Node.total(self, measure: fn(Node) -> Int) -> Int {
  var sum = measure(self)
  for child in @children { sum += child.total(measure) }
  sum
}

pub fn Node.all_bytes(self) -> Int { @total(node => node.bytes) }

pub fn without_numbers(name: Str) -> Text {
  name.bytes
    .chunks_by(byte => byte.is_digit())
    .map(part => if part[0].is_digit() { "#" } else { part.utf8_lossy() })
    .join("")
}

// An extension such as mp3, with a letter and just one digit, or else "". A folder has none.
fn Node.file_type(self) -> Text {
  (stem, some(ending)) = @name.cut_last('.') else return ""
  is_type =
    ending.bytes.any(byte => byte.is_letter()) and ending.bytes.count(byte => byte.is_digit()) == 1
  if is_type and not stem.is_empty() and not @kind.is_folder { ending } else { "" }
}

// Spells out all that's below a folder, or returns none if some of it couldn't be read.
pub fn Node.structure(self, keeps_numbers: Bool) -> Text? {
  if not @kind.is_read { return none }
  var parts = List<Text>()
  for child in @children {
    label = "{child.name}/{child.kind.name}<{child.target}>"
    compared = if keeps_numbers { label } else { without_numbers(label) + child.file_type() }
    parts.push("{compared}({try child.structure(keeps_numbers)})")
  }

  parts.sorted().join("/")
}

// Returns the subfolders that couldn't be read in full.
pub fn Node.unread_folders(self) -> List<Node> {
  @children.filter(child => child.kind.is_folder and child.structure(true) is none)
}

// Returns the groups of subfolders that are alike, leaving out those that couldn't be read in full.
pub fn Node.alike_groups(self) -> List<List<Node>> {
  var groups = List<List<Node>>()
  folders = @children.filter(child => child.kind.is_folder and child.structure(true) is not none)
  for _, group in folders.group_by(folder => folder.structure(false)) {
    copies = group.group_by(folder => folder.structure(true)).values()
    most = copies.first_where(each => 2 * each.size > group.size) else group
    groups.push(most)
    if most.size < group.size { groups.push(group.filter(folder => not most.has(folder))) }
  }

  groups
}

// Compares two entries, apart from their own names.
pub fn Node.is_similar(self, other: Node) -> Bool {
  @kind.is_read
    and @kind == other.kind
    and without_numbers(@target) == without_numbers(other.target)
    and @children.all(child => child.has_counterpart(other))
    and other.children.all(child => child.has_counterpart(self))
}

pub fn Node.is_counterpart(self, other: Node) -> Bool {
  without_numbers(@name) == without_numbers(other.name)
    and @file_type() == other.file_type()
    and @is_similar(other)
}

fn Node.has_counterpart(self, folder: Node) -> Bool {
  folder.children.any(other => @is_counterpart(other))
}

// Reads a name from the left, as characters and whole numbers. A number comes before any character.
pub fn place_of(name: Str) -> List<(Int, Int)> {
  name.bytes.chunks_by(byte => byte.is_digit()).flat_map(part => if part[0].is_digit() {
    List.filled(1, (0, part.parse_digits(10) else panic("{name} has a huge number")))
  } else {
    part.map(byte => (Int(byte), 0))
  })
}

pub fn in_order(nodes: [Node]) -> List<Node> {
  nodes.sorted_by(node => (place_of(node.name), node.name.size, node.name))
}

// Returns the groups of subfolders that are similar, in order of name, leaving out those that
// couldn't be read in full.
pub fn Node.similar_groups(self) -> List<List<Node>> {
  var groups = List<List<Node>>()
  for child in in_order(@children) {
    if not child.kind.is_folder or child.structure(true) is none { continue }
    if edit groups.first_where(each => each[0].is_similar(child)) is some(group) {
      group.push(child)
    } else {
      groups.push([child])
    }
  }

  groups
}

pub fn Node.to_tree(self) -> Tree {
  var tree = Tree { name: @name }
  @fill(edit tree, tree.top())
  links.judge(edit tree, "/home/top")
  tree
}

fn Node.fill(self, edit tree: Tree, id: FolderId) {
  if @kind is :locked { tree.folders[id].obstacle = :failed(:denied) }
  if @kind is :failed { tree.folders[id].obstacle = :failed(:other) }
  if @kind is :mounted { tree.folders[id].obstacle = :mount_loop }
  if @kind is :skipped { tree.folders[id].obstacle = :skipped }
  for child in @children {
    name = child.name
    match child.kind {
      :folder | :locked | :failed | :mounted | :skipped =>
        child.fill(edit tree, tree.add_folder(id, name))
      :file => tree.add(id, Entry { name, kind: :file, bytes: child.bytes })
      :link | :broken_link | :looping_link =>
        tree.add(id, Entry { name, kind: :link(Link { target: child.target }) })
      :pipe => tree.add(id, Entry { name, kind: :pipe })
      :socket => tree.add(id, Entry { name, kind: :socket })
      :device => tree.add(id, Entry { name, kind: :device })
      :unknown => tree.add(id, Entry { name, kind: :unknown(:denied) })
    }
  }
}
