// Finds the odd ones out of a model tree, slowly, by the rules in NOTES.md.
import ./links
import ./nodes { Node, Oddness, in_order, without_numbers }
import ./rows

// Returns the tree with its links, odd ones out and series marked.
pub fn judged(top: Node, finds_series: Bool) -> Node {
  var marked = copy top
  links.mark_links(edit marked)
  mark_odd_ones(edit marked, finds_series)
  if finds_series { rows.mark_series(edit marked) }
  marked
}

fn mark_odd_ones(edit node: Node, finds_series: Bool) {
  for edit child in node.children { mark_odd_ones(edit child, finds_series) }

  (alike, unread, files) = (node.alike_groups(), node.unread_folders(), odd_files(node))
  similar = if finds_series { node.similar_groups() } else { [] }
  for edit child in node.children {
    if child.kind.is_folder {
      child.odd = odd_beside_alike(child, alike, unread)
        else odd_beside_similar(child, similar, unread)
        else odd_in_size(child, similar)
    } else if files.has(child.name) {
      child.odd = Oddness { rule: :file_type, words: "among " }
    }
  }
}

fn odd_beside_alike(folder: Node, groups: [List<Node>], unread: [Node]) -> Oddness? {
  pattern = without_numbers(folder.name)
  if alike_crowd(folder, in_family(groups, pattern), named_like(unread, pattern)) is some(crowd) {
    return Oddness { rule: :alike_crowd, words: beside(crowd), apart_as: pattern }
  }

  Oddness { rule: :alike_crowd, words: beside(try alike_crowd(folder, groups, unread)) }
}

// Returns the crowd that a folder stands out from, among these groups of alike folders.
fn alike_crowd(folder: Node, groups: [List<Node>], unread: [Node]) -> List<Node>? {
  if not stands_out(folder, groups, unread) { return none }
  crowd = largest_of(groups)
  similar = groups.sum(group => group.count(other => other.is_similar(crowd[0])))
  if F64(crowd.size) >= 0.75 * F64(similar) { crowd } else { none }
}

fn odd_beside_similar(folder: Node, groups: [List<Node>], unread: [Node]) -> Oddness? {
  pattern = without_numbers(folder.name)
  named = in_family(groups, pattern)
  if stands_out(folder, named, named_like(unread, pattern)) {
    return Oddness { rule: :similar_crowd, words: beside(largest_of(named)), apart_as: pattern }
  }

  if not stands_out(folder, groups, unread) { return none }
  Oddness { rule: :similar_crowd, words: beside(largest_of(groups)) }
}

fn odd_in_size(folder: Node, groups: [List<Node>]) -> Oddness? {
  pattern = without_numbers(folder.name)
  named = in_family(groups, pattern)
  peers = try named.first_where(group => group.any(each => each.name == folder.name))
  sizes = peers.map(peer => peer.size())
  median = try sizes.filter(size => 2 * sizes.count(other => other <= size) >= sizes.size).min()
  crowd = peers.filter(peer => F64(median) / 4.0 <= F64(peer.size()) <= F64(median) * 4.0)
  odd = peers.size - crowd.size
  if crowd.any(peer => peer.name == folder.name) or crowd.size < 3 * odd * odd { return none }
  held = "{folder.size()} entr{if folder.size() == 1 { "y" } else { "ies" }}"
  Oddness { rule: :size, words: "{beside(crowd)}holds {held}, usually {median}", apart_as: pattern }
}

fn odd_files(parent: Node) -> List<Text> {
  files = parent.children.filter(child => child.kind is :file)
  odd = outnumbered(files.group_by(file => extension(file.name)).values(), 20)
  if odd.is_empty() { return [] }
  rows.file_rows(parent)
    .map(row => row.map(file => file.name))
    .filter(row => row.any(name => odd.has(name)))
    .flat_map(row => row)
}

// The 3n² rule. `unread` are the rest of the folders that are counted.
fn stands_out(folder: Node, groups: [List<Node>], unread: [Node]) -> Bool {
  outnumbered(groups, 3).has(folder.name) and groups.any(group => group.size > unread.size)
}

// Returns the names in the groups that are tiny beside the largest, if they're few in all.
fn outnumbered(groups: [List<Node>], factor: Int) -> List<Text> {
  crowd = groups.map(group => group.size).max() else return []
  few = groups.filter(group => factor * group.size * group.size <= crowd).flat_map(group => group)
  if factor * few.size * few.size <= crowd { few.map(node => node.name) } else { [] }
}

// Returns the largest group in order of name. A tie goes to the one with the first name.
fn largest_of(groups: [List<Node>]) -> List<Node> {
  largest = groups.filter(group => groups.all(other => other.size <= group.size))
  first = in_order(largest.flat_map(group => group))[0]
  in_order(largest.first_where(group => group.has(first)) else panic("it came from one of them"))
}

fn in_family(groups: [List<Node>], pattern: Str) -> List<List<Node>> {
  groups.map(group => named_like(group, pattern))
}

fn named_like(folders: [Node], pattern: Str) -> List<Node> {
  folders.filter(folder => without_numbers(folder.name) == pattern)
}

fn Node.size(self) -> Int { @total(_ => 1) - 1 }

fn beside(crowd: [Node]) -> Text { "beside {crowd.size} like {crowd[0].name}/: " }

fn extension(name: Str) -> Text {
  (stem, some(ending)) = name.cut_last('.') else return ""
  if stem.is_empty() or without_numbers(ending) is "#" { "" } else { ending.lower_ascii() }
}
