// Finds the odd ones out of a model tree, slowly, by the rules in NOTES.md.
import ./links
import ./rows
import ./nodes { Node, in_order, without_numbers }

// Returns the tree with its oddities and series marked, taking it to be at /home/top.
pub fn judged(top: Node, finds_series: Bool) -> Node {
  var marked = copy top
  links.mark_links(edit marked)
  mark(edit marked)
  if finds_series {
    mark_more(edit marked)
    rows.mark_series(edit marked)
  }

  marked
}

fn mark(edit node: Node) {
  for edit child in node.children { mark(edit child) }

  groups = node.alike_groups()
  odd = odd_files(node)
  unread = node.unread_folders()
  for edit child in node.children {
    if child.kind.is_folder {
      family = without_numbers(child.name)
      child.crowd = alike_crowd(child, in_family(groups, family), named_like(unread, family))
      if child.crowd is none {
        child.crowd = alike_crowd(child, groups, unread)
      } else {
        child.apart_as = family
      }
    }

    child.is_odd_one_out = odd.has(child.name) or child.crowd is not none
  }
}

// Names the crowd that a folder stands out from, among these groups of alike folders.
fn alike_crowd(folder: Node, groups: [List<Node>], unread: [Node]) -> Text? {
  if not stands_out(folder, groups, unread) { return none }
  crowd = largest_of(groups)
  similar = groups.sum(group => group.count(other => other.is_similar(crowd[0])))
  if F64(crowd.size) >= 0.75 * F64(similar) { beside(crowd) } else { none }
}

// The 3n² rule. `unread` are the rest of the folders that are counted.
fn stands_out(folder: Node, groups: [List<Node>], unread: [Node]) -> Bool {
  outnumbered(groups, 3).has(folder.name) and groups.any(group => group.size > unread.size)
}

// Returns the largest group in order of name. A tie goes to the one with the first name.
fn largest_of(groups: [List<Node>]) -> List<Node> {
  largest = groups.filter(group => groups.all(other => other.size <= group.size))
  first = in_order(largest.flat_map(group => group))[0]
  in_order(largest.first_where(group => group.has(first)) else panic("it came from one of them"))
}

// Finds the folders that are only odd beside similar ones.
fn mark_more(edit node: Node) {
  for edit child in node.children { mark_more(edit child) }

  groups = node.similar_groups()
  unread = node.unread_folders()
  for edit child in node.children {
    if child.is_odd_one_out { continue }
    family = without_numbers(child.name)
    named = in_family(groups, family)
    if stands_out(child, named, named_like(unread, family)) {
      child.news = beside(largest_of(named))
      child.apart_as = family
    } else if stands_out(child, groups, unread) {
      child.news = beside(largest_of(groups))
    } else if named.first_where(group => group.any(each => each.name == child.name))
        is some(peers) {
      child.news = news_of_size(child, peers)
      if child.news is not none { child.apart_as = family }
    }

    child.is_odd_one_out = child.news is not none
  }
}

fn news_of_size(folder: Node, peers: [Node]) -> Text? {
  sizes = peers.map(peer => peer.size())
  median = try sizes.filter(size => 2 * sizes.count(other => other <= size) >= sizes.size).min()
  crowd = peers.filter(peer => F64(median) / 4.0 <= F64(peer.size()) <= F64(median) * 4.0)
  odd = peers.size - crowd.size
  if crowd.any(peer => peer.name == folder.name) or crowd.size < 3 * odd * odd { return none }
  "{beside(crowd)}holds {folder.size()} entr{if folder.size() == 1 { "y" } else { "ies" }}, usually {median}"
}

fn Node.size(self) -> Int { @total(_ => 1) - 1 }

fn beside(crowd: [Node]) -> Text { "beside {crowd.size} like {crowd[0].name}/: " }

// Returns the names in the groups that are tiny beside the largest, if they're few in all.
fn outnumbered(groups: [List<Node>], factor: Int) -> List<Text> {
  crowd = groups.map(group => group.size).max() else return []
  few = groups.filter(group => factor * group.size * group.size <= crowd).flat_map(group => group)
  if factor * few.size * few.size <= crowd { few.map(node => node.name) } else { [] }
}

fn in_family(groups: [List<Node>], family: Str) -> List<List<Node>> {
  groups.map(group => named_like(group, family))
}

fn named_like(folders: [Node], family: Str) -> List<Node> {
  folders.filter(folder => without_numbers(folder.name) == family)
}

fn extension(name: Str) -> Text {
  (stem, some(ending)) = name.cut_last('.') else return ""
  if stem.is_empty() or without_numbers(ending) is "#" { "" } else { ending.lower_ascii() }
}

fn odd_files(parent: Node) -> List<Text> {
  files = parent.children.filter(child => child.kind is :file)
  odd = outnumbered(files.group_by(file => extension(file.name)).values(), 20)
  if odd.is_empty() { return [] }
  rows.file_rows(parent)
    .map(row => row.map(file => file.name))
    .filter(row => row.any(name => odd.has(name)))
    .flat_map(row => row)
}
