// Finds the loops and broken links of a model tree, slowly, by the rules in NOTES.md.
import ./nodes { Kind, Node }

// The names that lead to an entry from the root.
type Way = List<Text>

// Gives each link its kind, taking the tree to be at /home/top.
pub fn mark_links(edit top: Node) {
  home = Node { name: "home", kind: :folder, children: [top] }
  root = Node { name: "", kind: :folder, children: [home] }
  mark(edit top, root, ["home", "top"], folder_links(root, root, []))
}

fn mark(edit node: Node, root: Node, way: Way, links: [FolderLink]) {
  if not node.target.is_empty() {
    node.kind = fate(root, way[..way.size - 1], node.target, links)
  }

  for edit child in node.children { mark(edit child, root, way + [child.name], links) }
}

type End = at(Way) | missing | endless | unseen

fn at(root: Node, way: [Text]) -> Node? {
  if way.is_empty() { root } else { at(try root.child(way[0]), way[1..]) }
}

fn follow(root: Node, folder: [Text], target: Str, edit hops: Int) -> End {
  hops += 1
  if hops > 40 { return :endless }
  var way: Way = if target.starts_with("/") { [] } else { folder }
  for name in target.split('/') {
    here = at(root, way) else panic("the way so far exists")
    if not here.kind.is_folder { return :missing }
    if name == ".." { _ = way.pop() }
    if name is "" | "." | ".." { continue }

    next = here.child(name)
      else return if way.size >= 2 and here.kind.is_read { :missing } else { :unseen }
    if next.kind is :unknown { return :unseen }
    end: End = if next.target.is_empty() {
      :at(way + [name])
    } else {
      follow(root, way, next.target, edit hops)
    }

    :at(further) = end else return end
    way = further
  }

  :at(way)
}

// A link in the folder `from` that leads to the folder `to`.
data FolderLink { from: Way, to: Way }

fn is_within(inner: [Text], outer: [Text]) -> Bool { inner.first_items(outer.size) == outer }

// Leaves out those that lead straight back up.
fn folder_links(root: Node, node: Node, way: Way) -> List<FolderLink> {
  var found = List<FolderLink>()
  for child in node.children {
    found.append(folder_links(root, child, way + [child.name]))
    if child.target.is_empty() { continue }
    var hops = 0
    :at(to) = follow(root, way, child.target, edit hops) else continue
    if not is_within(way, to) { found.push(FolderLink { from: way, to }) }
  }

  found
}

fn fate(root: Node, folder: [Text], target: Str, links: [FolderLink]) -> Kind {
  var hops = 0
  start = match follow(root, folder, target, edit hops) {
    :at(way) => way
    :missing => return :broken_link
    :endless => return :looping_link
    :unseen => return :link
  }

  var reached: List<Way> = [start], done = 0
  while done < reached.size {
    if is_within(folder, reached[done]) { return :looping_link }
    for link in links {
      if is_within(link.from, reached[done]) { _ = reached.push_unique(link.to) }
    }

    done += 1
  }

  :link
}
