// Finds the links that are broken or that loop. It resolves them in the scanned tree as Linux
// would on the disk, so a link can't make the program look at anything outside the folder.
import graph { Graph }
import ./tree { Entry, Fate, FolderId, Tree }

// Linux gives up on a path after this many links.
const most_hops = 40

// `above` is a folder on the way from the root to the top, and holds how many names lead to it.
type Place = inside(FolderId) | above(Int)

// A link whose target is a folder that doesn't contain it.
type Crossing { from: FolderId, at: Size, to: FolderId }

// Sets the fate of every link. `location` is the top's absolute path, with no links in it. `alias`
// is another that's known to lead there, and may go through links.
pub fn judge(edit tree: Tree, location: Str, alias: Str = "") {
  claim if (old tree).skipped_are_empty() { tree.skipped_are_empty() }

  for edit folder in tree.folders { folder.entries.sort_by(entry => entry.name[..]) }

  (way_down, other_way) = (names_in(location), names_in(alias))
  var crossings = List<Crossing>()
  for number in 0..tree.folders.size {
    from = FolderId.at(tree.folders, number)
    for at in 0..tree.folders[from].entries.size {
      :link(link) = tree.folders[from].entries[at].kind else continue
      match resolve(tree, way_down, other_way, from, link.target) {
        :folder(:inside(to)) if not contains(tree, to, from) =>
          crossings.push(Crossing { from, at, to })
        :folder(_) | :endless => set_fate(edit tree, from, at, :loop)
        :missing => set_fate(edit tree, from, at, :broken)
        :not_folder | :unseen => {}
      }
    }
  }

  for crossing in on_cycles(tree, crossings) {
    set_fate(edit tree, crossing.from, crossing.at, :loop)
  }
}

fn names_in(path: Str) -> List<Str> { path.split('/').filter(name => name is not "" | ".") }

fn set_fate(edit tree: Tree, folder: FolderId, at: Size, fate: Fate) {
  :link(link) = edit tree.folders[folder].entries[at].kind else panic("only a link has a fate")
  link.fate = fate
}

// Whether `inner` is `outer` or is below it.
fn contains(tree: Tree, outer: FolderId, inner: FolderId) -> Bool {
  var id = inner
  while id > outer {
    id = tree.folders[id].parent else panic("only the first folder has no parent")
  }

  id == outer
}

// Returns the crossings that lead back to themselves by way of others, as a/to_b and b/to_a do.
// Links straight back up are left out of the graph, or one of them would make loops of all the
// rest.
fn on_cycles(tree: Tree, crossings: [Crossing]) -> List<Crossing> {
  var edges = crossings.map(crossing => (Int(crossing.from), Int(crossing.to)))
  for number, folder in tree.folders {
    if folder.parent is some(parent) { edges.push((Int(parent), number)) }
  }

  ways = Graph.from_edges(tree.folders.size, edges) else panic("over 2^30 folders and links")
  labels = ways.strongly_connected_components().labels
  crossings.filter(crossing => labels[Int(crossing.from)] == labels[Int(crossing.to)])
}

// `unseen` means that the way leaves the tree, or goes through something that wasn't read.
type Destination = folder(Place) | not_folder | missing | endless | unseen

fn resolve(
  tree: Tree,
  way_down: [Str],
  other_way: [Str],
  from: FolderId,
  target: Str,
) -> Destination {
  // No arrangement of links can send it round in circles.
  claim terminates

  root = place_at(tree, way_down, 0)
  var place: Place = if target.starts_with("/") { root } else { :inside(from) }
  var pending = target.split('/').list().reversed(), hops = 1
  while pending.pop() is some(name) {
    decreases (most_hops - hops, pending.size)

    if name is "" | "." { continue }
    if name == ".." {
      place = parent_of(tree, way_down, place)
      continue
    }

    match place {
      :above(depth) if name == way_down[depth] => place = place_at(tree, way_down, depth + 1)
      :above(depth) => {
        if other_way.first_items(depth + 1) != way_down[..depth] + [name] { return :unseen }
        left = after_names(pending, other_way[depth + 1..]) else return :unseen
        pending.truncate(left)
        place = :inside(tree.top())
      }
      :inside(id) => {
        folder = tree.folders[id]
        entry = find(folder.entries, name)
          else return if folder.obstacle is none { :missing } else { :unseen }
        match entry.kind {
          :folder(inner) => place = :inside(inner)
          :link(link) => {
            hops += 1
            if hops > most_hops { return :endless }
            if link.target.starts_with("/") { place = root }
            pending.append(link.target.split('/').list().reversed())
          }
          :unknown(_) => return :unseen
          :file | :pipe | :socket | :device => return if pending.is_empty() {
            :not_folder
          } else {
            :missing
          }
        }
      }
    }
  }

  :folder(place)
}

// If the next names to be followed are `expected`, returns how many are pending after them.
fn after_names(pending: [Str], expected: [Str]) -> Size? {
  var left = pending.size
  for name in expected {
    left = try pending[..left].find_last_where(each => each is not "" | ".")
    if pending[left] != name { return none }
  }

  left
}

fn place_at(tree: Tree, way_down: [Str], depth: Int) -> Place {
  if depth == way_down.size { :inside(tree.top()) } else { :above(depth) }
}

// The root is its own parent.
fn parent_of(tree: Tree, way_down: [Str], place: Place) -> Place {
  depth = match place {
    :inside(id) if tree.folders[id].parent is some(parent) => return :inside(parent)
    :inside(_) => way_down.size
    :above(levels) => levels
  }

  place_at(tree, way_down, max(depth - 1, 0))
}

fn find(sorted: [Entry], name: Str) -> read Entry? {
  from sorted

  entry = try sorted.get(sorted.partition_point(each => each.name < name))
  if entry.name == name { entry } else { none }
}
