import ./links
import ./tree { Entry, FolderId, Link, Tree }

// Builds a tree at /home/top from paths such as "a/file", "a/file = 100" (its size), "a/empty/",
// "a/locked/!", "a/skipped/-", "a/link -> target", "a/pipe|" and "a/unreadable?".
pub fn tree_of(paths: [Text]) -> Tree {
  var tree = Tree { name: "top" }
  for description in paths {
    (path, target) = description.cut_text(" -> ")
    parts = path.split('/').list()
    var id = tree.top()
    for name in parts[..parts.size - 1] { id = subfolder(edit tree, id, name) }

    last = parts[parts.size - 1]
    if target is some(text) {
      tree.add(id, Entry { name: last, kind: :link(Link { target: text }) })
    } else if last == "!" {
      tree.folders[id].obstacle = :failed(:denied)
    } else if last == "-" {
      tree.folders[id].obstacle = :skipped
    } else if last.strip_suffix("|") is some(name) {
      tree.add(id, Entry { name, kind: :pipe })
    } else if last.strip_suffix("?") is some(name) {
      tree.add(id, Entry { name, kind: :unknown(:denied) })
    } else if not last.is_empty() {
      (name, size) = last.cut_text(" = ")
      tree.add(id, Entry { name, kind: :file, bytes: size?.to_int() else 0 })
    }
  }

  links.judge(edit tree, "/home/top")
  tree
}

fn subfolder(edit tree: Tree, parent: FolderId, name: Str) -> FolderId {
  existing = tree.folders[parent].entries.first_where(entry => entry.name == name)?.folder()
  existing else tree.add_folder(parent, name)
}
