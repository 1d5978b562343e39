// Short ways to describe a tree in a test, and to draw it.
import ./draw { Width }
import ./links
import ./page { Budget }
import ./survey { Survey }
import ./tree { Entry, FolderId, Link, Tree }

// Builds a tree at /home/top from paths such as "a/file", "a/file = 100" (its size), "a/empty/",
// "a/locked/!", "a/skipped/-", "a/link -> target", "a/pipe|" and "a/unreadable?".
pub fn tree_of(paths: [Text]) -> Tree {
  var tree = Tree { name: "top" }
  for description in paths {
    (path, target) = description.cut_text(" -> ")
    parts = path.split('/').list()
    var id = tree.top()
    for name in parts[..parts.size - 1] { id = subfolder(edit tree, id, name) }

    last = parts[parts.size - 1]
    if target is some(text) {
      tree.add(id, Entry { name: last, kind: :link(Link { target: text }) })
    } else if last == "!" {
      tree.folders[id].obstacle = :failed(:denied)
    } else if last == "-" {
      tree.folders[id].obstacle = :skipped
    } else if last.strip_suffix("|") is some(name) {
      tree.add(id, Entry { name, kind: :pipe })
    } else if last.strip_suffix("?") is some(name) {
      tree.add(id, Entry { name, kind: :unknown(:denied) })
    } else if not last.is_empty() {
      (name, size) = last.cut_text(" = ")
      tree.add(id, Entry { name, kind: :file, bytes: size?.to_int() else 0 })
    }
  }

  links.judge(edit tree, "/home/top")
  tree
}

fn subfolder(edit tree: Tree, parent: FolderId, name: Str) -> FolderId {
  existing = tree.folders[parent].entries.first_where(entry => entry.name == name)?.folder()
  existing else tree.add_folder(parent, name)
}

// Returns the outline of the tree that `tree_of` builds, without its last newline.
pub fn drawing(
  paths: [Text],
  budget: Budget = 100,
  width: Width? = none,
  finds_series: Bool = true,
) -> Text {
  draw.outline_text(Survey(tree_of(paths), finds_series), budget, width).trim_suffix("\n")
}

// Makes a path for each number from 1 to `count`.
pub fn numbered(count: Int, path: fn(Int) -> Text) -> List<Text> {
  List.filled_by(count, at => path(at + 1))
}

// Makes a folder for each count, with that many files. The folders are numbered from 1 in place of
// the @, padded to `digits`, and their files in place of the #.
pub fn holding(counts: [Int], path: Str = "sub@/f#", digits: Int = 1) -> List<Text> {
  var paths = List<Text>()
  for at, count in counts {
    in_folder = path.replace("@", (at + 1).zero_pad(digits))
    paths.append(numbered(count, n => in_folder.replace("#", "{n}")))
  }

  paths
}

// Makes a folder for each of these numbers n, with n files.
pub fn growing(folder: Str, numbers: [Int]) -> List<Text> {
  numbers.flat_map(n => numbered(n, file => "{folder}{n}/f{file}"))
}
