import ./helpers { tree_of }

// Groups the folders at the top, and marks a group with ~ if it only matches loosely.
fn grouped(paths: [Text]) -> Text {
  tree = tree_of(paths)
  shapes = Shapes(tree)
  var folders = List<read Entry>()
  for entry in tree.folders[0].entries { folders.push(entry) }
  shapes.groups(folders)
    .map(
      group => group.map(folder => folder.name).join("")
        + if shapes.likeness(group) is :loose { "~" } else { "" }
    )
    .sorted()
    .join(" ")
}

test "sizes and the order of a listing don't matter" {
  expect grouped(["a/x = 1", "a/d/y", "b/d/y = 5", "b/x = 2", "c/", "d/"]) == "ab cd"
}

test "a name, a kind, a link's target or anything further down does" {
  expect grouped(["a/x", "b/y"]) == "a b"
  expect grouped(["a/x", "b/x/", "c/x|", "d/x -> y", "e/x -> z"]) == "a b c d e"
  expect grouped(["a/d/e/x", "b/d/e/x", "b/d/e/y"]) == "a b"
  expect grouped(["a/p/x", "a/q/y", "b/p/y", "b/q/x"]) == "a b"
}

test "numbers may differ, but not how many names have them" {
  expect grouped(["a/f1", "a/f2", "b/f3", "b/f40"]) == "ab~"
  expect grouped(["a/f1", "a/f2", "b/f1"]) == "a b"
  expect grouped(["a/f1", "b/f", "c/f#"]) == "a b c"
}

test "files' types have to match, in whatever order they're listed" {
  expect grouped(["a/1.mp3", "a/2.mp4", "b/3.mp4", "b/4.mp3", "c/1.mp3", "c/2.mp3"]) == "ab~ c"
}

test "exact copies are kept apart from one that's numbered differently" {
  expect grouped(["a/f1", "b/f1", "c/f2", "d/f1"]) == "abd c"
}

test "what couldn't be read is like nothing else" {
  expect grouped(["a/!", "b/!", "c/", "d/x/!", "e/x/!"]) == "a b c d e"
}

test "nor are folders that could be listed but not entered, or any that hold one" {
  expect grouped(["a/x?", "b/x?", "c/d/x?", "e/d/x?"]) == "a b c e"
}
