import ./helpers { tree_of }

// Groups the folders at the top, and marks a group with ~ if it only matches loosely.
fn grouped(paths: [Text]) -> Text {
  tree = tree_of(paths)
  shapes = Shapes(tree)
  var folders = List<read Entry>()
  for entry in tree.folders[0].entries { folders.push(entry) }
  shapes.groups(folders)
    .map(
      group => group.map(folder => folder.name).join("")
        + if shapes.likeness(group) is :loose { "~" } else { "" }
    )
    .sorted()
    .join(" ")
}

test "sizes and the order of a listing don't matter" {
  expect grouped(["a/x = 1", "a/d/y", "b/d/y = 5", "b/x = 2", "c/", "d/"]) == "ab cd"
}

test "folders aren't alike if a name, a kind, a link's target or anything further down differs" {
  expect grouped(["a/x", "b/y"]) == "a b"
  expect grouped(["a/x", "b/x/", "c/x|", "d/x -> y", "e/x -> z"]) == "a b c d e"
  expect grouped(["a/d/e/x", "b/d/e/x", "b/d/e/y"]) == "a b"
  expect grouped(["a/p/x", "a/q/y", "b/p/y", "b/q/x"]) == "a b"
}

test "numbers may differ, but not how many names have them" {
  expect grouped(["a/f1", "a/f2", "b/f3", "b/f40"]) == "ab~"
  expect grouped(["a/f1", "a/f2", "b/f1"]) == "a b"
  expect grouped(["a/f1", "b/f", "c/f#"]) == "a b c"
}

test "files' types have to match, in whatever order they're listed" {
  expect grouped(["a/1.mp3", "a/2.mp4", "b/3.mp4", "b/4.mp3", "c/1.mp3", "c/2.mp3"]) == "ab~ c"
}

test "exact copies are kept apart from one that's numbered differently" {
  expect grouped(["a/f1", "b/f1", "c/f2", "d/f1"]) == "abd c"
}

test "what couldn't be read is like nothing else" {
  expect grouped(["a/!", "b/!", "c/", "d/x/!", "e/x/!"]) == "a b c d e"
}

test "a folder that could be listed but not entered is like no other, and nor is one above it" {
  expect grouped(["a/x?", "b/x?", "c/d/x?", "e/d/x?"]) == "a b c e"
}

// Groups the folders at the top that are similar.
fn similar(paths: [Text]) -> Text {
  tree = tree_of(paths)
  var folders = List<read Entry>()
  for entry in tree.folders[0].entries { folders.push(entry) }
  Shapes(tree)
    .similar_groups(folders)
    .map(group => group.map(folder => folder.name).join(""))
    .join(" ")
}

test "similar folders may have any number of each sort of entry, but not none" {
  expect similar(["a/f1", "a/f2", "b/f30", "c/", "d/f1", "d/g1"]) == "ab c d"
  expect similar(["a/s1/f1", "a/s2/f1", "a/s2/f2", "b/s7/f3", "c/s1/f1", "c/s2/"]) == "ab c"
  expect similar(["a/s1/x", "a/s2/y", "a/s3/x", "b/s1/y", "b/s2/x", "c/s1/x", "c/s1/y"]) == "ab c"
}

test "a counterpart has the same kind and type, and the same target but for numbers" {
  expect similar(["a/x", "b/x/", "c/x|", "d/x -> /y"]) == "a b c d"
  expect similar(["a/1.mp3", "a/2.mp4", "a/3.mp3", "b/1.mp4", "b/2.mp3", "c/1.mp3"]) == "ab c"
  expect similar(["a/1.mp3|", "b/1.mp4|", "c/1.mp3 -> /y", "d/1.mp4 -> /y"]) == "a b c d"
  expect similar(["a/l1 -> /y1", "a/l2 -> /y2", "b/l1 -> /y3", "c/l1 -> /z1"]) == "ab c"
  expect similar(["a/l -> f1", "a/f1", "b/l -> f2", "b/f1"]) == "a b"
}

test "what couldn't be read in full is similar to nothing" {
  expect similar(["a/!", "b/!", "c/", "d/x/!", "e/x/!", "f/x?", "g/x?"]) == "c"
}
