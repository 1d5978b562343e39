import ./helpers { tree_of }

// Returns the names of the links that have this fate, in a tree at /home/top.
fn links_that(fate: Fate, paths: [Text]) -> Text {
  tree_of(paths).folders
    .flat_map(
      folder => folder.entries.filter(entry => entry.kind is :link(link) and link.fate == fate)
    )
    .map(entry => entry.name)
    .sorted()
    .join(" ")
}

test "a link to a folder that contains it is a loop" {
  target = each(".", "..", "../a/", "../..", "../../../../..", "/", "/home/top/a", "../../top")
  expect links_that(:loop, ["a/back -> {target}"]) == "back"
}

test "links that never end are loops" {
  expect links_that(:loop, ["a -> b", "b -> a", "c -> c/x", "d -> a", "e -> f", "f"]) == "a b c d"
}

test "folders that link to each other are a loop, but a way into one isn't" {
  paths: List<Text> = ["a/to_b -> ../b", "b/deep/to_a -> ../../a", "way_in -> a", "a/up -> .."]
  expect links_that(:loop, paths) == "to_a to_b up"
}

test "a link to nothing is broken" {
  target = each("none", "file/", "file/x", "none/..", "/home/top/none", "to_a/../file")
  expect links_that(:broken, ["file", "link -> {target}", "b/a/", "to_a -> b/a"]) == "link"
}

test "a link that works, or that can't be checked, is left alone" {
  target = each("file", "a", "a/../file", "locked/x", "../other", "/etc/none")
  expect links_that(:ordinary, ["file", "a/", "locked/!", "link -> {target}"]) == "link"
}

test "a link that leads inside a skipped folder isn't checked" {
  target = each("skipped/x", "/home/top/skipped/x/", "skipped/x/../..", "way_in/x", "skipped")
  expect links_that(:ordinary, ["skipped/-", "way_in -> skipped", "link -> {target}"])
    == "link way_in"
}

test "a link that only names a skipped folder on its way is checked" {
  paths: List<Text> = ["skipped/-", "back -> skipped/..", "lost -> skipped/../none"]
  expect links_that(:loop, paths) == "back" and links_that(:broken, paths) == "lost"
}

test "a chain may have forty links, as on Linux" {
  var paths: List<Text> = ["0"]
  for number in 1..=41 { paths.push("{number} -> {number - 1}") }
  expect links_that(:loop, paths) == "41"
}

test "links are judged when the top is the root" {
  var tree = tree_of(["a/file", "good -> /a/file", "up -> ../.."])
  judge(edit tree, "/")
  expect tree.folders[0].entries.map(entry => entry.class()) == [:folder, :link, :looping_link]
}
