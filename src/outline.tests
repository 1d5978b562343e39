import ./helpers { tree_of }

// Returns each line's name, or "…" for lumped rows, and its count.
fn lines_of(paths: [Text], budget: Budget) -> Text {
  survey = Survey(tree_of(paths))
  plan(survey, budget).lines
    .map(line => "{line.subject.only_row()?.row.first().name else "…"}:{line.tally.entries}")
    .join(" ")
}

test "each extra line shows more, and the biggest folder goes first" {
  paths: List<Text> = ["a/x", "b/p", "b/q", "b/r", "c"]
  expect lines_of(paths, 1) == "top:8"
  expect lines_of(paths, 2) == "top:1 …:7"
  expect lines_of(paths, 3) == "top:1 b:4 …:3"
  expect lines_of(paths, 4) == "top:1 a:2 b:4 c:1"
  expect lines_of(paths, each(8, 9, Int.max_value())) == "top:1 a:1 x:1 b:1 p:1 q:1 r:1 c:1"
}

test "one huge file outranks a few small ones" {
  expect lines_of(["a/x = 1", "a/y = 1", "b = 1", "z = 9000"], 3) == "top:1 z:1 …:4"
}

test "an empty folder takes one line" { expect lines_of([], each(1, 5)) == "top:1" }

test "a lone loop outranks a bigger folder" {
  expect lines_of(["a/p", "a/q", "a/r", "b", "back -> ."], 3) == "top:1 back:1 …:5"
}

test "an outsized folder's bytes weigh once, though its entries weigh once for each folder" {
  (log, disk, lines) =
    each((300, 700, "top:1 cam1:10 z:1 disk:1"), (400, 600, "top:1 cam1:9 log:1 z:2"))
  paths = [1, 2, 3, 4].map(n => "cam{n}/log") + ["cam5/log = {log}", "z/disk = {disk}"]
  expect lines_of(paths, 4) == lines
}

test "the bytes in an outsized folder's subfolders weigh once" {
  paths = [1, 2, 3, 4, 5].map(n => "cam{n}/a/log = {if n == 5 { 300 } else { 0 }}")
  expect lines_of(paths + ["z/a", "z/b/disk = 700", "z/b/x"], 5) == "top:1 cam1:13 a:2 z:1 …:4"
}
