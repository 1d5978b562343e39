import server/scenarios
import ./helpers { numbered, tree_of }
import ./main { check_command }

// Compares the folder a with the folder b.
fn difference(paths: [Text], strictness: Strictness = :loose) -> Text {
  survey = Survey(tree_of(paths))
  describe(survey, survey.tree.folders[0].entries[0], survey.tree.folders[0].entries[1], strictness)
}

expect difference(["a/", "b/log"]) == "lacks log"
expect difference(["a/core1", "b/"]) == "adds core1"
expect difference(["a/x", "b/x/"]) == "adds x, lacks x/"
expect difference(["a/f1", "b/f1", "b/f2"]) == "has 1 of f# and not 2"
expect difference(["a/", "b/p", "b/q", "b/r"]) == "lacks p, lacks q, 1 other difference"
expect difference(["a/f1", "b/f2"]) == "numbered differently"
expect difference(["a/d/l -> /x", "b/d/l -> /y"]) == "a link in d/ leads elsewhere"

test "a reason keeps the digit of a file's type, and of nothing else" {
  expect difference(["a/d/s1.mp4", "b/d/s2.mp3"]) == "adds d/s1.mp4, lacks d/s#.mp3"
  expect difference(["a/1.h4", "a/2.h5", "a/3.h5", "b/1.h4", "b/2.h4", "b/3.h5"])
    == "has 1 of #.h4 and not 2, has 2 of #.h5 and not 1"
  expect difference(["a/", "b/film.r00", "b/log.1"]) == "lacks film.r#, lacks log.#"
  expect difference(["a/", "b/s1.mp3/"]) == "lacks s#.mp#/"
}

test "a difference further down comes with its path" {
  expect difference(["a/s1/x", "a/s2/in/", "b/s3/x", "b/s4/in/7.raw"]) == "lacks s2/in/#.raw"
}

test "the folder that lost a file is named, even if that makes it match its neighbor" {
  expect difference(["a/s1/y", "a/s2/y", "b/s1/x", "b/s1/y", "b/s2/y"]) == "lacks s1/x"
  expect difference(["a/s9/y", "a/s10/y", "b/s1/x", "b/s1/y", "b/s2/y"]) == "lacks s9/x"
}

test "a subfolder with no namesake is compared with the one in the same place" with scenarios {
  paths = numbered(3, n => "s/sub{n}")
      .flat_map(sub => ["{sub}/ses1/notes", "{sub}/ses1/scan", "{sub}/ses2/scan"])
    + ["s/sub4/ses9/scan", "s/sub4/ses10/scan"]
  check_command("-n 3 s", paths, """
     1  s/  [! in all: 1 odd one out]  (holds 12 folders and 11 files)
    18  ├─ sub\{1..3}/ ×3  (alike, each holds 2 folders and 3 files)
     5  └─ sub4/  [! odd one out beside 3 like sub1/: lacks ses9/notes]  (holds 2 folders and 2 files)
    """)
}

// Reads one base-4 digit for each of s1 to s3, which is absent, is empty, or holds x or y.
fn subfolders(top: Str, choices: Int) -> List<Text> {
  var paths: List<Text> = ["{top}/"]
  for at in 0..3 {
    choice = choices / 4.pow(at) % 4
    if choice > 0 { paths.push("{top}/s{at + 1}/") }
    if choice > 1 {
      paths.push("{top}/s{at + 1}/{if choice == 2 { "x" } else { "y" }}")
    }
  }

  paths
}

test "what's said to be added or lacking is so, beside the other's folder of that name" {
  for choices in 0..64 * 64 {
    paths = subfolders("a", choices / 64) + subfolders("b", choices % 64)
    for phrase in difference(paths).split_text(", ") {
      (verb, some(path)) = phrase.cut(' ') else panic("a phrase has several words")
      (folder, some("x" | "y")) = path.cut('/') else continue
      expect paths.has("a/{folder}/") and paths.has("a/{path}") == (verb == "adds")
      if paths.has("b/{folder}/") { expect paths.has("b/{path}") == (verb == "lacks") }
    }
  }
}

test "a link that's broken in just one folder isn't said to be both added and lacking" {
  expect difference(["a/last -> none", "a/log", "b/last -> log", "b/log"])
    == "adds last (broken link), lacks last (link)"
}

test "a change from any kind of entry to any other says which is which" {
  kinds: List<Text> = ["x", "x/", "x|", "x -> y", "x -> none", "x -> ."]
  (ours, theirs) = (each(kinds), each(kinds))
  if ours == theirs { return }
  [added, lacking] = difference(["a/y", "b/y", "a/{ours}", "b/{theirs}"])
      .split_text(", ")
      .list()[..]
    else panic("one is added and one is lacking")

  expect added.starts_with("adds x") and lacking.starts_with("lacks x")
  expect added.trim_prefix("adds ") != lacking.trim_prefix("lacks ")
}

test "beside a similar folder, only what has no counterpart is named" {
  expect difference(["a/f1", "b/f1", "b/f2", "b/log"], :similar) == "lacks log"
  expect difference(["a/f1", "a/g1", "a/g2", "b/f1", "b/f2"], :similar) == "has 2 of g# and not 0"
  expect difference(["a/1.mp3", "a/2.mp4", "b/1.mp3", "b/2.mp3"], :similar) == "adds 2.mp4"
  expect difference(["a/d/f1", "a/e/x", "b/d/f1", "b/d/f2", "b/e/"], :similar) == "adds e/x"
  expect difference(
    ["a/l1 -> /x", "a/d/f1", "b/l1 -> /x", "b/l2 -> /y", "b/d/f1", "b/d/f2"],
    :similar,
  ) == "a link leads elsewhere"
}

test "a subfolder with no counterpart is found, however many each side has" {
  expect difference(["a/s1/x", "a/s2/x", "a/s3/", "b/s1/x"], :similar) == "lacks s3/x"
  expect difference(["a/s1/x", "b/s1/x", "b/s2/x", "b/s2/y"], :similar) == "lacks s2/"
  expect difference(["a/s1/x", "a/s2/x", "b/s1/x", "b/s2/x", "b/s2/y"], :similar) == "lacks s2/y"
  expect difference(["a/s1/x", "a/s9/x", "b/s1/x", "b/s2/x", "b/s2/y"], :similar) == "lacks s9/y"
  expect difference(["a/s1/y", "a/s2/x", "a/t/z", "b/s1/x", "b/s2/y", "b/t/"], :similar)
    == "adds t/z"
}

// The different choices that `subfolders` reads, leaving out those for an absent folder.
fn sorts_in(choices: Int) -> Set<Int> {
  Set.of([choices % 4, choices / 4 % 4, choices / 16].filter(choice => choice > 0))
}

test "a reason that's given beside a similar folder is true, and is about a subfolder with no counterpart" {
  for choices in 0..64 * 64 {
    (ours, theirs) = (choices / 64, choices % 64)
    if ours == 0 or theirs == 0 or sorts_in(ours) == sorts_in(theirs) { continue }
    paths = subfolders("a", ours) + subfolders("b", theirs)
    for phrase in difference(paths, :similar).split_text(", ") {
      (verb, some(path)) = phrase.cut(' ') else panic("a phrase has several words")
      (folder, some(name)) = path.cut('/') else panic("both have subfolders")
      expect verb is "adds" | "lacks" and paths.has("a/{path}") == (verb == "adds")
      if paths.has("b/{folder}/") { expect paths.has("b/{path}") == (verb == "lacks") }

      place = 4.pow(Int(folder[1] - '1'))
      expect name.is_empty() == (ours / place % 4 == 0)
      if sorts_in(theirs).has_all(sorts_in(ours)) {
        expect theirs / place % 4 == 0 or not sorts_in(ours).has(theirs / place % 4)
      } else {
        expect not sorts_in(theirs).has(ours / place % 4)
      }
    }
  }
}
