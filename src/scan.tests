import system { FakeDisk }

with Fs, Disk, FileInfo, FileControl = FakeDisk.new()

fn make_files(paths: [Str]) {
  for path in paths { Fs.files["top/{path}"] = copy "abc".bytes }
}

test "each kind of entry is recorded, and a link isn't followed" {
  make_files(["a/file"])
  file_details.make_symlink("a", "top/link")
  file_details.make_pipe("top/pipe", 0o600)
  tree = read_tree("top", "top")

  expect tree.entry_count() == 5
  expect tree.folders[0].entries[1].kind == :link(Link { target: "a" })
  expect tree.folders[0].entries[2].kind == :pipe
  expect tree.folders[1].entries == [Entry { name: "file", kind: :file, bytes: 3 }]
}

test "a locked folder is recorded, and the scan goes on" {
  make_files(["a/hidden", "b/seen"])
  file_details.chmod("top/a", each(0, 0o300))
  tree = read_tree("top", "top")

  expect tree.folders[1].obstacle == :failed(:denied) and tree.folders[1].entries.is_empty()
  expect tree.folders[2].obstacle is none and tree.entry_count() == 4
}

test "the names in a folder that can be listed but not entered are still counted" {
  make_files(["a/file", "a/inner/hidden"])
  file_details.chmod("top/a", 0o400)

  expect read_tree("top", "top").folders[1].entries == [
    Entry { name: "file", kind: :unknown(:denied) },
    Entry { name: "inner", kind: :unknown(:denied) },
  ]
}

test "a top that's locked, missing or a file is refused" {
  make_files(["a/file", "file"])
  file_details.chmod("top/a", each(0, 0o300))

  expect read_tree("top/a", "a") fails io.Error { reason: :denied, .. }
  expect read_tree("top/none", "none") fails io.Error { reason: :missing, .. }
  expect read_tree("top/file", "file") fails io.Error { reason: :not_folder, .. }
}

test "a folder that's mounted inside itself isn't entered" {
  make_files(["again/file"])
  FileInfo.stat.answer_next(:ok(try file_details.metadata("top", false)))
  tree = read_tree("top", "top")

  expect tree.folders[1].obstacle == :mount_loop and tree.entry_count() == 2
}

test "whichever call to the disk fails, nothing is silently left out or counted twice" {
  make_files(["a/b/file", "a/file", "c/file", "file"])
  file_details.make_symlink("a", "top/link")
  Fs.failing_calls = [each(0..50)]
  tree = read_tree("top", "top") catch _ { return }
  shows_trouble = tree.folders.any(
    folder => folder.obstacle is not none or folder.entries.any(entry => entry.kind is :unknown(_))
  )

  expect tree.entry_count() == 9 or (shows_trouble and tree.entry_count() < 9)
}

test "links are judged from where the top really is, even if it's named by a link" {
  make_files(["file"])
  file_details.make_symlink("/here/top", "top/again")
  file_details.make_symlink("top", "alias")

  expect read_tree(each("top", "alias"), "top").folders[0].entries[0].class() == :looping_link
}

test "a skipped folder is never listed or looked into, even if it's locked" {
  make_files(["a/git/hidden/file", "a/seen", "git/hidden"])
  file_details.chmod("top/git", each(0o700, 0o400, 0))
  tree = read_tree("top", "top", ["git", "hidden"])

  expect tree.folders.map(folder => folder.obstacle) == [none, none, :skipped, :skipped]
  expect tree.entry_count() == 5

  // It opens the top and a/, and lists the top by another call.
  expect Disk.open.calls.size == 2 and FileInfo.read_folder.calls.size == 1
}

test "a folder that's mounted inside itself is just skipped, if it has such a name" {
  make_files(["again/file"])
  FileInfo.stat.answer_next(:ok(try file_details.metadata("top", false)))

  expect read_tree("top", "top", ["again"]).folders[1].obstacle == :skipped
}

test "the top, a file, a link and a name that's only close are never skipped" {
  make_files(["a/git", "Git/file", "gits/file", "b/file"])
  file_details.make_symlink("../a", "top/b/git")

  expect read_tree("top", "top", ["top", "git", "g*", "gi", ".", ".."]) == read_tree("top", "top")
}

test "whichever call to the disk fails, nothing in a skipped folder is recorded" {
  make_files(["a/git/hidden", "git/hidden", "z/file"])
  Fs.failing_calls = [each(0..30)]
  tree = read_tree("top", "top", ["git"]) catch _ { return }

  expect tree.folders.all(folder => folder.entries.all(entry => entry.name != "hidden"))
}
