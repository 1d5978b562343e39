// Reads a folder and all that's below it into a Tree. It opens only folders, and follows no link.
import file_details
import file_trees { WalkAction, WalkEntry }
import io
import system { Disk, FsError }
import unix { Metadata }
import ./links
import ./tree { Entry, FolderId, Kind, Link, Tree }

// A folder on the way from the top to the entry that's being visited.
type Ancestor { id: FolderId, metadata: Metadata }

type Scan { tree: Tree, ancestors: List<Ancestor>, skipped_names: Set<Text> }
  // Entries are only added to ancestors, so a skipped folder stays empty.
  claim every ancestor in @ancestors { is_unskipped(@tree, ancestor.id) }
  claim @tree.skipped_are_empty()

spec fn is_unskipped(tree: Tree, id: FolderId) -> Bool {
  Int(id) < tree.folders.size and tree.folders[id].obstacle is not some(:skipped)
}

// Fails only if the top can't be read. Any trouble below it is recorded in the tree. `name` is the
// path as the user wrote it. A folder below it that has one of `skipped_names` is left unopened.
pub fn read_tree(path: Path, name: Str, skipped_names: [Text] = []) -> Tree {
  claim never uses files except [files.read]
  claim if succeeds { result.skipped_are_empty() }

  top = io.Folder.open_to_read(path)
  location = match Disk.real_path(path) {
    :ok(absolute) => absolute
    :failed(reason) => fail io.error(path, reason)
  }

  tree = Tree { name }
  ancestor = Ancestor { id: tree.top(), metadata: file_details.metadata_of(top) }
  var scan = Scan { tree, ancestors: [ancestor], skipped_names: Set.of(skipped_names) }
  file_trees.walk_in(top, entry => scan.visit(entry))
  links.judge(edit scan.tree, location, absolute_name(name) else location)
  scan.tree
}

// Makes a path absolute, and keeps any links that it goes through.
fn absolute_name(name: Str) -> Text? {
  if name.starts_with("/") { return name }
  :ok(working) = Disk.real_path(".") else return none
  "{working}/{name}"
}

fn Scan.visit(edit self, entry: WalkEntry) -> WalkAction {
  // Below the top, the walk is never told to open anything that has a skipped name.
  claim if succeeds and result is :enter and entry.depth != 0 {
    not @skipped_names.has(system.decode_file_name(entry.name))
  }

  claim @skipped_names == old @skipped_names

  if entry.event is :leaving(_) { return :skip }
  if entry.depth == 0 {
    if entry.event is :failed(reason) { fail file_trees.error_at(entry, reason) }
    return :enter
  }

  @ancestors.truncate(entry.depth)
  parent = @ancestors[entry.depth - 1].id
  name = system.decode_file_name(entry.name)
  if entry.event is :failed(reason) {
    @record_failure(parent, name, reason)
    return :skip
  }

  @record(parent, name, entry) catch e {
    if e.reason is not :missing { @record_failure(parent, name, e.reason) }
    :skip
  }
}

// An entry that has been removed since its folder was listed is left out.
fn Scan.record(edit self, parent: FolderId, name: Str, entry: WalkEntry) -> WalkAction {
  proved require is_unskipped(@tree, parent)

  metadata = file_trees.metadata_of(entry) else return :skip
  kind: Kind = match metadata.kind {
    :folder => return @record_folder(parent, name, metadata, entry.event is :found(:folder))
    :file => :file
    :link => :link(Link { target: system.decode_file_name(file_trees.link_target_of(entry)) })
    :pipe => :pipe
    :socket => :socket
    :char_device | :block_device => :device
    :unknown => :unknown(:unsupported)
  }

  @tree.add(parent, Entry { name, kind, bytes: if kind is :file { metadata.size } else { 0 } })
  :skip
}

fn Scan.record_folder(
  edit self,
  parent: FolderId,
  name: Str,
  metadata: Metadata,
  was_listed_as_folder: Bool,
) -> WalkAction {
  proved require is_unskipped(@tree, parent)

  // A folder is marked as skipped if it has such a name, and only then.
  claim @tree.folders.size == (old @tree).folders.size + 1
  claim (@tree.folders.last()?.obstacle is some(:skipped)) == @skipped_names.has(name)

  id = @tree.add_folder(parent, name)
  if @skipped_names.has(name) {
    @tree.folders[id].obstacle = :skipped
    return :skip
  }

  // The walk won't enter a folder that has just taken a file's name, which mustn't pass for empty.
  if not was_listed_as_folder {
    @tree.folders[id].obstacle = :failed(:changed)
    return :skip
  }

  if @ancestors.any(ancestor => ancestor.metadata.is_same_file(metadata)) {
    @tree.folders[id].obstacle = :mount_loop
    return :skip
  }

  @ancestors.push(Ancestor { id, metadata })
  :enter
}

// The walk reports a failure either for a folder that it has already found, or in place of an
// entry.
fn Scan.record_failure(edit self, parent: FolderId, name: Str, reason: FsError) {
  proved require is_unskipped(@tree, parent)

  latest = @tree.folders[parent].entries.last()
  if latest is some(entry) and entry.name == name and entry.folder() is some(id) {
    @tree.folders[id].obstacle = :failed(reason)
  } else {
    @tree.add(parent, Entry { name, kind: :unknown(reason) })
  }
}
