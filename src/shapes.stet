// Decides which folders have the same structure: the same names, kinds and link targets, all the
// way down. Whole listings are compared, and not hashes, so no two can match by chance.
part proofs/shapes

import ./likeness {
  Strictness, are_alike, are_similar, compared, have_counterparts, match_down_to, pair_off,
  type_digit,
}
import ./names
import ./tree { Class, Entry, Folder, FolderId, Tree, are_among }

// Two folders have the same `exact` if they match, and the same `loose` if they match once the
// numbers in their names are blanked out. They have the same `similar` if they match once repeats
// are dropped too. Their files' types have to match for all three.
pub data Shape { exact: Int, loose: Int, similar: Int }

pub fn Shape.id(self, strictness: Strictness) -> Int {
  match strictness {
    :exact => @exact
    :loose => @loose
    :similar => @similar
  }
}

// A folder has no shape if anything in or below it couldn't be read, or was skipped.
pub type Shapes { by_folder: SideTable<FolderId, Shape?> }

pub spec fn Shapes.are_true_of(self, tree: Tree) -> Bool {
  opaque

  is_sound(@by_folder.items, tree, :exact)
    and is_sound(@by_folder.items, tree, :loose)
    and is_sound(@by_folder.items, tree, :similar)
}

// Both are folders that have a shape, and it's the same one.
pub spec fn Shapes.agree(self, a: Entry, b: Entry, strictness: Strictness) -> Bool {
  shape_in(@by_folder.items, a) is some(ours)
    and shape_in(@by_folder.items, b) is some(theirs)
    and ours.id(strictness) == theirs.id(strictness)
}

pub spec fn Shapes.similar_id(self, entry: Entry) -> Int? {
  shape_in(@by_folder.items, entry)?.similar
}

// The folders may share a row, since there's only one, or they all have one loose shape.
pub spec fn Shapes.may_fold(self, group: [read Entry]) -> Bool {
  group.size <= 1 or every a in group {
    every b in group { @agree(a, b, :loose) }
  }
}

pub proof fn same_shape_is_alike(
  shapes: Shapes,
  tree: Tree,
  a: Entry,
  b: Entry,
  strictness: Strictness,
) {
  require shapes.are_true_of(tree), shapes.agree(a, b, strictness), strictness is not :similar
  claim are_alike(tree, a, b, strictness)

  prove every levels: Int { match_down_to(tree, a, b, strictness, levels) } by {
    shapes_match(shapes.by_folder.items, tree, a, b, strictness, levels)
  }
}

pub proof fn same_shape_is_similar(shapes: Shapes, tree: Tree, a: Entry, b: Entry) {
  require shapes.are_true_of(tree), shapes.agree(a, b, :similar)
  claim are_similar(tree, a, b)

  prove every levels: Int { match_down_to(tree, a, b, :similar, levels) } by {
    shapes_match(shapes.by_folder.items, tree, a, b, :similar, levels)
  }
}

// All that matters about an entry. `inner` is a folder's shape.
data Part { name: Text, type_digit: u8?, class: Class, target: Text = "", inner: Int = 0 }

// Gives each different listing a number of its own.
type Catalog { ids: Map<List<Part>, Int> = Map() }
  claim every _, id in @ids { id < @ids.size }
  claim every a, a_id in @ids {
    every b, b_id in @ids { (a_id == b_id) == (a == b) }
  }

fn Catalog.id_of(edit self, take listing: List<Part>) -> Int {
  claim @ids.get(old listing) == result
  claim every known, id in old @ids { @ids.get(known) == id }

  if @ids.get(listing) is some(id) { return id }
  id = @ids.size
  @ids[listing] = id
  id
}

pub fn Shapes.new(tree: Tree) -> Shapes {
  claim result.are_true_of(tree)

  var shapes = Shapes { by_folder: SideTable<FolderId, Shape?>.filled(tree.folders, none) }
  var catalog = Catalog {}
  for at in reverse 0..tree.folders.size {
    // Each shape so far is the catalog's number for its folder's listing, and is only set once.
    invariant catalog.explains_all(shapes.by_folder.items, tree, :exact)
    invariant catalog.explains_all(shapes.by_folder.items, tree, :loose)
    invariant catalog.explains_all(shapes.by_folder.items, tree, :similar)
    invariant every earlier in 0..at { shapes.by_folder.items[earlier] is none }

    id = FolderId.at(tree.folders, at)
    folder = tree.folders[id]
    if folder.obstacle is not none { continue }
    exact = shapes.listing(folder.entries, :exact) else continue
    loose = shapes.listing(folder.entries, :loose) else continue
    similar = shapes.listing(folder.entries, :similar) else continue
    spec before = catalog
    shape = Shape {
      exact: catalog.id_of(exact),
      loose: catalog.id_of(loose),
      similar: catalog.id_of(similar),
    }

    proof one_more_shape(before, catalog, shapes.by_folder.items, tree, at, shape, :exact)
    proof one_more_shape(before, catalog, shapes.by_folder.items, tree, at, shape, :loose)
    proof one_more_shape(before, catalog, shapes.by_folder.items, tree, at, shape, :similar)
    shapes.by_folder[id] = shape
  }

  // The catalog never gives two listings one number, so equal shapes have equal listings.
  proof explained_is_sound(catalog, shapes.by_folder.items, tree, :exact)
  proof explained_is_sound(catalog, shapes.by_folder.items, tree, :loose)
  proof explained_is_sound(catalog, shapes.by_folder.items, tree, :similar)
  shapes
}

// Returns none for anything but a folder that was read in full.
pub fn Shapes.of(self, entry: Entry) -> Shape? { @by_folder[try entry.folder()] }

fn Shapes.listing(self, entries: [Entry], strictness: Strictness) -> List<Part>? {
  claim if result is some(parts) { lists(parts, @by_folder.items, entries, strictness) }

  var parts = List<Part>()
  for at, entry in entries {
    invariant if strictness is :similar {
      have_same_items(
        parts.map(part => part.gist()),
        gists_of(@by_folder.items, entries[..at], strictness),
      )
    } else {
      parts.map(part => part.gist()) == gists_of(@by_folder.items, entries[..at], strictness)
    }

    var part = Part {
      name: spelling(entry.name, strictness),
      type_digit: entry.type_digit(),
      class: entry.class(),
    }

    match entry.kind {
      :folder(_) => part.inner = (try @of(entry)).id(strictness)
      :link(link) => part.target = spelling(link.target, strictness)
      :unknown(_) => return none
      :file | :pipe | :socket | :device => {}
    }

    // Most repeats are neighbors, so this saves holding and sorting them.
    if strictness is :similar and parts.last() == part { continue }
    parts.push(part)
  }

  spec unsorted = parts
  parts.sort_by(
    part => (part.name[..], part.type_digit else 0, Int(part.class), part.target[..], part.inner)
  )
  proof permutation_map(parts, unsorted, part => part.gist())
  if strictness is :similar { parts.dedup() }
  parts
}

fn spelling(name: Str, strictness: Strictness) -> Text {
  claim result.bytes == compared(name.bytes, strictness)

  if strictness is :exact { name } else { names.pattern(name) }
}

// Sorts sibling folders into groups that can be shown as one, each in the order given.
pub fn Shapes.groups(self, folders: [read Entry]) -> List<List<read Entry>> {
  from folders
  claim every group in result { are_among(group, folders) and @may_fold(group) }

  var groups = List<List<read Entry>>(), by_shape = Map<Int, List<read Entry>>()
  for folder in folders {
    invariant every id, group in by_shape {
      are_among(group, folders)
        and every member in group { shape_in(@by_folder.items, member)?.loose == id }
    }

    if @of(folder) is some(shape) {
      by_shape.get_or_insert(shape.loose, []).push(folder)
    } else {
      groups.push([folder])
    }
  }

  for _, group in by_shape { groups.append(@set_copies_apart(group)) }

  groups
}

// If most of a group are exact copies, then the others' numbers matter, and mustn't be folded away.
fn Shapes.set_copies_apart(self, group: [read Entry]) -> List<List<read Entry>> {
  from group
  claim every part in result { are_among(part, group) }

  var counts = Map<Int?, Int>()
  for folder in group { counts.increment(@of(folder)?.exact) }
  var copies = List<read Entry>(), others = List<read Entry>()
  for folder in group {
    is_in_majority = 2 * counts[@of(folder)?.exact] > group.size
    if is_in_majority { copies.push(folder) } else { others.push(folder) }
  }

  [copies, others].filter(part => not part.is_empty())
}

// Sorts sibling folders into groups of similar ones, each in the order given. It leaves out those
// that weren't read in full.
pub fn Shapes.similar_groups(self, folders: [read Entry]) -> List<List<read Entry>> {
  from folders

  folders
    .filter(folder => @of(folder) is not none)
    .group_by(folder => @of(folder)?.similar)
    .values()
}

// Says how closely a group from `groups` matches.
pub fn Shapes.likeness(self, group: [read Entry]) -> Strictness {
  proved require group.size != 1 and @may_fold(group)
  claim result is not :similar
  claim every a in group {
    every b in group { @agree(a, b, result) }
  }

  if group.all(folder => @of(folder) == @of(group[0])) { :exact } else { :loose }
}
