// Why folders with the same shape are alike, or similar. Each shape is the catalog's number for the
// folder's listing, so equal shapes have equal listings, whose subfolders have equal shapes in
// turn.
part of shapes

// A Part, in terms that a proof can build from an entry.
spec data Gist { name: List<u8>, type_digit: u8?, class: Class, target: List<u8>, inner: Int }

spec fn Part.gist(self) -> Gist {
  Gist {
    name: @name.bytes,
    type_digit: @type_digit,
    class: @class,
    target: @target.bytes,
    inner: @inner,
  }
}

spec fn shape_in(known: [Shape?], entry: Entry) -> Shape? {
  if entry.kind is :folder(id) and Int(id) < known.size { known[Int(id)] } else { none }
}

spec fn gist_of(known: [Shape?], entry: Entry, strictness: Strictness) -> Gist {
  Gist {
    name: compared(entry.name.bytes, strictness),
    type_digit: type_digit(entry),
    class: entry.class(),
    target: if entry.kind is :link(link) { compared(link.target.bytes, strictness) } else { [] },
    inner: if shape_in(known, entry) is some(shape) { shape.id(strictness) } else { 0 },
  }
}

spec fn gists_of(known: [Shape?], entries: [Entry], strictness: Strictness) -> [Gist] {
  entries.map(entry => gist_of(known, entry, strictness))
}

spec fn are_read(known: [Shape?], entries: [Entry]) -> Bool {
  every entry in entries {
    entry.kind is not :unknown(_)
      and (entry.kind is not :folder(_) or shape_in(known, entry) is not none)
  }
}

// For similar folders, it doesn't matter how often a gist is there.
spec fn are_same(ours: [Gist], theirs: [Gist], strictness: Strictness) -> Bool {
  if strictness is :similar { have_same_items(ours, theirs) } else { is_permutation(ours, theirs) }
}

spec fn have_same_items(ours: [Gist], theirs: [Gist]) -> Bool {
  (every gist in ours { theirs.has(gist) }) and every gist in theirs { ours.has(gist) }
}

spec fn lists(parts: [Part], known: [Shape?], entries: [Entry], strictness: Strictness) -> Bool {
  are_read(known, entries)
    and are_same(parts.map(part => part.gist()), gists_of(known, entries, strictness), strictness)
}

spec fn Catalog.explains(
  self,
  known: [Shape?],
  folder: Folder,
  shape: Shape,
  strictness: Strictness,
) -> Bool {
  folder.obstacle is none and any parts, id in @ids {
    id == shape.id(strictness) and lists(parts, known, folder.entries, strictness)
  }
}

spec fn Catalog.explains_all(self, known: [Shape?], tree: Tree, strictness: Strictness) -> Bool {
  known.size == tree.folders.size and every at in 0..known.size {
    if known[at] is some(shape) { @explains(known, tree.folders[at], shape, strictness) }
  }
}

// Folders with one shape were read in full, and have the same gists.
spec fn is_sound(known: [Shape?], tree: Tree, strictness: Strictness) -> Bool {
  known.size == tree.folders.size and every a in 0..known.size {
    every b in 0..known.size {
      if known[a] is some(ours)
          and known[b] is some(theirs)
          and ours.id(strictness) == theirs.id(strictness) {
        tree.folders[a].obstacle is none
          and are_read(known, tree.folders[a].entries)
          and are_same(
            gists_of(known, tree.folders[a].entries, strictness),
            gists_of(known, tree.folders[b].entries, strictness),
            strictness,
          )
      }
    }
  }
}

// A listing only names folders that have shapes, so giving another one a shape doesn't change it.
proof fn listing_is_kept(
  known: [Shape?],
  at: Int,
  shape: Shape,
  entries: [Entry],
  strictness: Strictness,
) {
  require 0 <= at < known.size, known[at] is none, are_read(known, entries)
  claim are_read(known.with_item_at(at, some(shape)), entries)
  claim gists_of(known.with_item_at(at, some(shape)), entries, strictness)
    == gists_of(known, entries, strictness)
}

proof fn one_more_shape(
  before: Catalog,
  after: Catalog,
  known: [Shape?],
  tree: Tree,
  at: Int,
  shape: Shape,
  strictness: Strictness,
) {
  require before.explains_all(known, tree, strictness), 0 <= at < known.size, known[at] is none
  require every parts, id in before.ids { after.ids.get(parts) == id }
  require after.explains(known, tree.folders[at], shape, strictness)
  claim after.explains_all(known.with_item_at(at, some(shape)), tree, strictness)

  now = known.with_item_at(at, some(shape))
  prove every i in 0..known.size {
    if now[i] is some(each) { after.explains(now, tree.folders[i], each, strictness) }
  } by {
    if now[i] is some(each) {
      listing_is_kept(known, at, shape, tree.folders[i].entries, strictness)
    }
  }
}

proof fn explained_is_sound(catalog: Catalog, known: [Shape?], tree: Tree, strictness: Strictness) {
  require catalog.explains_all(known, tree, strictness)
  claim is_sound(known, tree, strictness)
}

proof fn shapes_match(
  known: [Shape?],
  tree: Tree,
  a: Entry,
  b: Entry,
  strictness: Strictness,
  levels: Int,
) {
  require is_sound(known, tree, strictness)
  require shape_in(known, a) is some(ours)
    and shape_in(known, b) is some(theirs)
    and ours.id(strictness) == theirs.id(strictness)
  decreases (max(levels, 0), 0)
  claim match_down_to(tree, a, b, strictness, levels)

  if levels > 0 and a.kind is :folder(a_id) and b.kind is :folder(b_id) {
    (a_entries, b_entries) = (tree.folders[Int(a_id)].entries, tree.folders[Int(b_id)].entries)
    if strictness is :similar {
      // Each side's entries need counterparts on the other.
      gists_have_counterparts(known, tree, a_entries, b_entries, levels - 1)
      gists_have_counterparts(known, tree, b_entries, a_entries, levels - 1)
    } else {
      gists_pair_off(known, tree, a_entries, b_entries, strictness, levels - 1)
    }
  }
}

proof fn gists_have_counterparts(
  known: [Shape?],
  tree: Tree,
  ours: [Entry],
  theirs: [Entry],
  levels: Int,
) {
  require is_sound(known, tree, :similar), are_read(known, ours), are_read(known, theirs)
  require every gist in gists_of(known, ours, :similar) {
    gists_of(known, theirs, :similar).has(gist)
  }

  decreases (max(levels, 0), ours.size)
  claim have_counterparts(tree, ours, theirs, levels)

  if ours.last() is some(last) {
    gist = gist_of(known, last, :similar)
    at = gists_of(known, theirs, :similar).find_where(each => each == gist) else 0
    if last.kind is :folder(_) {
      shapes_match(known, tree, last, theirs[at], :similar, levels)
    }

    gists_have_counterparts(known, tree, ours[..ours.size - 1], theirs, levels)
  }
}

proof fn gists_pair_off(
  known: [Shape?],
  tree: Tree,
  ours: [Entry],
  theirs: [Entry],
  strictness: Strictness,
  levels: Int,
) {
  require is_sound(known, tree, strictness), are_read(known, ours), are_read(known, theirs)
  require is_permutation(gists_of(known, ours, strictness), gists_of(known, theirs, strictness))
  decreases (max(levels, 0), ours.size)
  claim pair_off(tree, ours, theirs, strictness, levels)

  (our_gists, their_gists) =
    (gists_of(known, ours, strictness), gists_of(known, theirs, strictness))
  if ours.last() is some(last) {
    rest = ours[..ours.size - 1]
    at = partner(our_gists, their_gists)
    prove gist_of(known, last, strictness) == gist_of(known, theirs[at], strictness)
    if last.kind is :folder(_) {
      shapes_match(known, tree, last, theirs[at], strictness, levels)
    }

    gists_pair_off(known, tree, rest, theirs.without(at), strictness, levels)
  }
}

// Where the last of ours is among theirs.
spec fn partner(ours: [Gist], theirs: [Gist]) -> Int {
  require ours.size > 0, is_permutation(ours, theirs)
  claim 0 <= result < theirs.size and theirs[result] == ours[ours.size - 1] by {
    permutation_has_same_items(ours, theirs)
  }

  claim is_permutation(ours[..ours.size - 1], theirs.without(result))

  theirs.find_where(gist => gist == ours[ours.size - 1]) else 0
}
