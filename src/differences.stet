// Says in a few words how a folder differs from the ones beside it.
import ./labels
import ./likeness { Strictness }
import ./names { are_plain, is_plain }
import ./survey { Survey }
import ./tree { Class, Entry }

const most_differences_named = 2

// Both folders have to have shapes, and different ones. It goes down to a level where the names
// differ. Beside similar folders, how many there are of something is no difference.
pub fn describe(survey: Survey, odd: Entry, usual: Entry, strictness: Strictness) -> Text {
  claim is_plain(result)

  if loose_shape(survey, odd) == loose_shape(survey, usual) { return "numbered differently" }
  var path = "", ours = entries_of(survey, odd), theirs = entries_of(survey, usual)
  loop {
    found = name_differences(path, ours, theirs, strictness)
    if not found.is_empty() { return abridged(found) }

    pair = if strictness is :similar {
      dissimilar_subfolders(survey, ours, theirs)
    } else {
      unlike_subfolders(survey, ours, theirs)
    }

    Pair { inner, model } =
      pair else return "a link {if path.is_empty() { "" } else { "in {path} " }}leads elsewhere"
    folder = inner else return "lacks {path}{labels.of_entry(model)}"
    path.add(labels.of_entry(folder))
    ours = entries_of(survey, folder)
    theirs = entries_of(survey, model)
  }
}

fn loose_shape(survey: Survey, entry: Entry) -> Int? { survey.shapes.of(entry)?.loose }

fn entries_of(survey: Survey, folder: Entry) -> [Entry] {
  from survey

  survey.tree.folders[folder.folder() else panic("only folders are compared")].entries
}

// What entries have to share to be counted together.
data Heading { class: Class, pattern: Text, type_digit: u8? }

// How many entries each side has under one heading.
type Counts { example: read Entry, ours: Int = 0, theirs: Int = 0 }

fn name_differences(
  path: Str,
  ours: [Entry],
  theirs: [Entry],
  strictness: Strictness,
) -> List<Text> {
  claim if is_plain(path) { are_plain(result) }

  var by_heading = Map<Heading, Counts>()
  for entry in ours {
    by_heading.get_or_insert(heading_of(entry), Counts { example: entry }).ours += 1
  }

  for entry in theirs {
    by_heading.get_or_insert(heading_of(entry), Counts { example: entry }).theirs += 1
  }

  var found = List<Text>()
  for heading, counts in by_heading {
    if counts.ours == counts.theirs { continue }
    if strictness is :similar and counts.ours > 0 and counts.theirs > 0 { continue }

    // Only a folder's label shows its class.
    is_ambiguous = heading.class is not :folder
      and Class.all.count(
        class => class is not :folder and by_heading.has(Heading { ..heading, class })
      ) > 1
    found.push(phrase(path, counts, if is_ambiguous { " ({heading.class.singular})" } else { "" }))
  }

  found
}

fn heading_of(entry: Entry) -> Heading {
  Heading {
    class: entry.class(),
    pattern: names.pattern(entry.name),
    type_digit: entry.type_digit(),
  }
}

fn phrase(path: Str, counts: Counts, remark: Str) -> Text {
  claim if is_plain(path) and is_plain(remark) { is_plain(result) }

  pattern = path + labels.of_pattern(counts.example) + remark
  if counts.ours == 0 { return "lacks {pattern}" }
  if counts.ours == 1 and counts.theirs == 0 {
    return "adds {path}{labels.of_entry(counts.example)}{remark}"
  }

  "has {counts.ours.with_commas()} of {pattern} and not {counts.theirs.with_commas()}"
}

fn abridged(found: [Text]) -> Text {
  claim if are_plain(found) { is_plain(result) }

  named = found.first_items(most_differences_named).join(", ")
  others = found.size - most_differences_named
  if others > 0 { "{named}, {others.with_noun("other difference")}" } else { named }
}

// One of our subfolders, if there's one left, and the one of theirs to compare it with.
type Pair { inner: read Entry?, model: read Entry }

// Returns the first of our folders that's unlike the one that it faces, and that one. Both sides
// have to have as many folders of each pattern.
fn unlike_subfolders(survey: Survey, ours: [Entry], theirs: [Entry]) -> Pair? {
  from ours, theirs

  for facing in line_up(ours, theirs) {
    model = facing.opposite else panic("both sides have as many folders of each pattern")
    if loose_shape(survey, facing.folder) != loose_shape(survey, model) {
      return Pair { inner: facing.folder, model }
    }
  }

  none
}

// Finds a subfolder that's similar to none that's named like it on the other side, trying ours
// first. Both sides have to have folders of the same patterns.
fn dissimilar_subfolders(survey: Survey, ours: [Entry], theirs: [Entry]) -> Pair? {
  from ours, theirs

  if first_unmatched(survey, ours, theirs) is some(facing) {
    model = facing.opposite else first_named_like(facing.folder, theirs)
    return Pair { inner: facing.folder, model }
  }

  facing = try first_unmatched(survey, theirs, ours)
  Pair { inner: facing.opposite, model: facing.folder }
}

fn first_unmatched(survey: Survey, entries: [Entry], others: [Entry]) -> Facing? {
  from entries, others

  keys = Set.of(others.filter_map(entry => counterpart_key(survey, entry)))
  line_up(entries, others).first_where(
    facing => counterpart_key(survey, facing.folder) is some(key) and not keys.has(key)
  )
}

// Two folders are counterparts if they have the same key.
fn counterpart_key(survey: Survey, entry: Entry) -> (Int, Text)? {
  ((try survey.shapes.of(entry)).similar, names.pattern(entry.name))
}

// Returns the first by name of the folders that are named the same as this one but for numbers.
fn first_named_like(folder: Entry, entries: [Entry]) -> read Entry {
  from entries

  pattern = names.pattern(folder.name)
  family = folders_among(entries).filter(each => names.pattern(each.name) == pattern)
  family.min_by(each => names.order(each.name)) else panic("both sides have the same patterns")
}

// A folder, and the one on the other side that it faces, if there's one left.
type Facing { folder: read Entry, opposite: read Entry? }

// Has each folder among `entries` face the one among `others` that has its name, or else the one
// that's in the same place among the rest of its pattern. They're in order of pattern, and in each,
// those with no namesake come first.
fn line_up(entries: [Entry], others: [Entry]) -> List<Facing> {
  from entries, others

  var folders = folders_among(entries)
  own_names = Set.of(folders.map(folder => folder.name[..]))
  var namesakes = Map<Text, read Entry>(), spare = List<read Entry>()
  for other in folders_among(others) {
    if own_names.has(other.name) { namesakes[other.name] = other } else { spare.push(other) }
  }

  // Each pattern's are taken from the end of its list, so the first by name goes there.
  spare.sort_by(other => names.order(other.name))
  var spare_by_pattern = spare.reversed().group_by(other => names.pattern(other.name))

  folders.sort_by(
    folder => (names.pattern(folder.name), namesakes.has(folder.name), names.order(folder.name))
  )

  var line = List<Facing>()
  for folder in folders {
    opposite =
      namesakes.get(folder.name) else spare_by_pattern.get(names.pattern(folder.name))?.pop()
    line.push(Facing { folder, opposite })
  }

  line
}

fn folders_among(entries: [Entry]) -> List<read Entry> {
  from entries

  var folders = List<read Entry>()
  for entry in entries {
    if entry.kind is :folder(_) { folders.push(entry) }
  }

  folders
}
