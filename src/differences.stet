// Says in a few words how a folder differs from the ones beside it.
import ./labels
import ./names { are_plain, is_plain }
import ./rows { Survey }
import ./tree { Class, Entry }

const most_differences_named = 2

// Both folders have to have shapes, and different ones. It goes down to a level where the names
// differ.
pub fn describe(survey: Survey, odd: Entry, usual: Entry) -> Text {
  claim is_plain(result)

  if loose_shape(survey, odd) == loose_shape(survey, usual) { return "numbered differently" }
  var path = "", ours = entries_of(survey, odd), theirs = entries_of(survey, usual)
  loop {
    found = name_differences(path, ours, theirs)
    if not found.is_empty() { return abridged(found) }

    inner = unmatched_folders(survey, ours, theirs).first()
      else return "a link {if path.is_empty() { "" } else { "in {path} " }}leads elsewhere"
    counterpart = unmatched_folders(survey, theirs, ours)
        .first_where(folder => names.pattern(folder.name) == names.pattern(inner.name))
      else panic("both have as many folders of each pattern")
    path.add(labels.of_entry(inner))
    ours = entries_of(survey, inner)
    theirs = entries_of(survey, counterpart)
  }
}

fn loose_shape(survey: Survey, entry: Entry) -> Int? { survey.shapes.of(entry)?.loose }

fn entries_of(survey: Survey, folder: Entry) -> [Entry] {
  from survey

  survey.tree.folders[folder.folder() else panic("only folders are compared")].entries
}

// How many entries of one class and pattern each side has.
type Counts { example: read Entry, ours: Int = 0, theirs: Int = 0 }

fn name_differences(path: Str, ours: [Entry], theirs: [Entry]) -> List<Text> {
  claim if is_plain(path) { are_plain(result) }

  var families = Map<(Class, Text), Counts>()
  for entry in ours {
    families.get_or_insert(family(entry), Counts { example: entry }).ours += 1
  }

  for entry in theirs {
    families.get_or_insert(family(entry), Counts { example: entry }).theirs += 1
  }

  var found = List<Text>()
  for _, counts in families {
    if counts.ours != counts.theirs { found.push(phrase(path, counts)) }
  }

  found
}

fn family(entry: Entry) -> (Class, Text) { (entry.class(), names.pattern(entry.name)) }

fn phrase(path: Str, counts: Counts) -> Text {
  claim if is_plain(path) { is_plain(result) }

  pattern = path + labels.of_pattern(counts.example)
  if counts.ours == 0 { return "lacks {pattern}" }
  if counts.ours == 1 and counts.theirs == 0 {
    return "adds {path}{labels.of_entry(counts.example)}"
  }

  "has {counts.ours.with_commas()} of {pattern} and not {counts.theirs.with_commas()}"
}

fn abridged(found: [Text]) -> Text {
  claim if are_plain(found) { is_plain(result) }

  named = found.first_items(most_differences_named).join(", ")
  others = found.size - most_differences_named
  if others > 0 { "{named}, {others.with_noun("other difference")}" } else { named }
}

// Returns our folders that are left once each of theirs has been paired with a like one of ours.
fn unmatched_folders(survey: Survey, ours: [Entry], theirs: [Entry]) -> List<read Entry> {
  from ours

  var spare = Map<(Text, Int), Int>(), unmatched = List<read Entry>()
  for entry in theirs {
    spare.increment((names.pattern(entry.name), loose_shape(survey, entry) else continue))
  }

  for entry in ours {
    edit left =
      spare.get_or_insert((names.pattern(entry.name), loose_shape(survey, entry) else continue), 0)
    if left == 0 { unmatched.push(entry) } else { left -= 1 }
  }

  unmatched
}
