// Finds the odd ones out, which are only odd because of what's around them. The rules are in the
// order that NOTES.md gives them. A family is the siblings whose names have one pattern.
import ./counting { are_few, median_of }
import ./names
import ./rows { Row, only_marks_differ }
import ./shapes { Shapes }
import ./survey { Survey }
import ./tree { Entry, are_among }

// n odd ones need a crowd of this many times n². Most folders mix a few types of file, so a file
// needs a far bigger one.
const folder_factor = 3
const file_factor = 20

// Over this many times the median number of entries is far more than usual, and under that share of
// it far less.
const size_factor = 4

// The usual entries that an odd one stands out from.
pub data Crowd { first: read Entry, size: Int }

pub type Standout =
  | other_structure(Crowd)          // folders beside alike ones
  | dissimilar(Crowd)               // folders beside similar ones
  | other_size(Crowd, median: Int)  // folders that hold far more or fewer entries than similar ones
  | other_type(Crowd)               // files

// Alike folders that may share a row, and how they stand out, if they do.
pub data Cohort { members: List<read Entry>, standout: Standout? }

pub spec fn Cohort.is_from(self, group: [read Entry]) -> Bool {
  @members.size <= group.size and are_among(@members, group)
}

// Judges one folder's subfolders, which are in order of name, and whose alike ones are in `groups`.
// One of run1 to run9 can stand out from the others, however varied its siblings are. It's then set
// apart from any that it happens to match.
pub fn among_folders(
  groups: [List<read Entry>],
  folders: [read Entry],
  survey: Survey,
) -> List<Cohort> {
  from groups, folders
  claim every cohort in result {
    any group in groups { cohort.is_from(group) }
  }

  verdicts = judge(groups, folders, survey)
  var cohorts = List<Cohort>()
  for group in groups {
    // Alike folders that are odd in one scope are odd by one rule, so the first speaks for all.
    parts = group.group_by(folder => verdicts.get(folder.name)?.scope)
    prove every _, members in parts { members.size <= group.size and are_among(members, group) }
    for _, members in parts {
      cohorts.push(Cohort { members, standout: verdicts.get(members[0].name)?.standout })
    }
  }

  cohorts
}

// Which of the siblings a rule counts.
type Scope = family(pattern: Text) | all_siblings

type Verdict { standout: Standout, scope: Scope }

// Returns the verdict on each odd folder, by its name.
fn judge(alike: [List<read Entry>], folders: [read Entry], survey: Survey) -> Map<Text, Verdict> {
  from alike, folders

  // Rule 1: a few beside a crowd of alike folders.
  var verdicts = Map<Text, Verdict>()
  for scope, counted in by_scope(alike, folders, survey.shapes) {
    (odd, crowd) = few_beside_crowd(counted.groups, counted.unread, survey.shapes) else continue
    record(edit verdicts, odd, Verdict { standout: :other_structure(crowd), scope })
  }

  if not survey.finds_series { return verdicts }

  // Rule 2: a few beside a crowd of similar folders.
  similar = by_scope(survey.shapes.similar_groups(folders), folders, survey.shapes)
  for scope, counted in similar {
    (odd, crowd) = few_beside_crowd(counted.groups, counted.unread, survey.shapes) else continue
    record(edit verdicts, odd, Verdict { standout: :dissimilar(crowd), scope })
  }

  // Rule 3: a few that hold far more or less than the similar folders in their family.
  for scope, counted in similar {
    if scope is :all_siblings { continue }
    for group in counted.groups {
      (odd, standout) = odd_sizes(group, survey) else continue
      record(edit verdicts, odd, Verdict { standout, scope })
    }
  }

  verdicts
}

// A folder that's already odd keeps its first verdict.
fn record(edit verdicts: Map<Text, Verdict>, odd: [read Entry], take verdict: Verdict) {
  for folder in odd { _ = verdicts.get_or_insert(folder.name, verdict) }
}

// The folders in one scope. `unread` counts those that weren't read in full, which are in no group.
type Counted { groups: List<List<read Entry>> = [], unread: Int = 0 }

// Returns what each family has of these groups of `folders`, and then what all the siblings have.
fn by_scope(
  groups: [List<read Entry>],
  folders: [read Entry],
  shapes: Shapes,
) -> Map<Scope, Counted> {
  from groups

  var scopes = Map<Scope, Counted>(), all = Counted {}
  for group in groups {
    if shapes.of(group[0]) is none { continue }
    all.groups.push(group)
    for scope, members in take group.group_by(folder => family_scope(folder)) {
      scopes.get_or_insert(scope, Counted {}).groups.push(members)
    }
  }

  for folder in folders {
    if shapes.of(folder) is not none { continue }
    all.unread += 1
    if edit scopes.get(family_scope(folder)) is some(counted) { counted.unread += 1 }
  }

  scopes[:all_siblings] = all
  scopes
}

fn family_scope(folder: Entry) -> Scope { :family(names.pattern(folder.name)) }

// The 3n² rule. Returns the odd folders, if there are any, and their crowd.
fn few_beside_crowd(
  groups: [List<read Entry>],
  unread: Int,
  shapes: Shapes,
) -> (List<read Entry>, Crowd)? {
  from groups

  if groups.size < 2 { return none }
  crowd = try find_crowd(groups, unread, shapes)
  odd = try outliers(groups.map(group => group.size), crowd.size, folder_factor)
  (odd.flat_map(at => groups[at]), crowd)
}

// Returns the largest group, or the first by name if there's a tie, if it's fit to be a crowd.
fn find_crowd(groups: [List<read Entry>], unread: Int, shapes: Shapes) -> Crowd? {
  from groups

  largest = try groups.min_by(group => (-group.size, names.order(group[0].name)))

  // Where quantities vary, some folders are alike by chance. So it has to be at least three
  // quarters of those that are similar to it, as a group of similar ones always is.
  shape = shapes.of(largest[0])?.similar
  similar = groups.sum(group => if shapes.of(group[0])?.similar == shape { group.size } else { 0 })
  if 4 * largest.size < 3 * similar { return none }

  // The folders that weren't read in full could be a crowd of their own.
  if largest.size <= unread { return none }
  Crowd { first: largest[0], size: largest.size }
}

// Given the sizes of some groups, returns the positions of those that are tiny beside a crowd, if
// they're few in all.
fn outliers(sizes: [Int], crowd: Int, factor: Int) -> List<Size>? {
  var tiny = List<Size>()
  for at, size in sizes {
    if are_few(size, crowd, factor) { tiny.push(at) }
  }

  if are_few(tiny.sum(at => sizes[at]), crowd, factor) { tiny } else { none }
}

// Returns the folders that hold far more or fewer entries than the rest, if they're few.
fn odd_sizes(folders: [read Entry], survey: Survey) -> (List<read Entry>, Standout)? {
  from folders

  sizes = folders.map(folder => survey.inside(folder).entries)
  median = median_of(sizes)
  var odd = List<read Entry>(), others = List<read Entry>()
  for at, folder in folders {
    is_far = size_factor * sizes[at] < median or sizes[at] > size_factor * median
    if is_far { odd.push(folder) } else { others.push(folder) }
  }

  if not are_few(odd.size, others.size, folder_factor) { return none }
  (odd, :other_size(Crowd { first: others[0], size: others.size }, median))
}

// Some files of one type, from the row at position `row`.
type Batch { row: Size, first: read Entry, size: Int }

// Marks the files of an odd type among the rows of one folder.
pub fn mark_odd_files(edit rows: List<Row>) {
  claim only_marks_differ(rows, old rows)

  var batches = List<Batch>()
  for at, row in rows {
    if row.first().kind is not :file { continue }

    // If a range's number is part of its extension, as in film.r{00..19}, no two have the same
    // type.
    last = row.members[row.members.size - 1]
    if names.extension(row.first().name) == names.extension(last.name) {
      batches.push(Batch { row: at, first: row.members[0], size: row.members.size })
    } else {
      for file in row.members { batches.push(Batch { row: at, first: file, size: 1 }) }
    }
  }

  types = batches.group_by(batch => names.extension(batch.first.name)).values()
  sizes = types.map(group => group.sum(batch => batch.size))
  largest = sizes.find_max_by(size => size) else return
  crowd = Crowd { first: types[largest][0].first, size: sizes[largest] }
  odd = outliers(sizes, crowd.size, file_factor) else return
  for batch in odd.flat_map(at => types[at]) { rows[batch.row].stand_out(:other_type(crowd)) }
}

expect outliers([3, 1], 3, 3) == [1] and outliers([2, 1], 2, 3) is none
expect outliers([1, 50, 10, 1], 50, 3) == [0, 3]
expect outliers([5, 1, 1], 5, 3) is none and outliers([5, 5], 5, 3) is none
expect outliers([], 0, 3) is none
