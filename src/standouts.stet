// Finds what's odd about a row only because of what's around it.
import ./counting { are_few, median_of }
import ./names
import ./rows { Row, only_marks_differ }
import ./shapes { Shapes }
import ./survey { Survey }
import ./tree { Entry, are_among }

// How big a crowd has to be for one to stand out from it. Most folders mix a few types of file, so
// a file needs a far bigger one.
const folder_crowd = 3
const file_crowd = 20

// Over this many times the median is far more than usual, and under that share of it far less.
const size_factor = 4

// `size` things of one sort, such as `example`.
pub data Crowd { example: read Entry, size: Int }

pub type Standout =
  | other_structure(Crowd)          // folders beside alike ones
  | dissimilar(Crowd)               // folders beside similar ones
  | other_size(Crowd, median: Int)  // folders that hold far more or fewer entries than similar ones
  | other_type(Crowd)               // files

// Given the sizes of some groups, returns the largest one and the ones that stand out from it.
fn outliers(sizes: [Int], least_crowd: Int) -> (Size, List<Size>)? {
  largest = try sizes.find_max_by(size => size)
  var small = List<Size>()
  for at, size in sizes {
    if are_few(size, sizes[largest], least_crowd) { small.push(at) }
  }

  if not are_few(small.sum(at => sizes[at]), sizes[largest], least_crowd) { return none }
  (largest, small)
}

// Some of the entries of the row or group at `at`, which are all of one sort.
type Batch { at: Size, entries: Crowd }

// Alike folders that share a row, and how they stand out, if they do.
pub data Cohort { members: List<read Entry>, standout: Standout? }

pub spec fn Cohort.is_from(self, group: [read Entry]) -> Bool {
  @members.size <= group.size and are_among(@members, group)
}

// Judges the groups of alike folders in one folder. One of run1 to run9 can stand out from the
// others, however varied its siblings are. It's then set apart from any that it happens to match.
pub fn among_folders(
  groups: [List<read Entry>],
  folders: [read Entry],
  shapes: Shapes,
) -> List<Cohort> {
  from groups
  claim every cohort in result {
    any group in groups { cohort.is_from(group) }
  }

  crowds = crowds_by_group(groups, folders, shapes)
  var cohorts = List<Cohort>()
  for at, group in groups {
    parts = group.group_by(folder => {
      family = some(names.pattern(folder.name))
      if crowds.has((at, family)) { family } else { none }
    })

    prove every _, members in parts { members.size <= group.size and are_among(members, group) }
    for family, members in parts {
      standout = crowds.get((at, family)).map(crowd => Standout.other_structure(crowd))
      cohorts.push(Cohort { members, standout })
    }
  }

  cohorts
}

// How a folder stands out among those whose names have the pattern `family`, or with none, among
// all its siblings.
type Verdict { standout: Standout, family: Text? }

// Looks for more odd ones out among the cohorts of these sibling folders, which are in order of
// name. Those that already stand out are left as they are.
pub fn among_similar(
  take cohorts: List<Cohort>,
  folders: [read Entry],
  survey: Survey,
) -> List<Cohort> {
  from cohorts, folders
  claim every part in result {
    any cohort in old cohorts { part.is_from(cohort.members) }
  }

  verdicts = verdicts_by_name(folders, survey)
  if verdicts.is_empty() { return cohorts }
  var judged = List<Cohort>()
  for cohort in cohorts {
    if cohort.standout is not none {
      judged.push(cohort)
      continue
    }

    for _, members in cohort.members.group_by(folder => verdicts.get(folder.name)?.family) {
      judged.push(Cohort { members, standout: verdicts.get(members[0].name)?.standout })
    }
  }

  judged
}

// Judges the groups of similar folders in one folder.
fn verdicts_by_name(folders: [read Entry], survey: Survey) -> Map<Text, Verdict> {
  from folders

  groups = survey.shapes.similar_groups(folders)
  crowds = crowds_by_group(groups, folders, survey.shapes)
  var verdicts = Map<Text, Verdict>()
  for at, group in groups {
    for pattern, named in group.group_by(folder => names.pattern(folder.name)) {
      family = if crowds.has((at, some(pattern))) { some(pattern) } else { none }
      if crowds.get((at, family)) is some(crowd) {
        for folder in named {
          verdicts[folder.name] = Verdict { standout: :dissimilar(crowd), family }
        }
      } else if odd_sizes(named, survey) is some((odd, standout)) {
        for folder in odd {
          verdicts[folder.name] = Verdict { standout, family: pattern }
        }
      }
    }
  }

  verdicts
}

// Returns the folders that hold far more or fewer entries than the rest, if they're few.
fn odd_sizes(folders: [read Entry], survey: Survey) -> (List<read Entry>, Standout)? {
  from folders

  sizes = folders.map(folder => survey.inside(folder).entries)
  median = median_of(sizes)
  var odd = List<read Entry>(), others = List<read Entry>()
  for at, folder in folders {
    is_far = size_factor * sizes[at] < median or sizes[at] > size_factor * median
    if is_far { odd.push(folder) } else { others.push(folder) }
  }

  if not are_few(odd.size, others.size, folder_crowd) { return none }
  (odd, :other_size(crowd_of(others), median))
}

// Says which crowd each odd group stands out from, among the folders whose names have some pattern,
// or with none, among all the siblings, which are `folders`.
fn crowds_by_group(
  groups: [List<read Entry>],
  folders: [read Entry],
  shapes: Shapes,
) -> Map<(Size, Text?), Crowd> {
  from groups

  var crowds = Map<(Size, Text?), Crowd>(), families = Map<Text?, List<Batch>>()
  for at, group in groups {
    if shapes.of(group[0]) is none { continue }
    families.get_or_insert(none, []).push(Batch { at, entries: crowd_of(group) })
    for pattern, named in group.group_by(folder => names.pattern(folder.name)) {
      families.get_or_insert(some(pattern), []).push(Batch { at, entries: crowd_of(named) })
    }
  }

  unread = count_unread(folders, shapes)
  for family, batches in families {
    (_, odd) = outliers(batches.map(batch => batch.entries.size), folder_crowd) else continue
    crowd = find_crowd(batches, shapes) else continue

    // The folders that weren't read in full could be a crowd of their own.
    if batches[crowd].entries.size <= (unread.get(family) else 0) { continue }
    for at in odd { crowds[(batches[at].at, family)] = batches[crowd].entries }
  }

  crowds
}

// Counts the folders that weren't read in full, for each pattern of name, and under none, in all.
fn count_unread(folders: [read Entry], shapes: Shapes) -> Map<Text?, Int> {
  var counts = Map<Text?, Int>()
  for folder in folders {
    if shapes.of(folder) is not none { continue }
    counts.increment(none)
    counts.increment(some(names.pattern(folder.name)))
  }

  counts
}

// Finds the largest of these groups of folders, or the first by name if there's a tie. Where
// quantities vary, some folders are alike by chance. So it's only a crowd if it's at least three
// quarters of the folders here that are similar to it, as a group of similar ones always is.
fn find_crowd(batches: [Batch], shapes: Shapes) -> Int? {
  groups = batches.map(batch => batch.entries)
  at = try groups.find_min_by(group => (-group.size, names.order(group.example.name)))
  shape = shapes.of(groups[at].example)?.similar
  similar =
    groups.filter(group => shapes.of(group.example)?.similar == shape).sum(group => group.size)
  if 4 * groups[at].size >= 3 * similar { at } else { none }
}

fn crowd_of(entries: [read Entry]) -> Crowd { Crowd { example: entries[0], size: entries.size } }

// Marks the files of an odd type among the rows of one folder.
pub fn mark_odd_files(edit rows: List<Row>) {
  claim only_marks_differ(rows, old rows)

  var batches = List<Batch>()
  for at, row in rows {
    if row.first().kind is not :file { continue }

    // If a range's number is part of its extension, as in film.r{00..19}, no two have the same
    // type.
    last = row.members[row.members.size - 1]
    if names.extension(row.first().name) == names.extension(last.name) {
      batches.push(Batch { at, entries: crowd_of(row.members) })
    } else {
      for file in row.members { batches.push(Batch { at, entries: crowd_of([file]) }) }
    }
  }

  types = batches.group_by(batch => names.extension(batch.entries.example.name)).values()
  sizes = types.map(group => group.sum(batch => batch.entries.size))
  (largest, odd) = outliers(sizes, file_crowd) else return
  crowd = Crowd { example: types[largest][0].entries.example, size: sizes[largest] }
  for batch in odd.flat_map(group => types[group]) { rows[batch.at].stand_out(:other_type(crowd)) }
}

expect outliers([3, 1], 3) == (0, [1]) and outliers([2, 1], 3) is none
expect outliers([1, 50, 10, 1], 3) == (1, [0, 3])
expect outliers([5, 1, 1], 3) is none and outliers([5, 5], 3) is none and outliers([], 3) is none
