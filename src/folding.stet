// Folds a folder's entries into rows: alike folders, ranges and then series.
import ./gaps
import ./likeness { are_alike, are_similar }
import ./names
import ./ranges
import ./rows { Form, Row }
import ./series { Sort }
import ./shapes
import ./standouts
import ./survey { Survey }
import ./tree { Class, Entry, FolderId, Tree, are_among }

// If the row says that its members are alike or similar, then every two of them are.
spec fn is_honest(tree: Tree, form: Form, members: [read Entry]) -> Bool {
  every a in members {
    every b in members {
      match form {
        :alike(strictness, _) => are_alike(tree, a, b, strictness)
        :series(_) => if a.kind is :folder(_) { are_similar(tree, a, b) }
        :single | :range(_) => true
      }
    }
  }
}

spec fn are_rows_of(tree: Tree, rows: [Row], entries: [Entry]) -> Bool {
  every row in rows {
    are_among(row.members, entries) and is_honest(tree, row.form, row.members)
  }
}

// Returns the folder's rows in order of name. Each of its entries is in exactly one.
pub fn rows_of(survey: Survey, id: FolderId) -> List<Row> {
  // With Row's own claim, this says that each name in a range is that of an entry of this folder.
  claim are_rows_of(survey.tree, result, survey.tree.folders[id].entries)

  entries = survey.tree.folders[id].entries
  var folders = List<read Entry>(), families = Map<(Class, Text), List<read Entry>>()
  for entry in entries {
    invariant are_among(folders, entries)
    invariant every _, family in families { are_among(family, entries) }

    if entry.kind is :folder(_) {
      folders.push(entry)
    } else {
      families.get_or_insert((entry.class(), names.pattern(entry.name)), []).push(entry)
    }
  }

  folders.sort_by(folder => names.order(folder.name))
  var rows = fold_folders(survey, folders)
  for _, family in families {
    invariant are_rows_of(survey.tree, rows, entries)

    rows.append(fold_ranges(survey, family))
  }

  rows.sort_by(row => names.order(row.first().name))
  prove are_rows_of(survey.tree, rows, entries)

  // Warnings come before series, since a row that has one stays out of them.
  standouts.mark_odd_files(edit rows)
  gaps.flag(edit rows, entries)
  if survey.finds_series { fold_series(survey, rows, entries) } else { rows }
}

fn fold_folders(survey: Survey, folders: [read Entry]) -> List<Row> {
  claim are_rows_of(survey.tree, result, folders)

  cohorts = standouts.among_folders(survey.shapes.groups(folders), folders, survey)
  var rows = List<Row>()
  for cohort in cohorts {
    for part in split_by_name(cohort.members) {
      var row = fold_alike(survey, part)
      if cohort.standout is some(standout) { row.stand_out(standout) }
      rows.push(row)
    }
  }

  rows
}

// Sets apart the folders that are named the same but for numbers, if they're enough for a range and
// at least a quarter of the group. Otherwise one other name would hide their range and its gaps.
fn split_by_name(group: [read Entry]) -> List<List<read Entry>> {
  from group
  claim every part in result { part.size <= group.size and are_among(part, group) }

  if group.size <= ranges.shortest_range { return [copy group] }
  var sizes = Map<Text, Int>()
  for folder in group { sizes.increment(names.pattern(folder.name)) }
  sizes.retain((_, size) => size >= ranges.shortest_range and 4 * size >= group.size)
  parts = group.group_by(folder => {
    pattern = names.pattern(folder.name)
    if sizes.has(pattern) { some(pattern) } else { none }
  })

  parts.values()
}

fn fold_alike(survey: Survey, group: [read Entry]) -> Row {
  proved require survey.shapes.may_fold(group)
  claim result.members == group and is_honest(survey.tree, result.form, result.members)

  if group.size == 1 { return survey.row(copy group, :single) }
  range = ranges.covering(group.map(folder => folder.name[..]))
  strictness = survey.shapes.likeness(group)
  prove every a in group {
    every b in group { are_alike(survey.tree, a, b, strictness) }
  } by {
    shapes.same_shape_is_alike(survey.shapes, survey.tree, a, b, strictness)
  }

  survey.row(copy group, :alike(strictness, range))
}

// Folds a family of entries that aren't folders.
fn fold_ranges(survey: Survey, family: [read Entry]) -> List<Row> {
  claim are_rows_of(survey.tree, result, family)

  var rows = List<Row>(), is_folded = List.filled(family.size, false)
  for folded in ranges.find(family.map(entry => entry.name[..])) {
    for at in folded.members { is_folded[at] = true }
    rows.push(survey.row(folded.members.map(at => family[at]), :range(folded.range)))
  }

  for at, entry in family {
    if not is_folded[at] { rows.push(survey.row([entry], :single)) }
  }

  rows
}

fn fold_series(survey: Survey, take rows: List<Row>, entries: [Entry]) -> List<Row> {
  proved require are_rows_of(survey.tree, rows, entries)
  claim are_rows_of(survey.tree, result, entries)

  found = series.find(rows, survey)
  if found.is_empty() { return rows }
  var folded = List<Row>(), is_folded = List.filled(rows.size, false)
  for each in found {
    invariant are_rows_of(survey.tree, folded, entries)

    for at in each.positions { is_folded[at] = true }
    folded.push(
      series_row(survey, each.positions.flat_map(at => rows[at].members), proof_only(each.sort))
    )
  }

  // A series' names may make one range, which can have gaps of its own.
  gaps.flag(edit folded, entries)
  for at, row in take rows {
    invariant are_rows_of(survey.tree, folded, entries)

    if not is_folded[at] { folded.push(row) }
  }

  folded.sort_by(row => names.order(row.first().name))
  prove are_rows_of(survey.tree, folded, entries)
  folded
}

fn series_row(survey: Survey, take members: List<read Entry>, sort: ProofOnly<Sort>) -> Row {
  proved require every member in members { sort.has(member, survey.shapes) }
  claim are_among(result.members, old members)
    and is_honest(survey.tree, result.form, result.members)

  members.sort_by(member => names.order(member.name))
  naming = series.naming(members.map(member => member.name[..]))
  prove every a in members {
    every b in members {
      if a.kind is :folder(_) { are_similar(survey.tree, a, b) }
    }
  } by {
    if a.kind is :folder(_) {
      shapes.same_shape_is_similar(survey.shapes, survey.tree, a, b)
    }
  }

  survey.row(members, :series(naming))
}
