// Folds a folder's entries into rows. A row is what one line of the outline can name.
import ./likeness { Strictness, are_alike, are_similar }
import ./names
import ./oddities
import ./ranges { Gaps, Range }
import ./series { Naming, Sort }
import ./shapes { Shapes }
import ./standouts { Standout }
import ./tally { Tally }
import ./tree { Class, Entry, FolderId, Tree, are_among }

pub type Form =
  | single
  | range(Range)               // numbered entries that aren't folders
  | alike(Strictness, Range?)  // folders with one structure, whose names may be a range too
  | series(Naming)             // what would be several rows, with the members in order of name

pub fn Form.as_range(self) -> read Range? {
  match self {
    :range(range) | :alike(_, some(range)) | :series(:range(range)) => range
    :single | :alike(_, none) | :series(:stencil(_)) => none
  }
}

// The tally includes all that's below the members.
pub type Row {
  pub readonly members: List<read Entry>,
  pub readonly form: Form,
  pub readonly tally: Tally,
  pub readonly standout: Standout? = none,
  // It's boxed to keep rows small, since a folder can have a million.
  pub readonly gaps: Box<Gaps>? = none,
} where members.size > 0
  // A range spells only its members' whole names, and stands for as many names as there are
  // members. Any other label of a series fits each member's name.
  claim @form.fits(@members)

spec fn Form.fits(self, members: [read Entry]) -> Bool {
  match self {
    :single => members.size == 1
    :range(range) | :alike(_, some(range)) =>
      range.stands_for(members.map(entry => entry.name.bytes))
    :alike(_, none) => true
    :series(naming) => naming.fits(members.map(entry => entry.name.bytes))
  }
}

pub fn Row.first(self) -> read Entry { @members[0] }

// Leaves out whatever is below the members.
pub fn Row.has_warning(self, tree: Tree) -> Bool {
  @standout is not none or @gaps is not none or oddities.of_entry(tree, @first()) is not none
}

// A row only stands out in one way, which is the first that's found.
pub fn Row.stand_out(edit self, take standout: Standout) {
  claim @members == old @members and @form == old @form

  if @standout is not none { return }
  @tally.note(:odd_one_out, @members.size)
  @standout = standout
}

pub fn Row.flag_gaps(edit self, take gaps: Gaps) {
  claim @members == old @members and @form == old @form

  if @gaps is none { @tally.note(:gap) }
  @gaps = Box.of(gaps)
}

// A tree, and what has been worked out about each of its folders. The rows themselves aren't kept,
// since few folders will be opened.
pub type Survey {
  pub readonly tree: Tree,
  pub readonly shapes: Shapes,
  finds_series: Bool,  // whether similar folders are compared, and series are folded
  top: Entry,
  contents: SideTable<FolderId, Tally>,
}
  claim @shapes.are_true_of(@tree)

pub fn Survey.new(take tree: Tree, finds_series: Bool = true) -> Survey {
  top = Entry { name: tree.name, kind: :folder(tree.top()) }
  contents = SideTable<FolderId, Tally>.filled(tree.folders, Tally {})
  shapes = Shapes(tree)
  var survey = Survey { tree, shapes, finds_series, top, contents }
  for at in reverse 0..survey.tree.folders.size {
    id = FolderId.at(survey.tree.folders, at)
    sum = tally.total(survey.rows(id), row => row.tally)
    survey.contents[id] = sum
  }

  survey
}

// Adds up all that's below an entry.
pub fn Survey.inside(self, entry: Entry) -> Tally {
  if entry.folder() is some(id) { @contents[id] } else { Tally {} }
}

// Adds up all that's below a row's members.
pub fn Survey.below(self, row: Row) -> Tally { tally.total(row.members, entry => @inside(entry)) }

// Includes all that's below the entry.
pub fn Survey.bytes_of(self, entry: Entry) -> i128 { entry.bytes + @inside(entry).bytes }

pub fn Survey.top_row(self) -> Row { @row([@top], :single) }

// If the row says that its members are alike or similar, then every two of them are.
spec fn is_honest(tree: Tree, form: Form, members: [read Entry]) -> Bool {
  every a in members {
    every b in members {
      match form {
        :alike(strictness, _) => are_alike(tree, a, b, strictness)
        :series(_) => if a.kind is :folder(_) { are_similar(tree, a, b) }
        :single | :range(_) => true
      }
    }
  }
}

spec fn are_rows_of(tree: Tree, rows: [Row], entries: [Entry]) -> Bool {
  every row in rows {
    are_among(row.members, entries) and is_honest(tree, row.form, row.members)
  }
}

// Returns the folder's rows in order of name. Each of its entries is in exactly one.
pub fn Survey.rows(self, id: FolderId) -> List<Row> {
  // With Row's own claim, this says that each name in a range is that of an entry of this folder.
  claim are_rows_of(@tree, result, @tree.folders[id].entries)

  entries = @tree.folders[id].entries
  var folders = List<read Entry>(), families = Map<(Class, Text), List<read Entry>>()
  for entry in entries {
    invariant are_among(folders, entries)
    invariant every _, family in families { are_among(family, entries) }

    if entry.kind is :folder(_) {
      folders.push(entry)
    } else {
      families.get_or_insert((entry.class(), names.pattern(entry.name)), []).push(entry)
    }
  }

  folders.sort_by(folder => names.order(folder.name))
  var rows = @fold_folders(folders)
  for _, family in families {
    invariant are_rows_of(@tree, rows, entries)

    rows.append(@fold_numbered(family))
  }

  rows.sort_by(row => names.order(row.first().name))
  prove are_rows_of(@tree, rows, entries)
  standouts.mark(edit rows)
  if @finds_series { @fold_series(rows, proof_only(entries)) } else { rows }
}

fn Survey.fold_series(self, take rows: List<Row>, entries: ProofOnly<[Entry]>) -> List<Row> {
  proved require are_rows_of(@tree, rows, entries)
  claim are_rows_of(@tree, result, entries)

  found = series.find(rows, self)
  if found.is_empty() { return rows }
  var folded = List<Row>(), is_folded = List.filled(rows.size, false)
  for each in found {
    invariant are_rows_of(@tree, folded, entries)

    for at in each.positions { is_folded[at] = true }
    folded.push(@series_row(each.positions.flat_map(at => rows[at].members), proof_only(each.sort)))
  }

  for at, row in take rows {
    invariant are_rows_of(@tree, folded, entries)

    if not is_folded[at] { folded.push(row) }
  }

  folded.sort_by(row => names.order(row.first().name))
  prove are_rows_of(@tree, folded, entries)
  standouts.mark_gaps(edit folded)
  folded
}

fn Survey.series_row(self, take members: List<read Entry>, sort: ProofOnly<Sort>) -> Row {
  proved require every member in members { sort.has(member, @shapes) }
  claim are_among(result.members, old members) and is_honest(@tree, result.form, result.members)

  members.sort_by(member => names.order(member.name))
  naming = series.naming(members.map(member => member.name[..]))
  prove every a in members {
    every b in members {
      if a.kind is :folder(_) { are_similar(@tree, a, b) }
    }
  } by {
    if a.kind is :folder(_) { shapes.same_shape_is_similar(@shapes, @tree, a, b) }
  }

  @row(members, :series(naming))
}

fn Survey.fold_folders(self, folders: [read Entry]) -> List<Row> {
  claim are_rows_of(@tree, result, folders)

  var cohorts = standouts.among_folders(@shapes.groups(folders), folders, @shapes)
  if @finds_series { cohorts = standouts.among_similar(cohorts, folders, self) }
  var rows = List<Row>()
  for cohort in cohorts {
    for part in split_by_name(cohort.members) {
      var row = @fold_alike(part)
      if cohort.standout is some(standout) { row.stand_out(standout) }
      rows.push(row)
    }
  }

  rows
}

// Sets apart the folders that are named the same but for numbers, if they're enough for a range and
// at least a quarter of the group. Otherwise one other name would hide their range and its gaps.
fn split_by_name(group: [read Entry]) -> List<List<read Entry>> {
  from group
  claim every part in result { part.size <= group.size and are_among(part, group) }

  if group.size <= ranges.shortest_range { return [copy group] }
  var sizes = Map<Text, Int>()
  for folder in group { sizes.increment(names.pattern(folder.name)) }
  sizes.retain((_, size) => size >= ranges.shortest_range and 4 * size >= group.size)
  parts = group.group_by(folder => {
    pattern = names.pattern(folder.name)
    if sizes.has(pattern) { some(pattern) } else { none }
  })

  parts.values()
}

fn Survey.fold_alike(self, group: [read Entry]) -> Row {
  proved require @shapes.may_fold(group)
  claim result.members == group and is_honest(@tree, result.form, result.members)

  if group.size == 1 { return @row(copy group, :single) }
  range = ranges.covering(group.map(folder => folder.name[..]))
  strictness = @shapes.likeness(group)
  prove every a in group {
    every b in group { are_alike(@tree, a, b, strictness) }
  } by {
    shapes.same_shape_is_alike(@shapes, @tree, a, b, strictness)
  }

  @row(copy group, :alike(strictness, range))
}

// Folds entries whose names have the same pattern.
fn Survey.fold_numbered(self, family: [read Entry]) -> List<Row> {
  claim are_rows_of(@tree, result, family)

  var rows = List<Row>(), is_folded = List.filled(family.size, false)
  for folded in ranges.find(family.map(entry => entry.name[..])) {
    for at in folded.members { is_folded[at] = true }
    rows.push(@row(folded.members.map(at => family[at]), :range(folded.range)))
  }

  for at, entry in family {
    if not is_folded[at] { rows.push(@row([entry], :single)) }
  }

  rows
}

fn Survey.row(self, take members: List<read Entry>, take form: Form) -> Row {
  proved require form.fits(members)
  claim result.members == old members and result.form == old form

  sum = tally.total(members, entry => @tally_of(entry))
  Row { members, form, tally: sum }
}

fn Survey.tally_of(self, entry: Entry) -> Tally {
  folders = if entry.kind is :folder(_) { 1 } else { 0 }
  var own = Tally { entries: 1, folders, bytes: entry.bytes }
  if oddities.of_entry(@tree, entry) is some(oddity) { own.note(oddity) }
  own.plus(@inside(entry))
}
