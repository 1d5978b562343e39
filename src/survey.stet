// A tree, and what has been worked out about each of its folders: its shape and its totals.
import ./folding
import ./oddities
import ./rows { Form, Row }
import ./shapes { Shapes }
import ./tally { Tally }
import ./tree { Entry, FolderId, Tree }

// The rows themselves aren't kept, since few folders will be opened.
pub type Survey {
  pub readonly tree: Tree,
  pub readonly shapes: Shapes,
  pub readonly finds_series: Bool,  // whether similar folders are compared, and series are folded
  top: Entry,
  contents: SideTable<FolderId, Tally>,
}
  claim @shapes.are_true_of(@tree)

pub fn Survey.new(take tree: Tree, finds_series: Bool = true) -> Survey {
  top = Entry { name: tree.name, kind: :folder(tree.top()) }
  contents = SideTable<FolderId, Tally>.filled(tree.folders, Tally {})
  shapes = Shapes(tree)
  var survey = Survey { tree, shapes, finds_series, top, contents }
  for at in reverse 0..survey.tree.folders.size {
    id = FolderId.at(survey.tree.folders, at)
    sum = tally.total(folding.rows_of(survey, id), row => row.tally)
    survey.contents[id] = sum
  }

  survey
}

// Adds up all that's below an entry.
pub fn Survey.inside(self, entry: Entry) -> Tally {
  if entry.folder() is some(id) { @contents[id] } else { Tally {} }
}

// Adds up all that's below a row's members.
pub fn Survey.below(self, row: Row) -> Tally { tally.total(row.members, entry => @inside(entry)) }

// Includes all that's below the entry.
pub fn Survey.bytes_of(self, entry: Entry) -> i128 { entry.bytes + @inside(entry).bytes }

pub fn Survey.top_row(self) -> Row { @row([@top], :single) }

pub fn Survey.row(self, take members: List<read Entry>, take form: Form) -> Row {
  proved require form.fits(members)
  claim result.members == old members and result.form == old form

  sum = tally.total(members, entry => @tally_of(entry))
  Row(members, form, sum)
}

fn Survey.tally_of(self, entry: Entry) -> Tally {
  folders = if entry.kind is :folder(_) { 1 } else { 0 }
  var own = Tally { entries: 1, folders, bytes: entry.bytes }
  if oddities.of_entry(@tree, entry) is some(oddity) { own.note(oddity) }
  own.plus(@inside(entry))
}
