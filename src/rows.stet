// Folds a folder's entries into rows. A row is what one line of the outline can name.
import ./names
import ./tally { Tally }
import ./tree { Entry, FolderId, Tree }

// The first member is the row's example. The tally includes all that's below the members.
pub data Row { members: List<read Entry>, tally: Tally } where members.size > 0

pub fn Row.example(self) -> read Entry { @members[0] }

// A tree, and what has been worked out about each of its folders. The rows themselves aren't kept,
// since few folders will be opened.
pub type Survey { pub readonly tree: Tree, top: Entry, contents: SideTable<FolderId, Tally> }

pub fn Survey.new(take tree: Tree) -> Survey {
  top = Entry { name: tree.name, kind: :folder(tree.top()) }
  contents = SideTable<FolderId, Tally>.filled(tree.folders, Tally {})
  var survey = Survey { tree, top, contents }
  for at in reverse 0..survey.tree.folders.size {
    id = FolderId.at(survey.tree.folders, at)
    sum = tally.total(survey.rows(id), row => row.tally)
    survey.contents[id] = sum
  }

  survey
}

// Adds up all that's below a folder.
pub fn Survey.contents_of(self, id: FolderId) -> Tally { @contents[id] }

pub fn Survey.top_row(self) -> Row { @row([@top]) }

// Returns the folder's rows in order of name. Each of its entries is in exactly one.
pub fn Survey.rows(self, id: FolderId) -> List<Row> {
  var rows = List<Row>()
  for entry in @tree.folders[id].entries { rows.push(@row([entry])) }
  rows.sort_by(row => names.order(row.example().name))
  rows
}

fn Survey.row(self, take members: List<read Entry>) -> Row {
  sum = tally.total(members, entry => @tally_of(entry))
  Row { members, tally: sum }
}

fn Survey.tally_of(self, entry: Entry) -> Tally {
  id = entry.folder() else return Tally { entries: 1, bytes: entry.bytes }
  @contents[id].plus(Tally { entries: 1, folders: 1 })
}
