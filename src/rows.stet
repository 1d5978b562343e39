// A row is what one line of the outline can name: an entry, or several that are folded together.
import ./gaps { Gaps }
import ./likeness { Strictness }
import ./oddities
import ./ranges { Range }
import ./series { Naming }
import ./standouts { Standout }
import ./tally { Tally }
import ./tree { Entry, Tree }

pub type Form =
  | single
  | range(Range)               // numbered entries that aren't folders
  | alike(Strictness, Range?)  // folders with one structure, whose names may be a range too
  | series(Naming)             // what would be several rows, with the members in order of name

pub fn Form.as_range(self) -> read Range? {
  match self {
    :range(range) | :alike(_, some(range)) | :series(:range(range)) => range
    :single | :alike(_, none) | :series(:stencil(_)) => none
  }
}

// The tally includes all that's below the members.
pub type Row {
  pub readonly members: List<read Entry>,
  pub readonly form: Form,
  pub readonly tally: Tally,
  pub readonly standout: Standout? = none,
  // It's boxed to keep rows small, since a folder can have a million.
  pub readonly gaps: Box<Gaps>? = none,
} where members.size > 0
  // A range spells only its members' whole names, and stands for as many names as there are
  // members. Any other label of a series fits each member's name.
  claim @form.fits(@members)

pub spec fn Form.fits(self, members: [read Entry]) -> Bool {
  match self {
    :single => members.size == 1
    :range(range) | :alike(_, some(range)) =>
      range.stands_for(members.map(entry => entry.name.bytes))
    :alike(_, none) => true
    :series(naming) => naming.fits(members.map(entry => entry.name.bytes))
  }
}

pub fn Row.new(take members: List<read Entry>, take form: Form, tally: Tally) -> Row {
  from members
  proved require form.fits(members)
  claim result.members == old members and result.form == old form

  Row { members, form, tally }
}

pub fn Row.first(self) -> read Entry { @members[0] }

// Leaves out whatever is below the members.
pub fn Row.has_warning(self, tree: Tree) -> Bool {
  @standout is not none or @gaps is not none or oddities.of_entry(tree, @first()) is not none
}

// A row only stands out in one way, which is the first that's found.
pub fn Row.stand_out(edit self, take standout: Standout) {
  claim @members == old @members and @form == old @form

  if @standout is not none { return }
  @tally.note(:odd_one_out, @members.size)
  @standout = standout
}

pub fn Row.flag_gaps(edit self, take gaps: Gaps) {
  require @gaps is none
  claim @members == old @members and @form == old @form

  @tally.note(:gap)
  @gaps = Box.of(gaps)
}

pub spec fn only_marks_differ(rows: [Row], before: [Row]) -> Bool {
  rows.size == before.size and every at, row in rows {
    row.members == before[at].members and row.form == before[at].form
  }
}
