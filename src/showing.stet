// Chooses which of a row's entries its line names, and which folder is opened below it.
import ./counting { median_of }
import ./rows { Row }
import ./survey { Survey }
import ./tree { Entry }

// An outsized entry holds over this many times the median of its row's bytes.
const outsized_factor = 4

// Returns the member that holds over half of a row's bytes, and far more than is usual there.
pub fn outsized(survey: Survey, row: Row) -> read Entry? {
  from row
  claim if result is some(entry) {
    row.members.has(entry) and 2 * survey.bytes_of(entry) > row.tally.bytes
  }

  largest = try row.members.first_where(member => 2 * survey.bytes_of(member) > row.tally.bytes)
  usual = median_of(row.members.map(member => survey.bytes_of(member)))
  if survey.bytes_of(largest) > outsized_factor * usual { largest } else { none }
}

// Returns the member whose contents go on the lines below the row's.
pub fn shown(survey: Survey, row: Row) -> read Entry {
  from row

  outsized(survey, row) else row.first()
}

// Returns the folders that follow from a row with no choice on the way, as b and c do in a/b/c/, so
// that they can share its line. It never includes or hides an oddity or a skipped folder.
pub fn passage(survey: Survey, row: Row) -> List<read Entry> {
  from survey

  var passage = List<read Entry>()
  if row.form is not :single or row.standout is not none { return passage }
  var next = row.first().folder()
  while next is some(id) and survey.tree.folders[id].obstacle is none {
    [only] = survey.tree.folders[id].entries[..] else break
    next = only.folder()
    if survey.tree.folders[next else break].obstacle is not none { break }
    passage.push(only)
  }

  passage
}
