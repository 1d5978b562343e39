// Spends the line budget. Each step costs one line, and either opens a folder or gives a line of
// its own to a row that was lumped in with others. The most interesting step goes first.
import ./folding
import ./oddities { Oddity }
import ./page { Budget, Page }
import ./rows { Row }
import ./showing
import ./survey { Survey }
import ./tally { Tally }
import ./tree { Entry, FolderId }

pub data RankedRow {
  row: Row,
  position: Int,  // its place in its folder
  interest: F64,
  passage: List<read Entry> = [],  // the folders below it that share its line
}

// The entry that the row's line ends with, which is the one to open.
pub fn RankedRow.last_entry(self, survey: Survey) -> read Entry {
  from self

  @passage.last() else showing.shown(survey, @row)
}

// What a line stands for: one row, or all the rows of a folder that have no line of their own.
pub data Subject {
  rows: List<RankedRow>,  // with the most interesting last
  above: List<Int>,  // the positions of the rows that lead here from the top
  breadth: F64,  // a row's share, if each folder split its own evenly among its rows
  copies: F64 = 1.0,  // how many folders have such rows, which nested series can take past any Int
  byte_weight: F64 = 1.0,  // the share of those folders that are taken to hold such bytes too
  is_open: Bool = false,  // whether the lines below show what's inside the row
}

pub fn Subject.only_row(self) -> read RankedRow? {
  if @rows.size == 1 { @rows[0] } else { none }
}

pub fn Subject.is_top(self) -> Bool { @above.is_empty() }

// The lines are printed in order of place. Lumped rows come after their siblings.
fn Subject.place(self) -> List<Int> {
  @above + [if @rows.size == 1 { @rows[0].position } else { Int.max_value() }]
}

fn Subject.take_best(edit self) -> Subject {
  best = @rows.pop() else panic("a line stands for at least one row")
  Subject {
    rows: [best],
    above: @above,
    breadth: @breadth,
    copies: @copies,
    byte_weight: @byte_weight,
  }
}

// `inside` is set if the step opens a folder.
type Step { line: Size, interest: F64, inside: Subject? }

fn goes_first(a: Step, b: Step) -> Bool { (-a.interest, a.line) < (-b.interest, b.line) }

pub fn plan(survey: Survey, budget: Budget) -> Page<Subject> {
  claim result.budget == budget and result.entries == survey.tree.entry_count()

  top = survey.top_row()
  whole = top.tally
  if whole.entries != survey.tree.entry_count() { panic("folding lost or repeated an entry") }

  subject = Subject {
    rows: [RankedRow { row: top, position: 0, interest: 1.0 }],
    above: [],
    breadth: 1.0,
  }

  var page = Page.new(budget, subject, whole), steps = Heap<Step>()
  var changed_lines: List<Size> = [0]
  while not page.is_full() {
    for line in changed_lines {
      if next_step(survey, whole, page.lines[line].subject, line) is some(step) {
        steps.push(step, goes_first)
      }
    }

    step = steps.pop(goes_first) else break
    changed_lines = [step.line, page.lines.size]
    take_step(edit page, step)
  }

  page.sort_by(each => each.place())
  page
}

fn next_step(survey: Survey, whole: Tally, subject: Subject, line: Size) -> Step? {
  from survey

  if subject.is_open { return none }
  only = subject.only_row()
    else return Step { line, interest: (try subject.rows.last()).interest, inside: none }

  inside = contents(survey, whole, subject, try only.last_entry(survey).folder(), only.row)
  Step { line, interest: (try inside.rows.last()).interest, inside }
}

fn take_step(edit page: Page<Subject>, take step: Step) {
  claim page.budget == old page.budget and page.entries == old page.entries

  edit parent = page.subject(step.line)
  parent.is_open = step.inside is not none
  subject = take step.inside else parent.take_best()
  part = tally.total(subject.rows, ranked => ranked.row.tally)
  page.split(step.line, subject, part)
}

// Ranks the rows of the folder that `parent` shows, which stands for each folder of `parent_row`.
// If it's outsized, the others don't hold such bytes.
fn contents(
  survey: Survey,
  whole: Tally,
  parent: Subject,
  id: FolderId,
  parent_row: Row,
) -> Subject {
  from survey

  rows = folding.rows_of(survey, id)
  above = parent.place()
  folders = F64(parent_row.members.size)
  copies = parent.copies * folders
  byte_weight = parent.byte_weight
    / if showing.outsized(survey, parent_row) is none { 1.0 } else { folders }
  breadth = parent.breadth / F64(max(rows.size, 1))
  var ranked = List<RankedRow>()
  for position, row in take rows {
    interest = (breadth + copies * share_of(row.tally, whole, byte_weight)) / F64(above.size)
    passage = showing.passage(survey, row)
    ranked.push(RankedRow { row, position, interest, passage })
  }

  ranked.sort_by(each => (each.interest, -each.position))
  Subject { rows: ranked, above, breadth, copies, byte_weight }
}

// Adds up the part's share of all the entries, of all the bytes, and of each kind of oddity. So the
// only loop on a drive counts for as much as all its bytes, while one of a thousand hardly counts.
fn share_of(part: Tally, whole: Tally, byte_weight: F64) -> F64 {
  var share =
    fraction(part.entries, whole.entries) + byte_weight * fraction(part.bytes, whole.bytes)
  for oddity in Oddity.all {
    share += oddity.weight * fraction(part.count_of(oddity), whole.count_of(oddity))
  }

  share
}

fn fraction(part: i128, whole: i128) -> F64 {
  if whole == 0 { 0.0 } else { F64(part) / F64(whole) }
}
