// The lines of an outline, and what each one counts. A page starts as one line that counts
// everything, and can only grow by moving part of one line's tally to a new line. So whatever
// decides what to show, it can't overrun the budget or lose an entry.
import ./tally { Tally }

pub type Budget = Int where it >= 1, "has to be at least 1"

pub data Line<T> { subject: T, tally: Tally }

pub type Page<T> {
  pub readonly budget: Budget,
  pub readonly entries: Int,
  pub readonly lines: List<Line<T>>,
}
  // The page is never over its budget.
  claim 1 <= @lines.size <= @budget
  // Its counts add up, and none of them makes up for another by being negative.
  claim @lines.sum(line => line.tally.entries) == @entries
  claim every line in @lines { line.tally.entries >= 1 }

pub fn Page.new<T>(budget: Budget, take subject: T, whole: Tally) -> Page<T> {
  require whole.entries >= 1
  claim result.budget == budget and result.entries == whole.entries

  Page { budget, entries: whole.entries, lines: [Line { subject, tally: whole }] }
}

pub fn Page.is_full(self) -> Bool { @lines.size == @budget }

// Adds a line at the end, which takes `part` over from the line at `from`.
pub fn Page.split(edit self, from: Size, take subject: T, part: Tally) {
  require not @is_full(), from < @lines.size, 1 <= part.entries < @lines[from].tally.entries
  claim @budget == old @budget and @entries == old @entries
  claim @lines.size == (old @lines).size + 1

  @lines[from].tally = @lines[from].tally.minus(part)
  @lines.push(Line { subject, tally: part })
}

pub fn Page.subject<T>(self, at: Size) -> edit T {
  require at < @lines.size

  @lines[at].subject
}

pub fn Page.sort_by(edit self, place: fn(T) -> List<Int>) {
  claim @budget == old @budget and @entries == old @entries

  @lines.sort_by(line => place(line.subject))
}

test "a split moves entries to a new line, until the page is full" {
  var page = Page.new(2, 7, Tally { entries: 10, bytes: 500 })
  expect not page.is_full()

  page.split(0, 3, Tally { entries: 4, bytes: 100 })
  page.sort_by(subject => [subject])
  expect page.is_full()
  expect page.lines == [
    Line { subject: 3, tally: Tally { entries: 4, bytes: 100 } },
    Line { subject: 7, tally: Tally { entries: 6, bytes: 400 } },
  ]
}
