// The warnings on a line of the outline. Each oddity is on the line that counts it: by name if it's
// that line's own row, and otherwise in a count, with the path of one of the most serious.
import ./differences
import ./folding
import ./gaps { Gaps }
import ./labels
import ./names { are_plain, is_plain }
import ./oddities { Oddity }
import ./outline { Subject }
import ./rows { Row }
import ./showing
import ./standouts { Crowd, Standout }
import ./survey { Survey }
import ./tally { Tally }
import ./tree { Entry }

// What a warning says, before it's put into words.
type Warning =
  | named(oddity: Text, crowd: Text?, reason: Text?)
  | counted(Tally, path: Text?)
  | in_all(Tally)

spec fn Warning.is_plain(self) -> Bool {
  match self {
    :named(oddity, crowd, reason) =>
      is_plain(oddity) and is_plain(crowd else "") and is_plain(reason else "")
    :counted(_, path) => is_plain(path else "")
    :in_all(_) => true
  }
}

// Each of these shortens the one before it.
type Wording =
  | full
  | bare    // without "in all", a path or a crowd
  | brief   // with one word for each kind that's counted
  | summed  // with one count for all the lesser kinds

// Returns the line's warnings in each wording, with the fullest first, or nothing if it has none.
// `own` is what the line counts.
pub fn wordings(survey: Survey, subject: Subject, own: Tally) -> List<Text> {
  claim are_plain(result)

  found = on_line(survey, subject, own)
  if found.is_empty() { return [] }
  Wording.all.map(wording => "  [! {found.map(warning => warning.worded(wording)).join("; ")}]")
}

fn on_line(survey: Survey, subject: Subject, own: Tally) -> List<Warning> {
  claim every warning in result { warning.is_plain() }

  only = subject.only_row() else return among_lumped(survey, subject, own)
  row = only.row
  var found = List<Warning>()
  if oddities.of_entry(survey.tree, row.first()) is some(oddity) {
    found.push(of_members(oddity, row.members.size))
  }

  if row.standout is some(standout) { found.push(explain(survey, row, standout)) }
  if row.gaps is some(gaps) { found.push(of_gaps(gaps)) }

  // The top line sums up the page.
  if subject.is_open and subject.is_top() {
    below = survey.below(row)
    return if below.worst_oddity() is none { found } else { found + [Warning.in_all(below)] }
  }

  hidden = own.minus(row.tally.minus(survey.below(row)))
  worst = hidden.worst_oddity() else return found
  if row.members.size == 1 {
    return found + [Warning.counted(hidden, path_below(survey, only.last_entry(survey), worst))]
  }

  shown = showing.shown(survey, row)
  folder = holder(survey, row.members.filter(each => not subject.is_open or each != shown), worst)
  found + [Warning.counted(hidden, labels.of_entry(folder) + path_below(survey, folder, worst))]
}

// Tells of an oddity that each of a row's members has.
fn of_members(oddity: Oddity, members: Int) -> Warning {
  claim result.is_plain()

  if members == 1 { return :named(oddity.singular, none, none) }
  var all = Tally {}
  all.note(oddity, members)
  :counted(all, none)
}

fn explain(survey: Survey, row: Row, standout: Standout) -> Warning {
  claim result.is_plain()

  odd = if row.members.size == 1 { Oddity.odd_one_out.singular } else { Oddity.odd_one_out.plural }
  match standout {
    :other_structure(crowd) =>
      :named(odd, beside(crowd), differences.describe(survey, row.first(), crowd.first, :loose))
    :dissimilar(crowd) =>
      :named(odd, beside(crowd), differences.describe(survey, row.first(), crowd.first, :similar))
    :other_size(crowd, median) => {
      held = survey.inside(row.first()).entries.with_noun("entry", "entries")
      :named(odd, beside(crowd), "holds {held}, usually {median.with_commas()}")
    }
    :other_type(crowd) => {
      usual = labels.of_type(names.extension(crowd.first.name))
      :named(odd, "among {crowd.size.with_commas()} {usual}", none)
    }
  }
}

fn beside(crowd: Crowd) -> Text {
  claim is_plain(result)

  "beside {crowd.size.with_commas()} like {labels.of_entry(crowd.first)}"
}

fn of_gaps(gaps: Gaps) -> Warning {
  claim result.is_plain()

  if gaps.count == 1 { return :named("gap", none, "skips {gaps.first}") }
  :named("gap", none, "skips {gaps.first} and {(gaps.count - 1).with_commas()} more")
}

fn among_lumped(survey: Survey, subject: Subject, own: Tally) -> List<Warning> {
  claim every warning in result { warning.is_plain() }

  worst = own.worst_oddity() else return []
  row = (subject.rows.last_where(ranked => ranked.row.tally.count_of(worst) > 0)
    else panic("a line's tally is that of its rows")).row
  if is_itself(survey, row, worst) { return [:counted(own, labels.of_row(row))] }
  folder = holder(survey, row.members, worst)
  [:counted(own, labels.of_entry(folder) + path_below(survey, folder, worst))]
}

// Whether the row has this oddity itself, and not just somewhere below it.
fn is_itself(survey: Survey, row: Row, oddity: Oddity) -> Bool {
  row.tally.count_of(oddity) > survey.below(row).count_of(oddity)
}

fn holder(survey: Survey, folders: [read Entry], oddity: Oddity) -> read Entry {
  from folders

  folders.first_where(folder => survey.inside(folder).count_of(oddity) > 0)
    else panic("the oddity was counted in one of these")
}

// Returns the way from a folder down to such an oddity.
fn path_below(survey: Survey, folder: Entry, oddity: Oddity) -> Text {
  claim is_plain(result)

  var path = "", next = folder.folder()
  loop {
    rows = folding.rows_of(survey, next else panic("only a folder has anything below it"))
    row = rows.first_where(each => each.tally.count_of(oddity) > 0)
      else panic("a folder's tally is that of its rows")
    if is_itself(survey, row, oddity) { return path + labels.of_row(row) }
    inner = holder(survey, row.members, oddity)
    path.add(labels.of_entry(inner))
    next = inner.folder()
  }
}

fn Warning.worded(self, wording: Wording) -> Text {
  claim if @is_plain() { is_plain(result) }

  match self {
    :named(oddity, crowd, reason) => {
      what = if wording is :full and crowd is some(others) { "{oddity} {others}" } else { oddity }
      if reason is some(why) { "{what}: {why}" } else { what }
    }
    :counted(tally, some(path)) if wording is :full =>
      "{counts(tally, wording)}{if tally.oddities.sum() == 1 { ":" } else { ", as at" }} {path}"
    :in_all(tally) if wording is :full => "in all: {counts(tally, wording)}"
    :counted(tally, _) | :in_all(tally) => counts(tally, wording)
  }
}

fn counts(tally: Tally, wording: Wording) -> Text {
  claim is_plain(result)

  var parts = List<Text>(), others = 0
  for oddity in Oddity.all {
    invariant are_plain(parts)

    count = tally.count_of(oddity)
    if count == 0 { continue }
    match wording {
      :full | :bare => parts.push(oddity.counted(count))
      :summed if oddity is not :loop | :locked | :odd_one_out => others += count
      :brief | :summed => parts.push(oddity.counted_briefly(count))
    }
  }

  if others > 0 { parts.push("{others.with_commas()} other") }
  parts.join(", ")
}
